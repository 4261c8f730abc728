// A patch takes some tokens out of a text, and puts new ones in their places. Even an insertion
// takes a token, the gap that it fills. So two patches overlap just when they take the same token,
// and a patch still applies as long as all of its tokens are there.
import ./tokens { Ids, Token, TokenId, has_distinct_ids, has_id, size_of, token_overhead }

pub data Patch { replacements: Map<TokenId, List<Token>> = Map() }

pub fn Patch.takes(self, id: TokenId) -> Bool { @replacements.has(id) }

pub fn Patch.size(self) -> Int {
  @replacements.map((_, added) => token_overhead + size_of(added)).sum()
}

pub fn Patch.overlaps(self, other: Patch) -> Bool {
  claim result == not are_apart(self, other)

  if @replacements.size <= other.replacements.size {
    @replacements.any((id, _) => other.takes(id))
  } else {
    other.replacements.any((id, _) => @takes(id))
  }
}

pub fn Patch.apply(self, text: [Token]) -> List<Token> {
  claim result == patched(text, self)

  var out = List<Token>()
  for token in text {
    if @replacements.get(token.id) is some(added) { out.extend(added) } else { out.push(token) }
  }

  out
}

// Returns one patch that does what this one and then `next` would do.
fn Patch.followed_by(self, next: Patch) -> Patch {
  claim does_both(result, self, next)

  var both = copy next
  for id, added in @replacements {
    invariant every other: TokenId {
      if @replacements.get(other) is some(done) and not _rest.has(other) {
        both.replacements.get(other) is some(merged) and merged == patched(done, next)
      } else {
        both.replacements.get(other) == next.replacements.get(other)
      }
    }

    both.replacements[id] = next.apply(added)
  }

  both
}

// Gives what the patches would give one after another, but goes through the text only once.
pub fn apply_all(text: [Token], patches: [Frozen<Patch>]) -> List<Token> {
  claim result == patched_in_turn(text, patches)

  all = combine(patches)
  proof all_patch_any_text(text, all, patches)
  all.apply(text)
}

// Combining by halves keeps a long chain from being copied once for each of its patches.
// allow(deep-input): Each call halves the list.
fn combine(patches: [Frozen<Patch>]) -> Patch {
  claim terminates
  claim does_all(result, patches)

  match patches {
    [] => Patch {}
    [only] => only.value
    else => {
      middle = patches.size / 2
      (first, second) = (combine(patches[..middle]), combine(patches[middle..]))
      both = first.followed_by(second)
      prove every token: Token { outcome(token, both) == patched_in_turn([token], patches) } by {
        all_patch_any_text(outcome(token, first), second, patches[middle..])
        turns_can_be_split([token], patches, middle)
      }

      both
    }
  }
}

// ## What's proved

spec fn outcome(token: Token, patch: Patch) -> List<Token> {
  patch.replacements.get(token.id) else [token]
}

pub spec fn patched(text: [Token], patch: Patch) -> List<Token> {
  text.flat_map(token => outcome(token, patch))
}

pub spec fn patched_in_turn(text: [Token], patches: [Frozen<Patch>]) -> List<Token> {
  last = patches.last() else return text
  patched(patched_in_turn(text, patches[..patches.size - 1]), last.value)
}

spec fn does_both(both: Patch, first: Patch, second: Patch) -> Bool {
  every token: Token {
    outcome(token, both) == patched(outcome(token, first), second)
  }
}

spec fn does_all(all: Patch, patches: [Frozen<Patch>]) -> Bool {
  every token: Token { outcome(token, all) == patched_in_turn([token], patches) }
}

pub spec fn are_apart(a: Patch, b: Patch) -> Bool {
  every id, _ in a.replacements { not b.replacements.has(id) }
}

// Whether `later` takes a token that `earlier` adds.
pub spec fn builds_on(later: Patch, earlier: Patch) -> Bool {
  any _, added in earlier.replacements {
    any token in added { later.replacements.has(token.id) }
  }
}

pub spec fn Patch.adds(self, id: TokenId) -> Bool {
  any _, added in @replacements { has_id(added, id) }
}

pub spec fn Patch.adds_token(self, token: Token) -> Bool {
  any _, added in @replacements { added.has(token) }
}

pub spec fn Patch.takes_only_from(self, text: [Token]) -> Bool {
  every id, _ in @replacements { has_id(text, id) }
}

// Whether the ids that it adds were all handed out between those two times.
pub spec fn Patch.adds_only_new(self, before: Ids, after: Ids) -> Bool {
  every _, added in @replacements {
    every token in added { after.has_given(token.id) and not before.has_given(token.id) }
  }
}

pub spec fn Patch.adds_no_id_twice(self) -> Bool {
  every id, added in @replacements {
    has_distinct_ids(added) and every other, others in @replacements {
      id == other or every token in added { not has_id(others, token.id) }
    }
  }
}

// **Either order.** Two patches that don't overlap give the same text in either order.
pub proof fn order_does_not_matter(text: [Token], a: Patch, b: Patch) {
  require are_apart(a, b), not builds_on(a, b), not builds_on(b, a)
  claim patched(patched(text, a), b) == patched(patched(text, b), a)

  last = text.last() else return
  rest = text[..text.size - 1]
  order_does_not_matter(rest, a, b)
  last_token_is_patched_alone(text, a, b)
  last_token_is_patched_alone(text, b, a)

  // At most one of them takes the last token, and the other leaves its replacement alone.
  if a.replacements.has(last.id) { untouched_text_stays(outcome(last, a), b) }
  if b.replacements.has(last.id) { untouched_text_stays(outcome(last, b), a) }  // the mirror case
}

// A patch that finds all of its tokens takes out just those, and puts in all of its own.
pub proof fn what_a_patch_leaves(text: [Token], patch: Patch) {
  require patch.takes_only_from(text)
  claim every id: TokenId {
    has_id(patched(text, patch), id)
      == (patch.adds(id) or (has_id(text, id) and not patch.replacements.has(id)))
  }

  claim every token in patched(text, patch) { text.has(token) or patch.adds_token(token) }

  prove every id: TokenId {
    has_id(patched(text, patch), id) == any token in text { has_id(outcome(token, patch), id) }
  } by {
    ids_come_from_outcomes(text, patch, id)
  }
}

proof fn ids_come_from_outcomes(text: [Token], patch: Patch, id: TokenId) {
  claim has_id(patched(text, patch), id) == any token in text { has_id(outcome(token, patch), id) }

  if text.size > 0 { ids_come_from_outcomes(text[..text.size - 1], patch, id) }
}

pub proof fn ids_stay_distinct(text: [Token], patch: Patch) {
  require has_distinct_ids(text), patch.adds_no_id_twice()
  require every token in text { not patch.adds(token.id) }
  claim has_distinct_ids(patched(text, patch))

  last = text.last() else return
  rest = text[..text.size - 1]
  ids_stay_distinct(rest, patch)
  prove every token in outcome(last, patch) { not has_id(patched(rest, patch), token.id) } by {
    ids_come_from_outcomes(rest, patch, token.id)
  }
}

proof fn last_token_is_patched_alone(text: [Token], a: Patch, b: Patch) {
  require text.size > 0
  claim patched(patched(text, a), b)
    == patched(patched(text[..text.size - 1], a), b) + patched(outcome(text[text.size - 1], a), b)
}

proof fn untouched_text_stays(text: [Token], patch: Patch) {
  require every token in text { not patch.replacements.has(token.id) }
  claim patched(text, patch) == text

  if text.size > 0 { untouched_text_stays(text[..text.size - 1], patch) }
}

proof fn all_patch_any_text(text: [Token], all: Patch, patches: [Frozen<Patch>]) {
  require does_all(all, patches)
  claim patched(text, all) == patched_in_turn(text, patches)

  last = text.last() else return halves_are_patched_alone([], [], patches)
  all_patch_any_text(text[..text.size - 1], all, patches)
  halves_are_patched_alone(text[..text.size - 1], [last], patches)
}

proof fn halves_are_patched_alone(front: [Token], back: [Token], patches: [Frozen<Patch>]) {
  claim patched_in_turn(front + back, patches)
    == patched_in_turn(front, patches) + patched_in_turn(back, patches)

  last = patches.last() else return
  earlier = patches[..patches.size - 1]
  halves_are_patched_alone(front, back, earlier)
  flat_map_join(
    patched_in_turn(front, earlier),
    patched_in_turn(back, earlier),
    token => outcome(token, last.value),
  )
}

proof fn turns_can_be_split(text: [Token], patches: [Frozen<Patch>], middle: Int) {
  require 0 <= middle <= patches.size
  claim patched_in_turn(text, patches)
    == patched_in_turn(patched_in_turn(text, patches[..middle]), patches[middle..])

  if middle < patches.size {
    turns_can_be_split(text, patches[..patches.size - 1], middle)
  }
}
