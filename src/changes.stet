// Turns changes as people write them, by clause number, into a patch that's anchored to tokens.
// All the changes in a bundle use the numbers of the text that it was written against.
import json { Json }
import ./draft { Draft, Wordings }
import ./outline { Gap, Outline }
import ./patch { Patch }
import ./refusal { Refusal }
import ./tokens { ClauseId, Content, Depth, Ids, Token, TokenId, has_id, max_depth }
import ./wording { Label, Searchable, Wording }

const max_changes = 500

pub type Bundle = List<Change> where 1 <= it.size <= max_changes
pub type Change = reword(Reword) | insert(Insert) | remove(Remove) | move(Move)

pub Change is Json { tag = :member("type") }

// If it's true, the `text` beside it has no references. It's none if it was left out, so that
// `show` leaves it out too, and `some(none)` for a null, so that this can be refused.
pub type PlainFlag = Bool??

fn is_plain(flag: PlainFlag) -> Bool { flag is some(some(true)) }

// Puts `text` in place of the words that `strike` quotes, or else of the clause's whole wording.
pub data Reword { clause: Text, strike: Wording? = none, text: Wording, plain: PlainFlag = none }
  where strike != "", plain is not some(none), "plain has to be true or false"

pub data Insert { after: Text, clauses: List<NewClause> } where not clauses.is_empty()

pub data NewClause {
  text: Wording,
  plain: PlainFlag = none,
  label: Label? = none,
  clauses: List<NewClause> = [],
} where plain is not some(none), "plain has to be true or false"

pub data Remove { clause: Text }
pub data Move { clause: Text, after: Text }

// A clause that a bundle names by number anywhere: in a `clause`, an `after` or a reference.
pub data Mention { number: Text, clause: ClauseId }

// A bundle's patch, and two lists of clauses, each in the text's order.
pub data Anchored {
  patch: Patch,
  // All that it names, since an author who reworks it has to bring each number up to date.
  mentions: List<Mention>,
  // Just those that it's about, by which the group finds it. A reference or a move's new place
  // doesn't make a clause a subject.
  subjects: List<ClauseId>,
}

type Builder {
  base: read Draft,
  outline: read Outline,
  wordings: read Wordings,
  searchables: Map<ClauseId, Searchable> = Map(),  // made once for each clause that's quoted
  labels: Map<Text, ClauseId> = Map(),
  plain_at: Set<TokenId> = Set(),  // the tokens that plain rewordings are put in place of
  ids: Ids,
  patch: Patch = Patch {},
  // Gaps are filled last, since several changes may put clauses in the same one.
  arrivals: Map<Gap, List<Content>> = Map(),
  // The gaps that followed the clauses which are removed or moved. Others can take their place.
  vacated: Set<Gap> = Set(),
  first_ids: ProofOnly<Ids>,
}
  claim @outline.is_of(@base.tokens), @wordings.are_of(@base.tokens), @ids.follows(@first_ids)
  claim every gap, _ in @arrivals { has_id(@base.tokens, gap.id) }
  claim @patch.takes_only_from(@base.tokens)
  claim @patch.adds_only_new(@first_ids, @ids), @patch.adds_no_id_twice()
  claim every method {
    identical(@base.tokens, old @base.tokens) and @first_ids == old @first_ids
  }

pub fn anchor(changes: [Change], draft: Draft, edit ids: Ids) -> Anchored {
  // **Anchors.** It takes only tokens of this text, and each token that it adds has a new id.
  claim if succeeds { result.patch.takes_only_from(draft.tokens) }
  claim if succeeds {
    result.patch.adds_only_new(old ids, ids) and result.patch.adds_no_id_twice()
  }

  claim ids.follows(old ids)
  claim if succeeds {
    every it in result.mentions { it.is_in(draft) }
  }

  (outline, wordings) = (Outline(draft), Wordings(draft.tokens))
  var builder = Builder { base: draft, outline, wordings, ids, first_ids: proof_only(ids) }
  for change in changes {
    if change is :insert(insert) { builder.declare_labels(insert.clauses) }
  }

  for change in changes {
    match change {
      :reword(reword) => builder.reword(reword)
      :insert(insert) => builder.insert(insert)
      :remove(remove) => builder.remove(remove.clause)
      :move(move) => builder.move(move)
    }
  }

  quoted = builder.quoted_clauses(changes)
  builder.check_for_false_references(quoted)
  builder.fill_gaps()
  ids = builder.ids
  mentions = find_mentions(changes, builder.referred_to(quoted), draft)
  Anchored { patch: builder.patch, subjects: find_subjects(changes, mentions), mentions }
}

// Returns the clauses that have a passage struck, and not their whole wording.
fn Builder.quoted_clauses(self, changes: [Change]) -> Set<ClauseId> {
  var quoted = Set<ClauseId>()
  for change in changes {
    if change is :reword(it) and it.strike is not none { quoted.add(@outline.clause(it.clause)) }
  }

  quoted
}

fn Builder.reword(edit self, reword: Reword) {
  clause = @outline.clause(reword.clause)
  var added = @make_words(reword.text, reword.plain)
  struck = match reword.strike {
    some(quotation) => @find_quoted(reword.clause, quotation)
    none => {
      added.insert(0, :start(clause))
      @wordings.of(clause).map(token => token.id)
    }
  }

  if is_plain(reword.plain) { @plain_at.add(struck[0]) }
  @replace(struck[0], added)
  for id in struck[1..] { @replace(id, []) }
}

fn Builder.find_quoted(edit self, number: Str, quotation: Wording) -> List<TokenId> {
  clause = @outline.clause(number)
  words = @wordings.of(clause)[1..]
  if not @searchables.has(clause) {
    @searchables[clause] = Searchable(words.map(token => @base.spell(token.content)))
  }

  match @searchables[clause].find(quotation) {
    :once(start, end) => words[start..end].map(token => token.id)
    :nowhere => fail Refusal(:bad_change, "clause {number} doesn't have the words to strike")
    :more_than_once =>
      fail Refusal(:bad_change, "clause {number} has the words to strike more than once")
  }
}

fn Builder.make_words(edit self, text: Wording, plain: PlainFlag) -> List<Content> {
  // **Plain wording.** It has no references, so nothing can renumber or flag it.
  claim if is_plain(plain) {
    succeeds and every it in result { it is :word(_) }
  }

  if is_plain(plain) {
    return wording.split_plain(text).map(piece => Content.word(piece))
  }

  wording.split(text).map(piece => match wording.leading_reference(piece) {
    some(name) => Content.reference(@target_of(name))
    none => Content.word(piece)
  })
}

fn Builder.target_of(edit self, name: Str) -> ClauseId {
  @labels.get(name) else @outline.clause(name)
}

// New brackets next to old ones could look like a reference, which then wouldn't follow its clause.
// One that's there already is no fault of these changes, and one that a plain rewording helps to
// spell isn't meant to follow anything. Only a quoted clause can have new wording next to old.
fn Builder.check_for_false_references(self, quoted: Set<ClauseId>) {
  for clause in quoted {
    words = @wordings.of(clause)
    earlier = false_references(words)
    stretches = words.split_where(token => @plain_at.has(token.id))
    if not stretches.all(it => earlier.has_all(false_references(@patch.apply(it)))) {
      fail Refusal(:bad_change, "a cross-reference has to be written whole, in one change")
    }
  }
}

// Returns the first token of each run of plain text that looks like a reference.
fn false_references(words: [Token]) -> Set<TokenId> {
  pieces = words.map(token => if token.content is :word(word) { word } else { " " })
  plain = pieces.join("")
  var found = Set<TokenId>(), at = 0
  for i, piece in pieces {
    if wording.leading_reference(plain[at..]) is not none { found.add(words[i].id) }
    at += piece.size
  }

  found
}

// A label can be used before the clause that has it.
fn Builder.declare_labels(edit self, clauses: [NewClause]) fails Refusal {
  for clause in clauses {
    if clause.label is some(label) {
      if @labels.has(label) {
        fail Refusal(:bad_change, "two clauses have the label {label}")
      }

      @labels[label] = @ids.new_clause()
    }

    @declare_labels(clause.clauses)
  }
}

fn Builder.insert(edit self, insert: Insert) {
  gap = @outline.gap_after(insert.after)
  for clause in insert.clauses { @add_clause(gap, clause, gap.depth) }
}

fn Builder.add_clause(edit self, gap: Gap, clause: NewClause, depth: Depth) fails Refusal {
  proved require has_id(@base.tokens, gap.id)

  id = if clause.label is some(label) { @labels[label] } else { @ids.new_clause() }
  @put_in(gap, :heading(id, depth))
  @put_in(gap, :start(id))
  for word in @make_words(clause.text, clause.plain) { @put_in(gap, word) }

  inner_depth = checked_depth(depth + 1)
  @put_in(gap, :gap(inner_depth))
  for inner in clause.clauses { @add_clause(gap, inner, inner_depth) }

  @put_in(gap, :gap(depth))
}

fn Builder.remove(edit self, number: Str) {
  for mark in @outline.branch(number) {
    @replace(mark.id, [])
    if mark.content is :heading(clause, _) {
      for token in @wordings.of(clause) { @replace(token.id, []) }
    }
  }

  @vacated.add(@outline.gap_after(number))
}

// The clauses keep their ids, and their wordings stay where they are.
fn Builder.move(edit self, move: Move) {
  (from, to) = (@outline.gap_after(move.clause), @outline.gap_after(move.after))
  shift = to.depth - from.depth
  for mark in @outline.branch(move.clause) {
    @replace(mark.id, [])
    @put_in(to, match mark.content {
      :heading(clause, depth) => :heading(clause, checked_depth(depth + shift))
      :gap(depth) => :gap(checked_depth(depth + shift))
      else => panic("an outline has only headings and gaps")
    })
  }

  @vacated.add(from)
}

// A clause that would be too deep is caught by the gap inside it.
fn checked_depth(depth: Int) -> Depth {
  Depth.of(depth) else fail Refusal(:too_large, "clauses can be nested only {max_depth} deep")
}

fn Builder.put_in(edit self, gap: Gap, take content: Content) {
  proved require has_id(@base.tokens, gap.id)

  @arrivals.get_or_insert(gap, []).push(content)
}

fn Builder.fill_gaps(edit self) {
  for gap, contents in replace(edit @arrivals, Map()) {
    if @vacated.has(gap) {
      @patch.replacements.swap_remove(gap.id)
      @replace(gap.id, contents)
    } else {
      @replace(gap.id, [Content.gap(gap.depth)] + contents)
    }
  }
}

fn Builder.replace(edit self, id: TokenId, contents: [Content]) {
  proved require has_id(@base.tokens, id)

  if @patch.takes(id) { fail Refusal(:bad_change, "the changes overlap each other") }
  added = @ids.new_tokens(contents)
  @patch.replacements[id] = added
}

// ## The clauses that a bundle names

fn find_subjects(changes: [Change], mentions: [Mention]) -> List<ClauseId> {
  numbers = Set.of(changes.map(change => change.subject()))
  mentions.filter_map(it => if numbers.has(it.number) { it.clause } else { none })
}

fn find_mentions(changes: [Change], referred_to: Set<ClauseId>, draft: Draft) -> List<Mention> {
  claim every it in result { it.is_in(draft) }

  numbers = Set.of(changes.flat_map(change => change.numbers()))
  draft.clauses
    .filter(it => numbers.has(it.number) or referred_to.has(it.id))
    .map(it => Mention { number: it.number, clause: it.id })
}

// Returns the number of the clause that it rewords, removes or moves, or inserts after or under.
fn Change.subject(self) -> Text {
  match self {
    :reword(reword) => reword.clause
    :insert(insert) => number_in_place(insert.after)
    :remove(remove) => remove.clause
    :move(move) => move.clause
  }
}

// Returns the numbers in its `clause` and its `after`.
fn Change.numbers(self) -> List<Text> {
  if self is :move(move) { [move.clause, number_in_place(move.after)] } else { [@subject()] }
}

// The place after "2.0" is the first under clause 2.
fn number_in_place(after: Str) -> Str { after.trim_suffix(".0") }

// Returns the targets of the references that the changes quote or write. Only the tokens can tell
// a reference from plain text that looks like one.
fn Builder.referred_to(self, quoted: Set<ClauseId>) -> Set<ClauseId> {
  var targets = Set<ClauseId>()
  for clause in quoted {
    for token in @wordings.words_of(clause) {
      if token.content is :reference(to) and @patch.takes(token.id) { targets.add(to) }
    }
  }

  for _, added in @patch.replacements {
    for token in added {
      if token.content is :reference(to) { targets.add(to) }
    }
  }

  targets
}

// ## For claims

pub spec fn Mention.is_in(self, text: Draft) -> Bool {
  any it in text.clauses { it.id == @clause and it.number == @number }
}
