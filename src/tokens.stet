// A text is a flat list of tokens, each with an id that's never used again. Proposals are anchored
// to those ids, so they don't depend on positions or clause numbers.
//
// The list interleaves two things that are read separately:
// - The outline is its headings and gaps. At each depth, there's a gap before the first clause, and
//   one after each clause and its subclauses.
// - A clause's wording is its `start`, and the words that directly follow that. It may be anywhere
//   in the list, so a clause can move without disturbing the proposals that reword it.

import server/store

pub const max_depth = 12

pub type TokenId = distinct Int
pub type ClauseId = distinct Int

// Clause 4 has depth 1, and clause 4.2 has depth 2. Even the deepest clause has a gap inside it.
pub type Depth = Int where 1 <= it <= max_depth + 1

pub type Content =
  | heading(clause: ClauseId, depth: Depth)
  | gap(depth: Depth)  // a place where clauses can be put
  | start(clause: ClauseId)
  | word(Text)  // or a space, or a punctuation mark
  | reference(to: ClauseId)

pub data Token { id: TokenId, content: Content }

// Limits are on sizes, which count a text's bytes and this much more for each token.
pub const token_overhead = 8

const reference_size = 32  // Its real length depends on the numbering.

pub fn size_of(text: [Token]) -> Int {
  text.sum(
    token => token_overhead + match token.content {
      :word(word) => word.size
      :reference(_) => reference_size
      :heading(_, _) | :gap(_) | :start(_) => 0
    }
  )
}

// Hands out ids. Id 0 belongs to the empty draft's one gap.
pub type Ids { next: Int = 1 }

pub Ids is store.Row

pub fn Ids.new() -> Ids { Ids {} }

pub fn Ids.new_clause(edit self) -> ClauseId { ClauseId(@draw()) }

pub fn Ids.new_tokens(edit self, contents: [Content]) -> List<Token> {
  claim @follows(old self) and has_distinct_ids(result)
  claim every token in result { @has_given(token.id) and not (old self).has_given(token.id) }

  var tokens = List<Token>()
  tokens.reserve(contents.size)
  for content in contents { tokens.push(Token { id: TokenId(@draw()), content }) }

  tokens
}

fn Ids.draw(edit self) -> Int {
  @next += 1
  @next - 1
}

// ## For claims

pub spec fn Ids.has_given(self, id: TokenId) -> Bool { Int(id) < @next }

pub spec fn Ids.follows(self, earlier: Ids) -> Bool { @next >= earlier.next }

pub spec fn has_id(text: [Token], id: TokenId) -> Bool {
  any token in text { token.id == id }
}

pub spec fn has_distinct_ids(text: [Token]) -> Bool {
  every j in 0..text.size {
    every i in 0..j { text[i].id != text[j].id }
  }
}
