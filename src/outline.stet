// Finds the tokens that a clause number means in one version of the draft.
import ./draft { Draft }
import ./refusal { Refusal }
import ./tokens { ClauseId, Depth, Token, TokenId, has_id }

pub data Gap { id: TokenId, depth: Depth }

// `at` is a position in the outline's `marks`.
data Heading { clause: ClauseId, at: Size }
data GapAt { gap: Gap, at: Size }

pub type Outline {
  marks: List<Token> = [],               // the headings and gaps
  headings: Map<Text, Heading> = Map(),  // by their numbers
  gaps: Map<Text, GapAt> = Map(),        // by the numbers that they follow
}

pub fn Outline.new(draft: Draft) -> Outline {
  claim result.is_of(draft.tokens)

  var outline = Outline {}

  // The latest number at each depth. The gap before clause 3.1 counts as following "3.0".
  var latest: List<Text> = ["0"]
  for token in draft.tokens {
    at = outline.marks.size
    match token.content {
      :heading(clause, depth) => {
        number = draft.number_of(clause) else panic("every heading has a number")
        outline.headings[number] = Heading { clause, at }
        latest.truncate(depth - 1)
        latest.extend([number, "{number}.0"])
      }
      :gap(depth) => outline.gaps[latest[depth - 1]] = GapAt {
        gap: Gap { id: token.id, depth },
        at,
      }
      :start(_) | :word(_) | :reference(_) => continue
    }

    outline.marks.push(token)
  }

  outline
}

pub fn Outline.clause(self, number: Str) -> ClauseId {
  @headings.get(number)?.clause else fail no_such_clause(number)
}

pub fn Outline.gap_after(self, number: Str) -> Gap {
  @gaps.get(number)?.gap else fail no_such_clause(number)
}

// Returns the headings and gaps of a clause and its subclauses, ending with the gap after it.
pub fn Outline.branch(self, number: Str) -> [Token] {
  first = @headings.get(number) else fail no_such_clause(number)
  last = @gaps.get(number) else panic("a gap follows every clause")
  @marks[first.at..last.at + 1]
}

fn no_such_clause(number: Str) -> Refusal { Refusal(:bad_change, "there's no clause {number}") }

pub spec fn Outline.is_of(self, text: [Token]) -> Bool {
  (every mark in @marks { has_id(text, mark.id) })
    and every _, it in @gaps { has_id(text, it.gap.id) }
}
