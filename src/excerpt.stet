// One part of a preview: a clause and its subclauses.
import ./draft { Clause, Draft }
import ./tokens { ClauseId }
import ./wording

pub data Excerpt {
  within: Text,  // the clause's number in the preview, or "removed"
  clauses: List<Clause>,
}

pub fn Excerpt.new(preview: Draft, clause: ClauseId) -> Excerpt {
  number = preview.number_of(clause)
  Excerpt {
    within: number else wording.removed,
    clauses: preview.clauses.filter(it => is_within(it, number)),
  }
}

// Clause 1.2 is within 1, and clause 10 isn't. Nothing is within a clause that the text lacks.
fn is_within(clause: Clause, top: Text?) -> Bool {
  number = top else return false
  clause.number.strip_prefix(number) is some(rest) and (rest == "" or rest.starts_with("."))
}
