// One part of a preview: a clause and its subclauses.
import ./draft { Clause, Draft }
import ./fingerprints { Amendment }
import ./tokens { ClauseId }
import ./wording

pub data Excerpt {
  fingerprint: Text,
  within: Text,  // the clause's number in the preview, or "removed"
  clauses: List<Clause>,
}

// Sending a fingerprint back says "I've seen this text". A screen has the draft and this part, so
// it's only given the preview's fingerprint if those two show all of the preview between them.
pub fn Excerpt.new(amendment: Amendment, clause: ClauseId) -> Excerpt {
  spec before = amendment.draft.value
  spec after = amendment.preview.value

  // **The same clauses.** They're the preview's own, in its order.
  claim result.clauses == after.clauses.filter(it => is_part_of(it, clause, after))

  // **The chosen clause.** It's shown, and `within` is its number, unless the preview lacks it.
  claim if after.shows_its_tokens() {
    every it in after.clauses {
      if it.id == clause { result.clauses.has(it) and result.within == it.number }
    }
  }

  claim if after.shows_its_tokens() and not after.clauses.any(it => it.id == clause) {
    result.within == "removed" and result.clauses.is_empty()
  }

  // **Nothing unseen.** With the preview's fingerprint, each clause of the preview is on the screen
  // just as it reads there, and the draft loses no clause from outside the part.
  claim if result.fingerprint == fingerprints.of_amendment(amendment) {
    (every it in after.clauses { result.clauses.has(it) or before.clauses.has(it) })
      and every it in before.clauses {
        is_part_of(it, clause, before) or any kept in after.clauses { kept.id == it.id }
      }
  }

  (draft, preview) = (amendment.draft, amendment.preview)
  (was, number) = (draft.number_of(clause), preview.number_of(clause))
  clauses = preview.clauses.filter(it => is_within(it, number))
  shown = Set.of(clauses.map(it => it.id))
  is_rest_unchanged = preview.clauses.filter(it => not is_within(it, number))
    == draft.clauses.filter(it => not is_within(it, was) and not shown.has(it.id))

  Excerpt {
    fingerprint: if is_rest_unchanged {
      fingerprints.of_amendment(amendment)
    } else {
      fingerprints.of_partial_view(amendment)
    },
    within: number else wording.removed,
    clauses,
  }
}

// Clause 1.2 is within 1, and clause 10 isn't. Nothing is within a clause that the text lacks.
fn is_within(clause: Clause, top: Text?) -> Bool {
  number = top else return false
  clause.number.strip_prefix(number) is some(rest) and (rest == "" or rest.starts_with("."))
}

// ## For claims

// Whether `it` is numbered as that clause of the text is, or as one of its subclauses.
spec fn is_part_of(it: Clause, clause: ClauseId, text: Draft) -> Bool {
  text.numbering().get(clause) is some(number)
    and (it.number == number or it.number.bytes.starts_with(number.bytes + "."))
}
