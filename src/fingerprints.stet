// Each update that shows a text has a fingerprint, which a request sends back as `seen` to say what
// its sender was looking at. It's made from the hashes of texts, in one of three forms:
//
//   TEXT                     the draft, or a selection with nothing pending
//   TEXT-DRAFT-1.2           a preview, the draft that it started from, and its proposals
//   partial-TEXT-DRAFT-1.2   a part that leaves changes out, so it vouches for nothing
import ./draft { Draft }
import ./proposals { ProposalId }
import ./refusal { Refusal }

// No hash begins with this, since those are hexadecimal.
const partial_mark = "partial-"

// What accepting a selection would do. The fingerprint of a preview, a part or a redline vouches
// for all three of these.
pub data Amendment {
  draft: Frozen<Draft>,
  preview: Frozen<Draft>,
  proposals: List<ProposalId>,  // the pending ones that went into the preview
}

// ## Making them

pub fn of_draft(draft: Draft) -> Text { draft.hash }

pub fn of_amendment(amendment: Amendment) -> Text {
  claim if amendment.preview.has_bare_hash() { text_in(result) == amendment.preview.hash }
  claim if amendment.draft.has_bare_hash() and amendment.preview.has_bare_hash() {
    (amendment.proposals.is_empty() or draft_in(result) == amendment.draft.hash)
      and every id: ProposalId { proposals_in(result).has(id) == amendment.proposals.has(id) }
  }

  if amendment.proposals.is_empty() { return of_draft(amendment.preview.value) }
  ids = amendment.proposals.sorted()
  listed = ids.map(id => "{id}").join(".")
  proof list_reads_back(ids)
  "{amendment.preview.hash}-{amendment.draft.hash}-{listed}"
}

pub fn of_partial_view(amendment: Amendment) -> Text { partial_mark + of_amendment(amendment) }

// ## Checking them

// Changes are written against a text, so any update that showed all of that text will do.
pub fn check_text(seen: Str, text: Draft) {
  claim if succeeds { text_in(seen) == text.hash }

  if refusal_of_text(seen, text) is some(refusal) { fail refusal }
}

// An acceptance does more than give a text, so the whole fingerprint has to match.
pub fn check_amendment(seen: Str, amendment: Amendment) {
  claim succeeds == (seen == of_amendment(amendment))

  if seen == of_amendment(amendment) { return }
  refusal = refusal_of_text(seen, amendment.preview.value)
    else Refusal(:outdated, "the draft or the proposals aren't the ones that you saw")
  fail refusal
}

// Returns none if the fingerprint vouches for the text.
fn refusal_of_text(seen: Str, text: Draft) -> Refusal? {
  if seen.starts_with(partial_mark) {
    Refusal(:outdated, "there are changes outside the part that you saw, so select the whole text")
  } else if seen.cut('-').0 != text.hash {
    Refusal(:outdated, "the text isn't the one that you saw")
  } else {
    none
  }
}

// ## For claims

pub spec fn text_in(fingerprint: [u8]) -> [u8] { fingerprint.cut('-').0 }

pub spec fn draft_in(fingerprint: [u8]) -> [u8] { (fingerprint.cut('-').1 else []).cut('-').0 }

pub spec fn proposals_in(fingerprint: [u8]) -> [Int] {
  listed = (fingerprint.cut('-').1 else []).cut('-').1 else return []
  ids_in(listed)
}

spec fn ids_in(listed: [u8]) -> [Int] { listed.parts('.').map(part => parsed_int(part) else 0) }

proof fn list_reads_back(ids: [Int]) {
  require ids.size > 0
  claim ids_in(ids.map(id => signed_decimal(id)).join(".")) == ids
}
