// A text's hash says only how it reads. An acceptance does more than give a text, so the
// fingerprint of a preview, a part or a redline goes on to name the draft that it started from,
// and its proposals, as in TEXT-DRAFT-1.2.
import ./draft { Draft }
import ./proposals { ProposalId }

// `proposals` are the pending ones that went into the preview, in any order.
pub fn of_update(draft: Draft, preview: Draft, proposals: [ProposalId]) -> Text {
  claim if preview.has_bare_hash() { text_in(result) == preview.hash }
  claim if draft.has_bare_hash() and preview.has_bare_hash() {
    (proposals.is_empty() or draft_in(result) == draft.hash)
      and every id: ProposalId { proposals_in(result).has(id) == proposals.has(id) }
  }

  if proposals.is_empty() { return preview.hash }
  ids = proposals.sorted()
  listed = ids.map(id => "{id}").join(".")
  proof list_reads_back(ids)
  "{preview.hash}-{draft.hash}-{listed}"
}

// Returns the hash of the text that an update showed.
pub fn text_in(fingerprint: Str) -> Str { fingerprint.cut('-').0 }

// ## For claims

pub spec fn draft_in(fingerprint: [u8]) -> [u8] { (fingerprint.cut('-').1 else []).cut('-').0 }

pub spec fn proposals_in(fingerprint: [u8]) -> [Int] {
  listed = (fingerprint.cut('-').1 else []).cut('-').1 else return []
  ids_in(listed)
}

spec fn ids_in(listed: [u8]) -> [Int] { listed.parts('.').map(part => parsed_int(part) else 0) }

proof fn list_reads_back(ids: [Int]) {
  require ids.size > 0
  claim ids_in(ids.map(id => signed_decimal(id)).join(".")) == ids
}
