// A text's fingerprint says only how it reads. An acceptance does more than give a text, so the
// fingerprint of a preview, a part or a redline goes on to name the draft that it started from,
// and its proposals, as in TEXT-DRAFT-1.2.
import ./draft { Draft }
import ./proposals { ProposalId }

// `proposals` are the pending ones that went into the preview, in any order.
pub fn of_update(draft: Draft, preview: Draft, proposals: [ProposalId]) -> Text {
  if proposals.is_empty() { return preview.fingerprint }
  listed = proposals.sorted().map(id => "{id}").join(".")
  "{preview.fingerprint}-{draft.fingerprint}-{listed}"
}

// Returns the fingerprint of just the text that an update showed.
pub fn text_in(fingerprint: Str) -> Str { fingerprint.cut('-').0 }
