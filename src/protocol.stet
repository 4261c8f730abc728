// What clients and the server say to each other. Each message is one line of JSON.
import format
import json { Json }
import ./changes { Bundle }
import ./draft { Clause }
import ./proposals { ProposalId, ReworkReason, Submission }
import ./redline { Redline }
import ./refusal { Refusal }

const max_selected = 1000

// ## From a client

pub type Request =
  | hello(Hello)
  | edit_draft(EditDraft)
  | propose(Submission)
  | revise(Revise)
  | withdraw(ProposalNumber)
  | show(ProposalNumber)
  | select(Select)
  | accept(Accept)
  | reject(ProposalNumber)

pub Request is Json { tag = :member("type") }

pub data Hello { token: Text }
pub data EditDraft { seen: Text, changes: Bundle }
pub data Revise { proposal: ProposalId, submission: format.Flat<Submission> }
pub data ProposalNumber { proposal: ProposalId }
pub data Accept { proposal: ProposalId, seen: Text }

pub data Select { proposals: List<ProposalId>, redline: Bool = false, within: Text? = none }
  where proposals.size <= max_selected,
    not redline or within is none, "a redline can't be within a clause"

pub Select is Json { null_is_none = false }

pub fn parse(line: [u8]) -> Request {
  json.decode_strict<Request>(line) catch e { fail Refusal(:bad_request, "{e}") }
}

// ## From the server

// Each request gets one reply, in order.
pub type Reply =
  | welcome(Welcome)
  | ok
  | proposed(ProposalNumber)
  | proposal(Details)
  | error(Refusal)
  | unconfirmed  // Saving failed in a way that may have left the change on the disk.

pub Reply is Json { tag = :member("type") }

pub data Welcome { member: Text, chair: Text }

pub data Details {
  proposal: ProposalId,
  author: Text,
  title: Text,
  version: Int,
  builds_on: ProposalId?,
  status: Text,
  changes: Bundle?,                    // none once it's withdrawn
  numbers: List<NumberEntry>? = none,  // none once it's closed, or if an older server saved it
}

// A number as a proposal's author wrote it, and the one that the same clause has in the draft.
pub data NumberEntry { was: Text, number: Text? }

pub fn Reply.line(self) -> Text {
  text = json.encode_deep(self) catch _ { panic("a saved proposal's clauses aren't nested deeply") }
  text + "\n"
}

// An update comes unasked, and replaces what the last one of its kind said.
pub type Update =
  | draft(DraftUpdate)
  | proposals(ProposalList)
  | preview(PreviewUpdate)
  | redline(RedlineUpdate)
  | no_preview(Refusal)

pub Update is Json { tag = :member("type") }

pub data DraftUpdate { revision: Int, fingerprint: Text, clauses: List<Clause> }
pub data ProposalList { ready: List<Ready> = [], need_rework: List<NeedsRework> = [] }

pub data PreviewUpdate {
  proposals: List<ProposalId>,
  fingerprint: Text,
  within: Text? = none,  // none if it's the whole text
  clauses: List<Clause>,
}

pub data RedlineUpdate {
  proposals: List<ProposalId>,
  fingerprint: Text,  // the same as a whole preview's
  against: Text,      // the same as the draft update's
  lists: format.Flat<Redline>,
}

pub data Ready {
  proposal: ProposalId,
  author: Text,
  title: Text,
  version: Int,
  builds_on: ProposalId?,
  clauses: List<Text>,  // by their numbers in the current draft
  collides_with: List<ProposalId>,
}

pub data NeedsRework {
  proposal: ProposalId,
  author: Text,
  title: Text,
  reason: ReworkReason,
  because_of: ProposalId?,
}

pub fn Update.line(self) -> Text { json.encode(self) + "\n" }
