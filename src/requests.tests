// Writes each request as a client would send it.
import format
import json
import ./changes { Change }
import ./proposals { Submission }
import ./protocol { Accept, EditDraft, ProposalNumber, Request, Revise }

pub fn edit_draft(seen: Str, changes: [Change]) -> Text {
  line(:edit_draft(EditDraft { seen, changes }))
}

pub fn propose(seen: Str, changes: [Change], builds_on: Int? = none) -> Text {
  line(:propose(Submission { title: "T", builds_on, seen, changes }))
}

pub fn revise(proposal: Int, seen: Str, changes: [Change], builds_on: Int? = none) -> Text {
  submission = Submission { title: "T", builds_on, seen, changes }
  line(:revise(Revise { proposal, submission: format.Flat { value: submission } }))
}

pub fn show(proposal: Int) -> Text { line(:show(ProposalNumber { proposal })) }

pub fn accept(proposal: Int, seen: Str) -> Text { line(:accept(Accept { proposal, seen })) }

// This leaves out `redline` unless it's true, as older clients do.
pub fn select(proposals: List<Int>, within: Text? = none, redline: Bool = false) -> Text {
  var request = json.object().put("type", "select").put("proposals", proposals)
  if within is some(number) { request = request.put("within", number) }
  if redline { request = request.put("redline", true) }
  request.finish()
}

fn line(request: Request) -> Text { json.encode_deep(request) }
