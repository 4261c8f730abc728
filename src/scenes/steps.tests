// Steps of a meeting that several scenes take.
import json
import ../changes { Change }
import ../helpers { remove, reword, sample, sample_with_annex }
import ../requests { accept, edit_draft, propose, select, show }
import ../wire { field, fingerprint, join, kinds, latest, receive, send }

// The sample draft, once its first clause is removed.
pub const without_scope = "1 Retries | 1.1 A peer may retry twice. | 2 See [[1.1]]."

// Signs everyone in and loads the draft. Returns its fingerprint.
pub fn open_meeting(draft: Change = sample()) -> Text {
  empty = fingerprint(join("cat"), "draft")
  loaded = send("cat", edit_draft(empty, [draft]))
  for member in ["ann", "bob"] { _ = join(member) }

  fingerprint(loaded, "draft")
}

// Ann proposes to remove clause 1, and Bob to reword it. Returns the requests that accept each.
pub fn propose_rivals() -> List<Text> {
  seen = open_meeting()
  _ = send("ann", propose(seen, [remove("1")]))
  _ = send("bob", propose(seen, [reword("1", "Scope", "Purpose")]))
  [1, 2].map(id => accept(id, fingerprint(send("cat", select([id])), "preview")))
}

// Ann's proposal 1 changes "may" to "shall". Returns the draft's fingerprint.
pub fn propose_shall() -> Text {
  seen = open_meeting(sample_with_annex())
  _ = send("ann", propose(seen, [reword("2", "may", "shall")]))
  _ = receive("bob")
  seen
}

pub fn accept_from_preview(proposal: Int) {
  shown = fingerprint(send("cat", select([proposal])), "preview")
  expect kinds(send("cat", accept(proposal, shown)))[0] == "ok"
}

pub fn status_of(proposal: Int) -> Text {
  field(latest(send("bob", show(proposal)), "proposal"), "status")
}

pub fn numbers_of(proposal: Int, connection: Str = "bob") -> Text {
  details = json.parse(latest(send(connection, show(proposal)), "proposal"))
  if details.at("numbers").has_value() { details.at("numbers").json() } else { "none" }
}
