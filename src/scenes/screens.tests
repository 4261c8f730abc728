// What every screen is sent as the meeting goes on.
import server/scenarios { power_loss, start }
import ../helpers { clause, insert, move, remove, reword, sample_with_annex }
import ../main { with_server }
import ../requests { edit_draft, propose, revise, select }
import ../room
import ../wire { codes, field, fingerprint, hello, kinds, latest, receive, send, text_in }
import ./steps { accept_from_preview, open_meeting, propose_rivals, propose_shall, without_scope }

with scenarios

test "the chair's edit reaches every screen, and survives a power failure" {
  with_server(() => {
    seen = open_meeting()
    expect codes(send("ann", edit_draft(seen, [remove("1")]))) == ["not_allowed"]
    expect kinds(send("cat", edit_draft(seen, [remove("1")])))[0] == "ok"

    for member in ["ann", "bob"] { expect text_in(receive(member), "draft") == without_scope }

    // Clause 1 is now another clause, so the same request mustn't remove it.
    expect codes(send("cat", edit_draft(seen, [remove("1")]))) == ["outdated"]

    power_loss()
    start([])
    expect text_in(send("later", hello("ann")), "draft") == without_scope
  })
}

test "screens are shown which proposals collide, and where they now are" {
  with_server(() => {
    seen = open_meeting()
    expect send("ann", propose(seen, [reword("2.1", "may", "shall")]))[0]
      == `{"type":"proposed","proposal":1}`
    _ = send("bob", propose(seen, [remove("2")]))
    expect latest(receive("cat"), "proposals").contains(`"clauses":["2.1"],"collides_with":[2]`)

    _ = send("cat", edit_draft(seen, [insert("0", [clause("Foreword")])]))
    list = latest(receive("bob"), "proposals")
    expect list.contains(`"clauses":["3.1"],"collides_with":[2]`)
    expect list.contains(`"clauses":["3"],"collides_with":[1]`)
  })
}

test "a selected preview is mirrored as the draft changes" {
  with_server(() => {
    var seen = open_meeting()
    _ = send("ann", propose(seen, [reword("2.1", "may", "shall")]))
    expect kinds(send("ann", select([1]))) == ["ok", "preview"]
    expect kinds(send("ann", propose(seen, [remove("2")]))) == ["proposed", "proposals"]
    expect codes(send("ann", select([1, 2]))) == ["collision"]

    seen = fingerprint(send("cat", edit_draft(seen, [remove("1")])), "draft")
    expect text_in(receive("ann"), "preview")
      == "1 Retries | 1.1 A peer shall retry twice. | 2 See [[1.1]]."

    _ = send("cat", edit_draft(seen, [remove("1.1")]))
    expect kinds(receive("ann")) == ["draft", "proposals", "no_preview"]
    expect kinds(send("ann", select([]))) == ["ok"]
  })
}

test "a revision reaches the screens that are previewing the proposal" {
  with_server(() => {
    seen = open_meeting()
    _ = send("ann", propose(seen, [remove("2")]))
    _ = send("bob", select([1]))
    _ = send("ann", revise(1, seen, [remove("1")]))
    expect text_in(receive("bob"), "preview") == without_scope

    expect codes(send("ann", `{"type":"reject","proposal":1}`)) == ["not_allowed"]
    _ = send("ann", `{"type":"withdraw","proposal":1}`)
    expect field(latest(receive("bob"), "no_preview"), "message") == "proposal 1 has been withdrawn"
  })
}

test "when the chair accepts, every screen gets the new text and what needs rework" {
  with_server(() => {
    expect send("cat", propose_rivals()[0])[0] == `{"type":"ok"}`
    for member in ["ann", "bob"] {
      lines = receive(member)
      expect text_in(lines, "draft") == without_scope
      expect latest(lines, "proposals")
        == `{"type":"proposals","ready":[],"need_rework":[`
          + `{"proposal":2,"author":"bob","title":"T","reason":"overlaps_accepted","because_of":1}]}`
    }
  })
}

test "a proposal keeps its reason for rework, whatever becomes of the wording or its base" {
  with_server(() => {
    var seen = propose_shall()
    base = fingerprint(send("bob", select([1])), "preview")
    _ = send("bob", propose(base, [reword("2", "shall", "must")], builds_on: 1))
    for (strike, text) in [("may", "can"), ("can", "may")] {
      seen = fingerprint(send("cat", edit_draft(seen, [reword("2", strike, text)])), "draft")
    }

    first = `{"proposal":1,"author":"ann","title":"T","reason":"overlaps_edit"}`
    second = `{"proposal":2,"author":"bob","title":"T","reason":"base_needs_rework","because_of":1}`
    expect latest(receive("bob"), "proposals").ends_with("\"need_rework\":[{first},{second}]}")

    _ = send("ann", revise(1, seen, [reword("2", "may", "shall")]))
    accept_from_preview(1)
    expect latest(receive("bob"), "proposals").ends_with("\"need_rework\":[{second}]}")
  })
}

test "a subclause is moved out and its parent removed by two proposals, and not by one" {
  with_server(() => {
    seen = open_meeting(sample_with_annex())
    expect codes(send("ann", propose(seen, [move("2.1", "4"), remove("2")]))) == ["bad_change"]

    _ = send("ann", propose(seen, [move("2.1", "4")]))
    base = fingerprint(send("ann", select([1])), "preview")
    _ = send("ann", propose(base, [remove("2")], builds_on: 1))
    accept_from_preview(2)
    expect text_in(receive("bob"), "draft")
      == "1 Scope | 2 See [[removed]]. | 3 Annex | 4 Log it, as [[1]] says."
  })
}

test "through a random meeting and its power failures, screens show what the model says" (
  seed: u64,
) {
  with_server(() => room.hold_meeting(seed))
}
