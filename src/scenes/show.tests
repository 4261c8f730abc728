// What `show` says of a proposal, including what its numbers have become.
import json
import server/scenarios { power_loss, start }
import ../helpers { clause, insert, move, remove, reword, sample_with_annex }
import ../main { with_server }
import ../requests { accept, edit_draft, propose, revise, select, show }
import ../wire { codes, field, fingerprint, hello, latest, receive, send, text_in }
import ./steps { accept_from_preview, numbers_of, open_meeting, propose_rivals, status_of }

with scenarios

test "any member can look up what a proposal said and what became of it" {
  with_server(() => {
    _ = send("cat", propose_rivals()[0])
    expect field(latest(send("bob", `{"type":"show","proposal":1}`), "proposal"), "status")
      == "accepted"

    details = latest(send("bob", `{"type":"show","proposal":2}`), "proposal")
    expect field(details, "status") == "needs_rework"
    expect details.contains(`[{"type":"reword","clause":"1","strike":"Scope","text":"Purpose"}]`)
    expect codes(send("bob", `{"type":"show","proposal":-1}`)) == ["unknown_proposal"]
  })
}

test "an author who has to rework a proposal is told what its numbers have become" {
  with_server(() => {
    seen = open_meeting(sample_with_annex())
    changes = [remove("3"), insert("2.0", [clause("See [[4]].")])]
    _ = send("ann", propose(seen, changes))
    edits = [insert("0", [clause("Terms")]), reword("3", "See", "Read"), remove("4")]
    _ = send("cat", edit_draft(seen, edits))

    expected = `[{"was":"2","number":"3"},{"was":"3","number":"4"},{"was":"4"}]`
    expect status_of(1) == "needs_rework" and numbers_of(1) == expected
    expect send("bob", show(1))[0].contains(json.encode_deep(changes))

    power_loss()
    start([])
    _ = send("later", hello("cat"))
    expect numbers_of(1, "later") == expected
    _ = send("later", `{"type":"reject","proposal":1}`)
    expect numbers_of(1, "later") == "none"
  })
}

test "a proposal's numbers were those of its base's preview" {
  with_server(() => {
    _ = send("ann", propose(open_meeting(sample_with_annex()), [insert("0", [clause("Terms")])]))
    expect numbers_of(1) == "[]"

    base = fingerprint(send("ann", select([1])), "preview")
    changes = [reword("3", "may", "shall"), reword("1", "Terms", "Definitions")]
    _ = send("ann", propose(base, changes, builds_on: 1))
    expect numbers_of(2) == `[{"was":"1"},{"was":"3","number":"2"}]`

    _ = send("cat", accept(1, base))
    expect numbers_of(2) == `[{"was":"1","number":"1"},{"was":"3","number":"3"}]`
  })
}

test "a clause that a revised base adds again isn't the one that was named" {
  with_server(() => {
    (seen, terms) = (open_meeting(sample_with_annex()), insert("0", [clause("Terms")]))
    _ = send("ann", propose(seen, [terms]))
    base = fingerprint(send("bob", select([1])), "preview")
    _ = send("bob", propose(base, [reword("1", "Terms", "Definitions")], builds_on: 1))
    _ = send("ann", revise(1, seen, [terms]))
    accept_from_preview(1)

    lines = receive("bob")
    expect text_in(lines, "draft").starts_with("1 Terms | 2 Scope |")
    expect latest(lines, "proposals").ends_with(`"reason":"base_revised","because_of":1}]}`)
    expect status_of(2) == "needs_rework" and numbers_of(2) == `[{"was":"1"}]`
  })
}

test "a move that's sent twice collides with itself, and has its new place only in `numbers`" {
  with_server(() => {
    request = propose(open_meeting(sample_with_annex()), [move("2", "4")])
    for id in [1, 2] {
      expect send("ann", request)[0] == `{"type":"proposed","proposal":` + "{id}}"
    }

    expect latest(receive("bob"), "proposals")
      == `{"type":"proposals","ready":[`
        + `{"proposal":1,"author":"ann","title":"T","version":1,"clauses":["2"],"collides_with":[2]},`
        + `{"proposal":2,"author":"ann","title":"T","version":1,"clauses":["2"],"collides_with":[1]}`
        + `],"need_rework":[]}`
    for id in [1, 2] {
      expect numbers_of(id) == `[{"was":"2","number":"2"},{"was":"4","number":"4"}]`
    }
  })
}
