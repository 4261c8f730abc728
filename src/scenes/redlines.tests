// Selections that are shown as redlines.
import server/scenarios
import ../helpers { redline_sample, remove, reword }
import ../main { with_server }
import ../requests { accept, edit_draft, propose, revise, select }
import ../wire { codes, field, fingerprint, kinds, latest, receive, send }
import ./steps { open_meeting }

with scenarios

test "a redline comes in place of the preview, on just the connection that asks" {
  with_server(() => {
    seen = open_meeting(redline_sample())
    _ = send("ann", propose(seen, [reword("2", "may", "shall")]))
    _ = send("ann", propose(seen, [reword("2", "5 seconds", "5 whole seconds")]))
    preview = fingerprint(send("bob", select([1, 2])), "preview")
    expect send("ann", `{"type":"select","proposals":[1,2],"redline":true}`) == [
      `{"type":"ok"}`,
      `{"type":"redline","proposals":[1,2],"fingerprint":"`
        + preview
        + `","against":"`
        + seen
        + `","clauses":[{"id":1,"was":"2","number":"2","runs":[{"type":"kept","text":"A peer "},`
        + `{"type":"struck","text":"may","by":1},{"type":"added","text":"shall","by":1},`
        + `{"type":"kept","text":" retry within 5 "},{"type":"added","text":"whole ","by":2},`
        + `{"type":"kept","text":"seconds."}]}],"renumbered":[],"flagged":[]}`,
    ]
    expect receive("bob") == []
    expect kinds(send("ann", propose(seen, [remove("4")]))) == ["proposed", "proposals"]

    revision = revise(1, seen, [remove("1")])
    expect latest(send("ann", revision), "redline").contains(`"was":"1","removed_by":1,"runs"`)
    expect kinds(receive("bob")).last() == "preview"
    expect kinds(send("ann", select([1, 2]))) == ["ok", "preview"]
    expect kinds(send("ann", select([], redline: true))) == ["ok"]
  })
}

test "the chair can accept from the current redline, and not from an outdated one" {
  with_server(() => {
    seen = open_meeting(redline_sample())
    _ = send("ann", propose(seen, [reword("4", "Annex", "Annex to [[1]]")]))
    first = send("cat", select([1], redline: true))
    second = send("cat", edit_draft(seen, [remove("1")]))
    expect kinds(second) == ["ok", "draft", "proposals", "redline"]
    expect field(second[3], "against") == fingerprint(second, "draft")
    expect second[3].ends_with(`" to [[removed]]","by":1}]}],"renumbered":[],"flagged":["3"]}`)
    expect codes(send("cat", accept(1, fingerprint(first, "redline")))) == ["outdated"]

    shown = fingerprint(second, "redline")
    third = send("cat", accept(1, shown))
    expect kinds(third) == ["ok", "draft", "proposals", "redline"]
    expect fingerprint(third, "draft") == shown.cut('-').0
    expect third[3].replace(fingerprint(third, "draft"), "same")
      == `{"type":"redline","proposals":[],"fingerprint":"same","against":"same",`
        + `"clauses":[],"renumbered":[],"flagged":[]}`
  })
}

test "a refused selection keeps the earlier form" {
  with_server(() => {
    seen = open_meeting(redline_sample())
    for word in ["shall", "must"] { _ = send("ann", propose(seen, [reword("2", "may", word)])) }

    expect kinds(send("ann", select([1], redline: true))) == ["ok", "redline"]
    expect codes(send("ann", select([1, 2]))) == ["collision"]
    _ = send("cat", select([2]))
    expect codes(send("cat", select([1, 2], redline: true))) == ["collision"]

    edited = send("cat", edit_draft(seen, [reword("4", "Annex", "Appendix")]))
    expect latest(receive("ann"), "redline").contains(`"proposals":[1],`)

    _ = send("cat", accept(2, fingerprint(edited, "preview")))
    expect field(latest(receive("ann"), "no_preview"), "code") == "needs_rework"

    plain = `{"type":"select","proposals":[2],"redline":false}`
    expect kinds(send("ann", plain)) == ["ok", "preview"]
    expect codes(send("ann", plain.replace("false", `"yes"`))) == ["bad_request"]
  })
}
