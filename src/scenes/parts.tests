// Selections that are shown within one clause.
import json
import server/scenarios
import ../helpers { clause, insert, remove, reword, sample_with_annex }
import ../main { with_server }
import ../requests { accept, edit_draft, propose, revise, select }
import ../wire { codes, field, fingerprint, hello, kinds, latest, part_in, receive, send, text_in }
import ./steps { open_meeting, propose_shall }

with scenarios

test "a preview within a clause has just that clause and its subclauses" {
  with_server(() => {
    _ = propose_shall()
    whole = latest(send("ann", select([1])), "preview")
    ids = json.parse(whole).at("clauses").items().map(it => it.at("id").int())
    expect send("bob", `{"type":"select","proposals":[1],"within":"2"}`) == [
      `{"type":"ok"}`,
      `{"type":"preview","proposals":[1],"fingerprint":"`
        + field(whole, "fingerprint")
        + `","within":"2","clauses":[{"id":`
        + "{ids[1]}"
        + `,"number":"2","text":"A peer shall retry.","references":[]},{"id":`
        + "{ids[2]}"
        + `,"number":"2.1","text":"Log it, as [[1]] says.","references":["1"]}]}`,
    ]
    expect receive("ann") == []
  })
}

test "the chair can accept from a part" {
  with_server(() => {
    changes = [reword("2.1", "Log", "Count"), insert("2.1.0", [clause("Keep it a day.")])]
    _ = send("ann", propose(open_meeting(sample_with_annex()), changes))
    shown = send("cat", select([1], within: "2.1"))
    expect part_in(shown) == "2.1: 2.1 Count it, as [[1]] says. | 2.1.1 Keep it a day."

    accepted = send("cat", accept(1, fingerprint(shown, "preview")))
    expect kinds(accepted) == ["ok", "draft", "proposals", "preview"]
    expect text_in(accepted, "draft")
      == "1 Scope | 2 A peer may retry. | 2.1 Count it, as [[1]] says. | 2.1.1 Keep it a day."
        + " | 3 See [[2]]. | 4 Annex"
    expect accepted[3].contains(`"proposals":[],`) and part_in(accepted) == part_in(shown)
  })
}

test "the chair can't accept changes that the part left out, on any connection" {
  with_server(() => {
    changes = [reword("2", "may", "shall"), reword("4", "Annex", "Appendix")]
    _ = send("ann", propose(open_meeting(sample_with_annex()), changes))
    _ = send("desk", hello("cat"))
    request = accept(1, fingerprint(send("cat", select([1], within: "2")), "preview"))
    for connection in ["cat", "desk"] { expect codes(send(connection, request)) == ["outdated"] }

    whole = fingerprint(send("desk", select([1])), "preview")
    expect kinds(send("cat", accept(1, whole))) == ["ok", "draft", "proposals", "preview"]
  })
}

test "a part follows its clause as the draft changes, and never slips to another" {
  with_server(() => {
    var seen = propose_shall()
    _ = send("bob", select([1], within: "2"))
    seen = fingerprint(send("cat", edit_draft(seen, [insert("0", [clause("Terms")])])), "draft")
    lines = receive("bob")
    expect part_in(lines) == "3: 3 A peer shall retry. | 3.1 Log it, as [[2]] says."
    expect latest(lines, "preview").ends_with(`"references":["2"]}]}`)

    _ = send("bob", select([1], within: "5"))
    _ = send("cat", edit_draft(seen, [remove("5"), insert("5", [clause("Annex")])]))
    expect part_in(receive("bob")) == "removed: "
  })
}

test "a part is empty if the selection removes its clause" {
  with_server(() => {
    _ = send("ann", propose(open_meeting(sample_with_annex()), [remove("4")]))
    lines = send("ann", select([1], within: "4"))
    expect kinds(lines) == ["ok", "preview"] and lines[1].contains(`"proposals":[1],`)
    expect lines[1].ends_with(`"within":"removed","clauses":[]}`)
  })
}

test "clause 10 isn't within clause 1" {
  with_server(() => {
    request =
      edit_draft(open_meeting(sample_with_annex()), [insert("4", List.filled(6, clause("More")))])
    seen = fingerprint(send("cat", request), "draft")
    _ = send("ann", propose(seen, [reword("1", "Scope", "Purpose")]))
    expect part_in(send("ann", select([1], within: "1"))) == "1: 1 Purpose"
  })
}

test "a refused selection keeps the earlier part, and one without `within` has the whole text" {
  with_server(() => {
    seen = propose_shall()
    _ = send("bob", select([1], within: "2"))
    for number in ["9", "2.0", "0", "", "2.", "02", "removed"] {
      expect codes(send("bob", select([1], within: number))) == ["unknown_clause"]
    }

    for number in ["9", "4"] {
      expect codes(send("bob", select([7], within: number))) == ["unknown_proposal"]
    }

    for rest in [`2}`, `null}`, `"2","redline":true}`] {
      for proposals in ["[1]", "[]"] {
        request = `{"type":"select","proposals":` + proposals + `,"within":` + rest
        expect codes(send("bob", request)) == ["bad_request"]
      }
    }

    _ = send("ann", revise(1, seen, [reword("2", "may", "must")]))
    expect part_in(receive("bob")) == "2: 2 A peer must retry. | 2.1 Log it, as [[1]] says."

    lines = send("bob", select([1]))
    expect text_in(lines, "preview")
      == "1 Scope | 2 A peer must retry. | 2.1 Log it, as [[1]] says. | 3 See [[2]]. | 4 Annex"
    expect not latest(lines, "preview").contains("within")
  })
}

test "an empty selection stops previews, whatever number it's within" {
  with_server(() => {
    seen = propose_shall()
    _ = send("bob", select([1], within: "2"))
    expect kinds(send("bob", select([], within: each("2", "9")))) == ["ok"]
    _ = send("cat", edit_draft(seen, [remove("4")]))
    expect kinds(receive("bob")) == ["draft", "proposals"]
  })
}
