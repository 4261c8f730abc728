// What the chair can accept from an update, once the draft or a proposal has changed since.
import json
import server/scenarios
import ../helpers { reword, rewrite }
import ../main { with_server }
import ../requests { accept, edit_draft, propose, revise, select }
import ../wire { codes, fingerprint, hello, kinds, latest, receive, send, text_in }
import ./steps { accept_from_preview, propose_shall, status_of }

with scenarios

// Selects a proposal in each of the three forms. Returns the kind of its updates, and the request.
fn select_each_way(proposal: Int, within: Str) -> (Text, Text) {
  each(
    ("preview", select([proposal])),
    ("preview", select([proposal], within)),
    ("redline", select([proposal], redline: true)),
  )
}

test "a late revision can't have the chair accept a proposal that wasn't listed" {
  (kind, selection) = select_each_way(2, within: "4")
  with_server(() => {
    appendix = reword("4", "Annex", "Appendix")
    _ = send("bob", propose(propose_shall(), [appendix]))
    earlier = fingerprint(send("cat", selection), kind)

    base = fingerprint(send("bob", select([1])), "preview")
    _ = send("bob", revise(2, base, [appendix, reword("2", "shall", "may")], builds_on: 1))
    next = receive("cat")
    expect codes(send("cat", accept(2, earlier))) == ["outdated"]
    expect [1, 2].map(status_of) == ["ready", "ready"]

    expect latest(next, kind).contains(`"proposals":[1,2],`)
    expect kinds(send("cat", accept(2, fingerprint(next, kind))))[0] == "ok"
    expect [1, 2].map(status_of) == ["accepted", "accepted"]
  })
}

test "an earlier update can't undo the chair's own edit" {
  (kind, selection) = select_each_way(1, within: "2")
  with_server(() => {
    var seen = propose_shall()
    earlier = fingerprint(send("cat", selection), kind)
    normative = edit_draft(seen, [rewrite("4", "Annex (normative)")])
    seen = fingerprint(send("cat", normative), "draft")
    _ = send("ann", revise(1, seen, [reword("2", "may", "shall"), rewrite("4", "Annex")]))
    _ = receive("cat")
    expect codes(send("cat", accept(1, earlier))) == ["outdated"]
    expect text_in(send("later", hello("ann")), "draft").ends_with("4 Annex (normative)")

    fresh = send("cat", select([1], redline: true))
    marked = json.parse(latest(fresh, "redline"))
    expect marked.at("clauses").items().map(it => it.at("number").text()) == ["2", "4"]
    expect kinds(send("cat", accept(1, fingerprint(fresh, "redline"))))[0] == "ok"
  })
}

test "a late revision that keeps the text and the proposals is still accepted" {
  with_server(() => {
    seen = propose_shall()
    chairs = fingerprint(send("cat", select([1])), "preview")
    bobs = fingerprint(send("bob", select([1])), "preview")
    _ = send("ann", revise(1, seen, [reword("2", "may retry", "shall retry")]))
    expect kinds(send("cat", accept(1, chairs))).has("ok")

    changes = [rewrite("4", "Appendix")]
    for request in [propose(bobs, changes, builds_on: 1), propose(bobs, changes)] {
      expect kinds(send("bob", request)).has("proposed")
    }
  })
}

test "an earlier update serves again once the draft is put back as it read" {
  with_server(() => {
    var seen = propose_shall()
    request = accept(1, fingerprint(send("cat", select([1])), "preview"))
    seen = fingerprint(send("cat", edit_draft(seen, [reword("4", "Annex", "Appendix")])), "draft")
    expect codes(send("cat", request)) == ["outdated"]

    _ = send("cat", edit_draft(seen, [reword("4", "Appendix", "Annex")]))
    expect kinds(send("cat", request))[0] == "ok"
  })
}

test "an earlier update no longer serves once one of its proposals has been accepted" {
  with_server(() => {
    _ = propose_shall()
    base = fingerprint(send("bob", select([1])), "preview")
    _ = send("bob", propose(base, [reword("4", "Annex", "Appendix")], builds_on: 1))
    earlier = send("cat", select([2]))
    expect latest(earlier, "preview").contains(`"proposals":[1,2],`)

    accept_from_preview(1)
    expect codes(send("cat", accept(2, fingerprint(earlier, "preview")))) == ["outdated"]

    fresh = send("cat", select([2]))
    expect latest(fresh, "preview").contains(`"proposals":[2],`)
    expect text_in(fresh, "preview") == text_in(earlier, "preview")
    expect kinds(send("cat", accept(2, fingerprint(fresh, "preview"))))[0] == "ok"
  })
}
