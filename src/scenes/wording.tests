// Wording that's marked as plain, and wording that has no spaces.
import json
import server/scenarios
import ../helpers { clause, insert, lines_of, reword, rewrite, sample_with_annex }
import ../main { with_server }
import ../model { Line }
import ../protocol { Update }
import ../requests { accept, edit_draft, propose, select, show }
import ../wire { codes, fingerprint, kinds, latest, receive, send }
import ./steps { numbers_of, open_meeting }

with scenarios

test "an example that's written as plain isn't renumbered" {
  with_server(() => {
    seen = open_meeting(sample_with_annex())
    example = `{"type":"reword","clause":"4","text":"Send {\"matrix\":[[1]]}.","plain":true}`
    attribute = `{"type":"insert","after":"4","clauses":[{"text":"Mark it [[nodiscard]].",`
      + `"plain":true,"clauses":[{"text":"See [[2]]."}]}]}`
    request =
      `{"type":"propose","title":"T","seen":"` + seen + `","changes":[` + "{example},{attribute}]}"
    expect kinds(send("ann", request))[0] == "proposed"
    expect numbers_of(1) == `[{"was":"2","number":"2"},{"was":"4","number":"4"}]`
    expect send("bob", show(1))[0].contains(example)

    accepted = send("cat", accept(1, fingerprint(send("cat", select([1])), "preview")))
    terms = edit_draft(fingerprint(accepted, "draft"), [insert("0", [clause("Terms")])])
    :draft(draft) = json.decode<Update>(latest(send("cat", terms), "draft")) else {
      panic("it's a draft")
    }

    expected: List<Line> = [
      ("5", `Send {"matrix":[[1]]}.`, []),
      ("6", "Mark it [[nodiscard]].", []),
      ("6.1", "See [[3]].", ["3"]),
    ]
    expect lines_of(draft.clauses[5..]) == expected
  })
}

test "wording is plain only if it says so, with true" {
  with_server(() => {
    seen = open_meeting(sample_with_annex())
    for change in [
      `{"type":"reword","clause":"4","text":"Mark it [[nodiscard]]."PLAIN}`,
      `{"type":"insert","after":"4","clauses":[{"text":"Mark it [[nodiscard]]."PLAIN}]}`,
    ] {
      request = `{"type":"propose","title":"T","seen":"` + seen + `","changes":[` + change + "]}"
      for plain in ["", `,"plain":false`] {
        expect codes(send("ann", request.replace("PLAIN", plain))) == ["bad_change"]
      }

      for value in [`"yes"`, `"true"`, "1", "null", "[]"] {
        expect codes(send("ann", request.replace("PLAIN", `,"plain":` + value))) == ["bad_request"]
      }
    }
  })
}

test "a run of Chinese letters is struck and marked whole" {
  with_server(() => {
    request = edit_draft(open_meeting(sample_with_annex()), [rewrite("1", "对端可以重试。")])
    seen = fingerprint(send("cat", request), "draft")
    _ = receive("ann")
    expect codes(send("ann", propose(seen, [reword("1", "可以", "必须")]))) == ["bad_change"]

    _ = send("ann", propose(seen, [reword("1", "对端可以重试", "对端必须重试")]))
    expect latest(send("ann", select([1], redline: true)), "redline").contains(
      `"runs":[{"type":"struck","text":"对端可以重试","by":1},`
        + `{"type":"added","text":"对端必须重试","by":1},{"type":"kept","text":"。"}]`
    )
  })
}
