// These tests run the real main on a simulated network, disk and clock. Each connection is named
// after the member who uses it, and Cat chairs.
import json
import tasks
import server/scenarios {
  checkpoint, close, power_loss, send_sigterm, set_disk_fault, start, wait, write_bytes,
}
import ./changes { Change }
import ./helpers {
  clause, excerpt_sample, insert, lines_of, move, redline_sample, remove, reword, rewrite, sample,
  sample_text,
}
import ./model { Line }
import ./protocol { Update }
import ./requests { accept, edit_draft, propose, revise, select, show }
import ./room
import ./wire {
  codes, field, fingerprint, hello, join, kinds, latest, lines_in, part_in, receive, send, text_in,
  token,
}

with scenarios

// The sample draft, once its first clause is removed.
const without_scope = "1 Retries | 1.1 A peer may retry twice. | 2 See [[1.1]]."

fn with_server(scenario: fn()) {
  members = ["ann", "bob", "cat"].map(name => "{name}:{token(name)}").join(",")
  scenarios.run(
    main,
    settings: ["--listen", "127.0.0.1:8090", "--chair", "cat", "TOKENS={members}"],
    scenario,
  )
}

// Signs everyone in and loads the draft. Returns its fingerprint.
fn open_meeting(draft: Change = sample()) -> Text {
  empty = fingerprint(join("cat"), "draft")
  loaded = send("cat", edit_draft(empty, [draft]))
  for member in ["ann", "bob"] { _ = join(member) }

  fingerprint(loaded, "draft")
}

test "a member who signs in is sent the draft" {
  with_server(() => {
    lines = join("ann")
    expect lines[0] == `{"type":"welcome","member":"ann","chair":"cat"}`
    expect kinds(lines) == ["welcome", "draft", "proposals"]
  })
}

test "a stranger is shown nothing, and gets no second try on that connection" {
  with_server(() => {
    first_line = each(hello("eve"), "HELO", "x".repeat(2000))
    reply = write_bytes("eve", "{first_line}\n{hello("ann")}\n", 1s)
    expect kinds(lines_in(reply.bytes())) == ["error"]
    expect reply.is_closed()
  })
}

test "a shutdown doesn't wait for an idle screen" {
  with_server(() => {
    _ = join("ann")
    since = checkpoint()
    send_sigterm()
    expect since.exit_codes() == [0]
    expect checkpoint().at - since.at < 1000
  })
}

test "the chair's edit reaches every screen, and survives a power failure" {
  with_server(() => {
    seen = open_meeting()
    expect codes(send("ann", edit_draft(seen, [remove("1")]))) == ["not_allowed"]
    expect kinds(send("cat", edit_draft(seen, [remove("1")])))[0] == "ok"

    for member in ["ann", "bob"] { expect text_in(receive(member), "draft") == without_scope }

    // Clause 1 is now another clause, so the same request mustn't remove it.
    expect codes(send("cat", edit_draft(seen, [remove("1")]))) == ["outdated"]

    power_loss()
    start([])
    expect text_in(send("later", hello("ann")), "draft") == without_scope
  })
}

test "a change that can't be saved reaches no screen" {
  with_server(() => {
    seen = open_meeting()
    set_disk_fault(:full)
    expect codes(send("cat", edit_draft(seen, [insert("0", [clause("X")])]))) == ["try_later"]
    expect receive("ann") == []
  })
}

test "a change that may have reached the disk isn't reported as refused" {
  with_server(() => {
    seen = open_meeting()
    set_disk_fault(:error)
    expect send("cat", edit_draft(seen, [remove("1")])) == [`{"type":"unconfirmed"}`]
    expect receive("ann") == []
  })
}

test "a member's malformed request is refused, and the connection carries on" {
  with_server(() => {
    _ = join("cat")
    for line in [
      "",
      hello("cat"),
      `{"type":"edit_draft","seen":"","changes":[]}`,
      `{"type":"edit_draft","seen":"","changes":[{"type":"reword","clause":"1","stirke":"a","text":""}]}`,
      `{"type":"edit_draft","seen":"","changes":[{"type":"reword","clause":"1","strike":"","text":""}]}`,
      `{"type":"edit_draft","seen":"","changes":[{"type":"reword","clause":"1","text":"\u0000"}]}`,
      select(List.filled(1001, 1)),
    ] {
      expect codes(send("cat", line)) == ["bad_request"]
    }
  })
}

test "a title has to be 1 to 300 bytes of text" {
  with_server(() => {
    front = `{"type":"propose","seen":"` + open_meeting() + `","title":"`
    back = `","changes":[{"type":"remove","clause":"1"}]}`
    for title in ["", `\u202e`, "T".repeat(301)] {
      expect codes(send("ann", front + title + back)) == ["bad_request"]
    }

    expect kinds(send("ann", front + "T".repeat(300) + back))[0] == "proposed"
  })
}

test "screens are shown which proposals collide, and where they now are" {
  with_server(() => {
    seen = open_meeting()
    expect send("ann", propose(seen, [reword("2.1", "may", "shall")]))[0]
      == `{"type":"proposed","proposal":1}`
    _ = send("bob", propose(seen, [remove("2")]))
    expect latest(receive("cat"), "proposals").contains(`"clauses":["2.1"],"collides_with":[2]`)

    _ = send("cat", edit_draft(seen, [insert("0", [clause("Foreword")])]))
    list = latest(receive("bob"), "proposals")
    expect list.contains(`"clauses":["3.1"],"collides_with":[2]`)
    expect list.contains(`"clauses":["3"],"collides_with":[1]`)
  })
}

test "a selected preview is mirrored as the draft changes" {
  with_server(() => {
    var seen = open_meeting()
    _ = send("ann", propose(seen, [reword("2.1", "may", "shall")]))
    expect kinds(send("ann", select([1]))) == ["ok", "preview"]
    expect kinds(send("ann", propose(seen, [remove("2")]))) == ["proposed", "proposals"]
    expect codes(send("ann", select([1, 2]))) == ["collision"]

    seen = fingerprint(send("cat", edit_draft(seen, [remove("1")])), "draft")
    expect text_in(receive("ann"), "preview")
      == "1 Retries | 1.1 A peer shall retry twice. | 2 See [[1.1]]."

    _ = send("cat", edit_draft(seen, [remove("1.1")]))
    expect kinds(receive("ann")) == ["draft", "proposals", "no_preview"]
    expect kinds(send("ann", select([]))) == ["ok"]
  })
}

// Ann proposes to remove clause 1, and Bob to reword it. Returns the requests that accept each.
fn propose_rivals() -> List<Text> {
  seen = open_meeting()
  _ = send("ann", propose(seen, [remove("1")]))
  _ = send("bob", propose(seen, [reword("1", "Scope", "Purpose")]))
  [1, 2].map(id => accept(id, fingerprint(send("cat", select([id])), "preview")))
}

test "when the chair accepts, every screen gets the new text and what needs rework" {
  with_server(() => {
    expect send("cat", propose_rivals()[0])[0] == `{"type":"ok"}`
    for member in ["ann", "bob"] {
      lines = receive(member)
      expect text_in(lines, "draft") == without_scope
      expect latest(lines, "proposals")
        == `{"type":"proposals","ready":[],"need_rework":[`
          + `{"proposal":2,"author":"bob","title":"T","reason":"overlaps_accepted","because_of":1}]}`
    }
  })
}

test "when rivals are accepted at the same moment, only one goes in" {
  with_server(() => {
    requests = propose_rivals()
    for i in 0..2 { _ = send("desk-{i}", hello("cat")) }

    replies =
      simulate(only: [], () => tasks.map_index(2, i => kinds(send("desk-{i}", requests[i]))))
    expect replies[0].has("ok") != replies[1].has("ok")
    expect text_in(receive("ann"), "draft")
      == if replies[0].has("ok") { without_scope } else { sample_text.replace("Scope", "Purpose") }
  })
}

test "a proposal that races with a renumbering is refused or keeps to its clause" {
  with_server(() => {
    seen = open_meeting()
    (replies, _) = simulate(
      only: [],
      () => tasks.all(
        () => send("ann", propose(seen, [remove("2")])),
        () => send("cat", edit_draft(seen, [remove("1")])),
      ),
    )
    list = latest(receive("bob"), "proposals")
    if kinds(replies).has("proposed") {
      expect list.contains(`"clauses":["1"]`)
    } else {
      expect field(latest(replies, "error"), "code") == "outdated"
      expect list.contains(`"ready":[]`)
    }
  })
}

// If the connection breaks before the reply, the change may still be on its way to a slow disk.
fn send_under_faults(member: Str, request: Str) -> List<Text> {
  replies = simulate(() => send(member, request))
  if not kinds(replies).any(kind => kind is "ok" | "proposed" | "error") { wait(10s) }
  replies
}

test "a change whose connection breaks as it's saved reaches a screen that signs in meanwhile" {
  with_server(() => {
    seen = open_meeting()
    set_disk_fault(:slow(3s))
    expect send("cat", edit_draft(seen, [remove("1")])) == []
    close("cat")
    expect text_in(send("later", hello("cat")), "draft") == sample_text

    wait(10s)
    expect text_in(receive("later"), "draft") == without_scope
  })
}

test "whatever fails, an acceptance happens whole or not at all, and a confirmed one is kept" {
  with_server(() => {
    request = propose_rivals()[0]
    replies = send_under_faults("cat", request)

    lines = send("later", hello("ann"))
    if text_in(lines, "draft") == sample_text {
      expect not replies.has(`{"type":"ok"}`)
      expect latest(lines, "proposals").contains(`"collides_with":[1]}],"need_rework":[]`)
      expect text_in(send("later", select([1])), "preview") == without_scope
    } else {
      expect not replies.any(line => line.contains(`"type":"error"`))
      expect text_in(lines, "draft") == without_scope
      expect latest(lines, "proposals").contains(`"ready":[],"need_rework":[{"proposal":2,`)
    }
  })
}

// All that a member who signs in can learn about the first three proposals and the draft.
fn snapshot(connection: Str) -> List<Text> {
  send(connection, hello("ann")) + [1, 2, 3].flat_map(id => {
    send(connection, show(id)) + send(connection, select([id])) + send(connection, select([]))
  })
}

type Command = edit_draft | propose | revise | withdraw | reject

// Returns who sends the command, and the request, once there are two proposals that collide.
fn prepare(command: Command) -> (Text, Text) {
  _ = propose_rivals()
  seen = fingerprint(send("desk", hello("cat")), "draft")
  match command {
    :edit_draft => ("cat", edit_draft(seen, [reword("1", "Scope", "Aim")]))
    :propose => ("ann", propose(seen, [remove("2")]))
    :revise => ("ann", revise(1, seen, [remove("2")]))
    :withdraw => ("ann", `{"type":"withdraw","proposal":1}`)
    :reject => ("cat", `{"type":"reject","proposal":1}`)
  }
}

test "whatever fails, each other command happens whole or not at all, and is kept if confirmed" {
  command = each(Command.all)
  var whole = List<Text>()
  with_server(() => {
    (member, request) = prepare(command)
    expect kinds(send(member, request)).any(kind => kind is "ok" | "proposed")
    whole = snapshot("later")
  })

  with_server(() => {
    (member, request) = prepare(command)
    before = snapshot("earlier")
    expect before != whole

    replies = kinds(send_under_faults(member, request))
    if snapshot("later") == whole {
      expect not replies.has("error")
    } else {
      expect snapshot("again") == before
      expect not replies.has("ok") and not replies.has("proposed")
    }
  })
}

test "a revision reaches the screens that are previewing the proposal" {
  with_server(() => {
    seen = open_meeting()
    _ = send("ann", propose(seen, [remove("2")]))
    _ = send("bob", select([1]))
    _ = send("ann", revise(1, seen, [remove("1")]))
    expect text_in(receive("bob"), "preview") == without_scope

    expect codes(send("ann", `{"type":"reject","proposal":1}`)) == ["not_allowed"]
    _ = send("ann", `{"type":"withdraw","proposal":1}`)
    expect field(latest(receive("bob"), "no_preview"), "message") == "proposal 1 has been withdrawn"
  })
}

test "any member can look up what a proposal said and what became of it" {
  with_server(() => {
    _ = send("cat", propose_rivals()[0])
    expect field(latest(send("bob", `{"type":"show","proposal":1}`), "proposal"), "status")
      == "accepted"

    details = latest(send("bob", `{"type":"show","proposal":2}`), "proposal")
    expect field(details, "status") == "needs_rework"
    expect details.contains(`[{"type":"reword","clause":"1","strike":"Scope","text":"Purpose"}]`)
    expect codes(send("bob", `{"type":"show","proposal":-1}`)) == ["unknown_proposal"]
  })
}

test "through a random meeting and its power failures, screens show what the model says" (
  seed: u64,
) {
  with_server(() => room.hold_meeting(seed))
}

// It's far more than the network holds, so whoever sends it has to wait for the other side to read.
fn long_clause(size: Int) -> Change { insert("0", [clause("x".repeat(size))]) }

test "a long request is answered while a long update is waiting to be read" {
  with_server(() => {
    edited = send("cat", edit_draft(open_meeting(), [long_clause(300_000)]))
    request = propose(fingerprint(edited, "draft"), [long_clause(300_000)])
    expect kinds(send("ann", request)) == ["draft", "proposals", "proposed", "proposals"]
  })
}

// ## Redlines

test "a redline comes in place of the preview, on just the connection that asks" {
  with_server(() => {
    seen = open_meeting(redline_sample())
    _ = send("ann", propose(seen, [reword("2", "may", "shall")]))
    _ = send("ann", propose(seen, [reword("2", "5 seconds", "5 whole seconds")]))
    preview = fingerprint(send("bob", select([1, 2])), "preview")
    expect send("ann", `{"type":"select","proposals":[1,2],"redline":true}`) == [
      `{"type":"ok"}`,
      `{"type":"redline","proposals":[1,2],"fingerprint":"`
        + preview
        + `","against":"`
        + seen
        + `","clauses":[{"id":1,"was":"2","number":"2","runs":[{"type":"kept","text":"A peer "},`
        + `{"type":"struck","text":"may","by":1},{"type":"added","text":"shall","by":1},`
        + `{"type":"kept","text":" retry within 5 "},{"type":"added","text":"whole ","by":2},`
        + `{"type":"kept","text":"seconds."}]}],"renumbered":[],"flagged":[]}`,
    ]
    expect receive("bob") == []
    expect kinds(send("ann", propose(seen, [remove("4")]))) == ["proposed", "proposals"]

    revision = revise(1, seen, [remove("1")])
    expect latest(send("ann", revision), "redline").contains(`"was":"1","removed_by":1,"runs"`)
    expect kinds(receive("bob")).last() == "preview"
    expect kinds(send("ann", select([1, 2]))) == ["ok", "preview"]
    expect kinds(send("ann", select([], redline: true))) == ["ok"]
  })
}

test "the chair can accept from the current redline, and not from an outdated one" {
  with_server(() => {
    seen = open_meeting(redline_sample())
    _ = send("ann", propose(seen, [reword("4", "Annex", "Annex to [[1]]")]))
    first = send("cat", select([1], redline: true))
    second = send("cat", edit_draft(seen, [remove("1")]))
    expect kinds(second) == ["ok", "draft", "proposals", "redline"]
    expect field(second[3], "against") == fingerprint(second, "draft")
    expect second[3].ends_with(`" to [[removed]]","by":1}]}],"renumbered":[],"flagged":["3"]}`)
    expect codes(send("cat", accept(1, fingerprint(first, "redline")))) == ["outdated"]

    shown = fingerprint(second, "redline")
    third = send("cat", accept(1, shown))
    expect kinds(third) == ["ok", "draft", "proposals", "redline"]
    expect fingerprint(third, "draft") == shown.cut('-').0
    expect third[3].replace(fingerprint(third, "draft"), "same")
      == `{"type":"redline","proposals":[],"fingerprint":"same","against":"same",`
        + `"clauses":[],"renumbered":[],"flagged":[]}`
  })
}

test "a refused selection keeps the earlier form" {
  with_server(() => {
    seen = open_meeting(redline_sample())
    for word in ["shall", "must"] { _ = send("ann", propose(seen, [reword("2", "may", word)])) }

    expect kinds(send("ann", select([1], redline: true))) == ["ok", "redline"]
    expect codes(send("ann", select([1, 2]))) == ["collision"]
    _ = send("cat", select([2]))
    expect codes(send("cat", select([1, 2], redline: true))) == ["collision"]

    edited = send("cat", edit_draft(seen, [reword("4", "Annex", "Appendix")]))
    expect latest(receive("ann"), "redline").contains(`"proposals":[1],`)

    _ = send("cat", accept(2, fingerprint(edited, "preview")))
    expect field(latest(receive("ann"), "no_preview"), "code") == "needs_rework"

    plain = `{"type":"select","proposals":[2],"redline":false}`
    expect kinds(send("ann", plain)) == ["ok", "preview"]
    expect codes(send("ann", plain.replace("false", `"yes"`))) == ["bad_request"]
  })
}

test "a run of Chinese letters is struck and marked whole" {
  with_server(() => {
    request = edit_draft(open_meeting(excerpt_sample()), [rewrite("1", "对端可以重试。")])
    seen = fingerprint(send("cat", request), "draft")
    _ = receive("ann")
    expect codes(send("ann", propose(seen, [reword("1", "可以", "必须")]))) == ["bad_change"]

    _ = send("ann", propose(seen, [reword("1", "对端可以重试", "对端必须重试")]))
    expect latest(send("ann", select([1], redline: true)), "redline").contains(
      `"runs":[{"type":"struck","text":"对端可以重试","by":1},`
        + `{"type":"added","text":"对端必须重试","by":1},{"type":"kept","text":"。"}]`
    )
  })
}

// ## Parts

// Ann's proposal 1 changes "may" to "shall". Returns the draft's fingerprint.
fn propose_shall() -> Text {
  seen = open_meeting(excerpt_sample())
  _ = send("ann", propose(seen, [reword("2", "may", "shall")]))
  _ = receive("bob")
  seen
}

test "a preview within a clause has just that clause and its subclauses" {
  with_server(() => {
    _ = propose_shall()
    whole = latest(send("ann", select([1])), "preview")
    ids = json.parse(whole).at("clauses").items().map(it => it.at("id").int())
    expect send("bob", `{"type":"select","proposals":[1],"within":"2"}`) == [
      `{"type":"ok"}`,
      `{"type":"preview","proposals":[1],"fingerprint":"`
        + field(whole, "fingerprint")
        + `","within":"2","clauses":[{"id":`
        + "{ids[1]}"
        + `,"number":"2","text":"A peer shall retry.","references":[]},{"id":`
        + "{ids[2]}"
        + `,"number":"2.1","text":"Log it, as [[1]] says.","references":["1"]}]}`,
    ]
    expect receive("ann") == []
  })
}

test "the chair can accept from a part" {
  with_server(() => {
    changes = [reword("2.1", "Log", "Count"), insert("2.1.0", [clause("Keep it a day.")])]
    _ = send("ann", propose(open_meeting(excerpt_sample()), changes))
    shown = send("cat", select([1], within: "2.1"))
    expect part_in(shown) == "2.1: 2.1 Count it, as [[1]] says. | 2.1.1 Keep it a day."

    accepted = send("cat", accept(1, fingerprint(shown, "preview")))
    expect kinds(accepted) == ["ok", "draft", "proposals", "preview"]
    expect text_in(accepted, "draft")
      == "1 Scope | 2 A peer may retry. | 2.1 Count it, as [[1]] says. | 2.1.1 Keep it a day."
        + " | 3 See [[2]]. | 4 Annex"
    expect accepted[3].contains(`"proposals":[],`) and part_in(accepted) == part_in(shown)
  })
}

test "the chair can't accept changes that the part left out, on any connection" {
  with_server(() => {
    changes = [reword("2", "may", "shall"), reword("4", "Annex", "Appendix")]
    _ = send("ann", propose(open_meeting(excerpt_sample()), changes))
    _ = send("desk", hello("cat"))
    request = accept(1, fingerprint(send("cat", select([1], within: "2")), "preview"))
    for connection in ["cat", "desk"] { expect codes(send(connection, request)) == ["outdated"] }

    whole = fingerprint(send("desk", select([1])), "preview")
    expect kinds(send("cat", accept(1, whole))) == ["ok", "draft", "proposals", "preview"]
  })
}

test "a part follows its clause as the draft changes, and never slips to another" {
  with_server(() => {
    var seen = propose_shall()
    _ = send("bob", select([1], within: "2"))
    seen = fingerprint(send("cat", edit_draft(seen, [insert("0", [clause("Terms")])])), "draft")
    lines = receive("bob")
    expect part_in(lines) == "3: 3 A peer shall retry. | 3.1 Log it, as [[2]] says."
    expect latest(lines, "preview").ends_with(`"references":["2"]}]}`)

    _ = send("bob", select([1], within: "5"))
    _ = send("cat", edit_draft(seen, [remove("5"), insert("5", [clause("Annex")])]))
    expect part_in(receive("bob")) == "removed: "
  })
}

test "a part is empty if the selection removes its clause" {
  with_server(() => {
    _ = send("ann", propose(open_meeting(excerpt_sample()), [remove("4")]))
    lines = send("ann", select([1], within: "4"))
    expect kinds(lines) == ["ok", "preview"] and lines[1].contains(`"proposals":[1],`)
    expect lines[1].ends_with(`"within":"removed","clauses":[]}`)
  })
}

test "clause 10 isn't within clause 1" {
  with_server(() => {
    request =
      edit_draft(open_meeting(excerpt_sample()), [insert("4", List.filled(6, clause("More")))])
    seen = fingerprint(send("cat", request), "draft")
    _ = send("ann", propose(seen, [reword("1", "Scope", "Purpose")]))
    expect part_in(send("ann", select([1], within: "1"))) == "1: 1 Purpose"
  })
}

test "a refused selection keeps the earlier part, and one without `within` has the whole text" {
  with_server(() => {
    seen = propose_shall()
    _ = send("bob", select([1], within: "2"))
    for number in ["9", "2.0", "0", "", "2.", "02", "removed"] {
      expect codes(send("bob", select([1], within: number))) == ["unknown_clause"]
    }

    for number in ["9", "4"] {
      expect codes(send("bob", select([7], within: number))) == ["unknown_proposal"]
    }

    for rest in [`2}`, `null}`, `"2","redline":true}`] {
      for proposals in ["[1]", "[]"] {
        request = `{"type":"select","proposals":` + proposals + `,"within":` + rest
        expect codes(send("bob", request)) == ["bad_request"]
      }
    }

    _ = send("ann", revise(1, seen, [reword("2", "may", "must")]))
    expect part_in(receive("bob")) == "2: 2 A peer must retry. | 2.1 Log it, as [[1]] says."

    lines = send("bob", select([1]))
    expect text_in(lines, "preview")
      == "1 Scope | 2 A peer must retry. | 2.1 Log it, as [[1]] says. | 3 See [[2]]. | 4 Annex"
    expect not latest(lines, "preview").contains("within")
  })
}

test "an empty selection stops previews, whatever number it's within" {
  with_server(() => {
    seen = propose_shall()
    _ = send("bob", select([1], within: "2"))
    expect kinds(send("bob", select([], within: each("2", "9")))) == ["ok"]
    _ = send("cat", edit_draft(seen, [remove("4")]))
    expect kinds(receive("bob")) == ["draft", "proposals"]
  })
}

// ## Late revisions

// Selects a proposal in each of the three forms. Returns the kind of its updates, and the request.
fn select_each_way(proposal: Int, within: Str) -> (Text, Text) {
  each(
    ("preview", select([proposal])),
    ("preview", select([proposal], within)),
    ("redline", select([proposal], redline: true)),
  )
}

fn status_of(proposal: Int) -> Text {
  field(latest(send("bob", show(proposal)), "proposal"), "status")
}

test "a late revision can't have the chair accept a proposal that wasn't listed" {
  (kind, selection) = select_each_way(2, within: "4")
  with_server(() => {
    appendix = reword("4", "Annex", "Appendix")
    _ = send("bob", propose(propose_shall(), [appendix]))
    earlier = fingerprint(send("cat", selection), kind)

    base = fingerprint(send("bob", select([1])), "preview")
    _ = send("bob", revise(2, base, [appendix, reword("2", "shall", "may")], builds_on: 1))
    next = receive("cat")
    expect codes(send("cat", accept(2, earlier))) == ["outdated"]
    expect [1, 2].map(status_of) == ["ready", "ready"]

    expect latest(next, kind).contains(`"proposals":[1,2],`)
    expect kinds(send("cat", accept(2, fingerprint(next, kind))))[0] == "ok"
    expect [1, 2].map(status_of) == ["accepted", "accepted"]
  })
}

test "an earlier update can't undo the chair's own edit" {
  (kind, selection) = select_each_way(1, within: "2")
  with_server(() => {
    var seen = propose_shall()
    earlier = fingerprint(send("cat", selection), kind)
    normative = edit_draft(seen, [rewrite("4", "Annex (normative)")])
    seen = fingerprint(send("cat", normative), "draft")
    _ = send("ann", revise(1, seen, [reword("2", "may", "shall"), rewrite("4", "Annex")]))
    _ = receive("cat")
    expect codes(send("cat", accept(1, earlier))) == ["outdated"]
    expect text_in(send("later", hello("ann")), "draft").ends_with("4 Annex (normative)")

    fresh = send("cat", select([1], redline: true))
    marked = json.parse(latest(fresh, "redline"))
    expect marked.at("clauses").items().map(it => it.at("number").text()) == ["2", "4"]
    expect kinds(send("cat", accept(1, fingerprint(fresh, "redline"))))[0] == "ok"
  })
}

test "a late revision that keeps the text and the proposals is still accepted" {
  with_server(() => {
    seen = propose_shall()
    chairs = fingerprint(send("cat", select([1])), "preview")
    bobs = fingerprint(send("bob", select([1])), "preview")
    _ = send("ann", revise(1, seen, [reword("2", "may retry", "shall retry")]))
    expect kinds(send("cat", accept(1, chairs))).has("ok")

    changes = [rewrite("4", "Appendix")]
    for request in [propose(bobs, changes, builds_on: 1), propose(bobs, changes)] {
      expect kinds(send("bob", request)).has("proposed")
    }
  })
}

test "an earlier update serves again once the draft is put back as it read" {
  with_server(() => {
    var seen = propose_shall()
    request = accept(1, fingerprint(send("cat", select([1])), "preview"))
    seen = fingerprint(send("cat", edit_draft(seen, [reword("4", "Annex", "Appendix")])), "draft")
    expect codes(send("cat", request)) == ["outdated"]

    _ = send("cat", edit_draft(seen, [reword("4", "Appendix", "Annex")]))
    expect kinds(send("cat", request))[0] == "ok"
  })
}

test "an earlier update no longer serves once one of its proposals has been accepted" {
  with_server(() => {
    _ = propose_shall()
    base = fingerprint(send("bob", select([1])), "preview")
    _ = send("bob", propose(base, [reword("4", "Annex", "Appendix")], builds_on: 1))
    earlier = send("cat", select([2]))
    expect latest(earlier, "preview").contains(`"proposals":[1,2],`)

    accept_from_preview(1)
    expect codes(send("cat", accept(2, fingerprint(earlier, "preview")))) == ["outdated"]

    fresh = send("cat", select([2]))
    expect latest(fresh, "preview").contains(`"proposals":[2],`)
    expect text_in(fresh, "preview") == text_in(earlier, "preview")
    expect kinds(send("cat", accept(2, fingerprint(fresh, "preview"))))[0] == "ok"
  })
}

// ## Proposals

fn accept_from_preview(proposal: Int) {
  shown = fingerprint(send("cat", select([proposal])), "preview")
  expect kinds(send("cat", accept(proposal, shown)))[0] == "ok"
}

test "a proposal keeps its reason for rework, whatever becomes of the wording or its base" {
  with_server(() => {
    var seen = propose_shall()
    base = fingerprint(send("bob", select([1])), "preview")
    _ = send("bob", propose(base, [reword("2", "shall", "must")], builds_on: 1))
    for (strike, text) in [("may", "can"), ("can", "may")] {
      seen = fingerprint(send("cat", edit_draft(seen, [reword("2", strike, text)])), "draft")
    }

    first = `{"proposal":1,"author":"ann","title":"T","reason":"overlaps_edit"}`
    second = `{"proposal":2,"author":"bob","title":"T","reason":"base_needs_rework","because_of":1}`
    expect latest(receive("bob"), "proposals").ends_with("\"need_rework\":[{first},{second}]}")

    _ = send("ann", revise(1, seen, [reword("2", "may", "shall")]))
    accept_from_preview(1)
    expect latest(receive("bob"), "proposals").ends_with("\"need_rework\":[{second}]}")
  })
}

test "a subclause is moved out and its parent removed by two proposals, and not by one" {
  with_server(() => {
    seen = open_meeting(excerpt_sample())
    expect codes(send("ann", propose(seen, [move("2.1", "4"), remove("2")]))) == ["bad_change"]

    _ = send("ann", propose(seen, [move("2.1", "4")]))
    base = fingerprint(send("ann", select([1])), "preview")
    _ = send("ann", propose(base, [remove("2")], builds_on: 1))
    accept_from_preview(2)
    expect text_in(receive("bob"), "draft")
      == "1 Scope | 2 See [[removed]]. | 3 Annex | 4 Log it, as [[1]] says."
  })
}

// ## Numbers

fn numbers_of(proposal: Int, connection: Str = "bob") -> Text {
  details = json.parse(latest(send(connection, show(proposal)), "proposal"))
  if details.at("numbers").has_value() { details.at("numbers").json() } else { "none" }
}

test "an author who has to rework a proposal is told what its numbers have become" {
  with_server(() => {
    seen = open_meeting(excerpt_sample())
    changes = [remove("3"), insert("2.0", [clause("See [[4]].")])]
    _ = send("ann", propose(seen, changes))
    edits = [insert("0", [clause("Terms")]), reword("3", "See", "Read"), remove("4")]
    _ = send("cat", edit_draft(seen, edits))

    expected = `[{"was":"2","number":"3"},{"was":"3","number":"4"},{"was":"4"}]`
    expect status_of(1) == "needs_rework" and numbers_of(1) == expected
    expect send("bob", show(1))[0].contains(json.encode_deep(changes))

    power_loss()
    start([])
    _ = send("later", hello("cat"))
    expect numbers_of(1, "later") == expected
    _ = send("later", `{"type":"reject","proposal":1}`)
    expect numbers_of(1, "later") == "none"
  })
}

test "a proposal's numbers were those of its base's preview" {
  with_server(() => {
    _ = send("ann", propose(open_meeting(excerpt_sample()), [insert("0", [clause("Terms")])]))
    expect numbers_of(1) == "[]"

    base = fingerprint(send("ann", select([1])), "preview")
    changes = [reword("3", "may", "shall"), reword("1", "Terms", "Definitions")]
    _ = send("ann", propose(base, changes, builds_on: 1))
    expect numbers_of(2) == `[{"was":"1"},{"was":"3","number":"2"}]`

    _ = send("cat", accept(1, base))
    expect numbers_of(2) == `[{"was":"1","number":"1"},{"was":"3","number":"3"}]`
  })
}

test "a clause that a revised base adds again isn't the one that was named" {
  with_server(() => {
    (seen, terms) = (open_meeting(excerpt_sample()), insert("0", [clause("Terms")]))
    _ = send("ann", propose(seen, [terms]))
    base = fingerprint(send("bob", select([1])), "preview")
    _ = send("bob", propose(base, [reword("1", "Terms", "Definitions")], builds_on: 1))
    _ = send("ann", revise(1, seen, [terms]))
    accept_from_preview(1)

    lines = receive("bob")
    expect text_in(lines, "draft").starts_with("1 Terms | 2 Scope |")
    expect latest(lines, "proposals").ends_with(`"reason":"base_revised","because_of":1}]}`)
    expect status_of(2) == "needs_rework" and numbers_of(2) == `[{"was":"1"}]`
  })
}

test "a move that's sent twice collides with itself, and has its new place only in `numbers`" {
  with_server(() => {
    request = propose(open_meeting(excerpt_sample()), [move("2", "4")])
    for id in [1, 2] {
      expect send("ann", request)[0] == `{"type":"proposed","proposal":` + "{id}}"
    }

    expect latest(receive("bob"), "proposals")
      == `{"type":"proposals","ready":[`
        + `{"proposal":1,"author":"ann","title":"T","version":1,"clauses":["2"],"collides_with":[2]},`
        + `{"proposal":2,"author":"ann","title":"T","version":1,"clauses":["2"],"collides_with":[1]}`
        + `],"need_rework":[]}`
    for id in [1, 2] {
      expect numbers_of(id) == `[{"was":"2","number":"2"},{"was":"4","number":"4"}]`
    }
  })
}

// ## Plain wording

test "an example that's written as plain isn't renumbered" {
  with_server(() => {
    seen = open_meeting(excerpt_sample())
    example = `{"type":"reword","clause":"4","text":"Send {\"matrix\":[[1]]}.","plain":true}`
    attribute = `{"type":"insert","after":"4","clauses":[{"text":"Mark it [[nodiscard]].",`
      + `"plain":true,"clauses":[{"text":"See [[2]]."}]}]}`
    request =
      `{"type":"propose","title":"T","seen":"` + seen + `","changes":[` + "{example},{attribute}]}"
    expect kinds(send("ann", request))[0] == "proposed"
    expect numbers_of(1) == `[{"was":"2","number":"2"},{"was":"4","number":"4"}]`
    expect send("bob", show(1))[0].contains(example)

    accepted = send("cat", accept(1, fingerprint(send("cat", select([1])), "preview")))
    terms = edit_draft(fingerprint(accepted, "draft"), [insert("0", [clause("Terms")])])
    :draft(draft) = json.decode<Update>(latest(send("cat", terms), "draft")) else {
      panic("it's a draft")
    }

    expected: List<Line> = [
      ("5", `Send {"matrix":[[1]]}.`, []),
      ("6", "Mark it [[nodiscard]].", []),
      ("6.1", "See [[3]].", ["3"]),
    ]
    expect lines_of(draft.clauses[5..]) == expected
  })
}

test "wording is plain only if it says so, with true" {
  with_server(() => {
    seen = open_meeting(excerpt_sample())
    for change in [
      `{"type":"reword","clause":"4","text":"Mark it [[nodiscard]]."PLAIN}`,
      `{"type":"insert","after":"4","clauses":[{"text":"Mark it [[nodiscard]]."PLAIN}]}`,
    ] {
      request = `{"type":"propose","title":"T","seen":"` + seen + `","changes":[` + change + "]}"
      for plain in ["", `,"plain":false`] {
        expect codes(send("ann", request.replace("PLAIN", plain))) == ["bad_change"]
      }

      for value in [`"yes"`, `"true"`, "1", "null", "[]"] {
        expect codes(send("ann", request.replace("PLAIN", `,"plain":` + value))) == ["bad_request"]
      }
    }
  })
}
