// These tests run the real main on a simulated network, disk and clock. Each connection is named
// after the member who uses it, and Cat chairs.
import json
import server/scenarios { checkpoint, power_loss, send_sigterm, set_disk_fault, start, write_bytes }
import ./changes { Change }
import ./helpers { clause, insert, remove, reword, sample }
import ./protocol { EditDraft, Request, Select }
import ./proposals { Submission }

with scenarios

fn token(member: Str) -> Text { "{member}-0123456789abcdef" }

fn with_server(scenario: fn()) {
  members = ["ann", "bob", "cat"].map(name => "{name}:{token(name)}").join(",")
  scenarios.run(
    main,
    settings: ["--listen", "127.0.0.1:8090", "--chair", "cat", "TOKENS={members}"],
    scenario,
  )
}

// Sends a request, and returns the lines that have arrived on that connection since it was last
// used.
fn send(member: Str, request: Str) -> List<Text> { exchange(member, "{request}\n") }

fn receive(member: Str) -> List<Text> { exchange(member, "") }

fn exchange(member: Str, text: Str) -> List<Text> {
  write_bytes(member, text, 1s).bytes().utf8_lossy().lines().map(line => "{line}")
}

fn hello(member: Str) -> Text {
  json.object().put("type", "hello").put("token", token(member)).finish()
}

fn join(member: Str) -> List<Text> { send(member, hello(member)) }

fn field(line: Str, name: Str) -> Text { json.parse(line).at(name).text() }

fn kinds(lines: [Text]) -> List<Text> { lines.map(line => field(line, "type")) }

fn latest(lines: [Text], kind: Str) -> Text {
  lines.last_where(line => field(line, "type") == kind) else panic("no such line")
}

fn fingerprint(lines: [Text], kind: Str) -> Text { field(latest(lines, kind), "fingerprint") }

fn text_in(lines: [Text], kind: Str) -> Text {
  message = json.parse(latest(lines, kind))
  message.at("clauses")
    .items()
    .map(it => "{it.at("number").text()} {it.at("text").text()}")
    .join(" | ")
}

fn edit_draft(seen: Str, changes: [Change]) -> Text {
  json.encode_deep(Request.edit_draft(EditDraft { seen, changes }))
}

fn propose(seen: Str, change: Change) -> Text {
  json.encode_deep(Request.propose(Submission { title: "T", seen, changes: [change] }))
}

fn select(proposals: [Int]) -> Text { json.encode_deep(Request.select(Select { proposals })) }

// Signs everyone in and loads the sample draft. Returns its fingerprint.
fn open_meeting() -> Text {
  empty = fingerprint(join("cat"), "draft")
  loaded = send("cat", edit_draft(empty, [sample()]))
  for member in ["ann", "bob"] { _ = join(member) }

  fingerprint(loaded, "draft")
}

test "a member who signs in is sent the draft" {
  with_server(() => {
    lines = join("ann")
    expect lines[0] == `{"type":"welcome","member":"ann","chair":"cat"}`
    expect kinds(lines) == ["welcome", "draft", "proposals"]
  })
}

test "a stranger is shown nothing, and gets no second try on that connection" {
  with_server(() => {
    first_line = each(hello("eve"), "HELO", "x".repeat(2000))
    reply = write_bytes("eve", "{first_line}\n{hello("ann")}\n", 1s)
    expect reply.bytes().utf8_lossy().lines().map(line => field(line, "type")) == ["error"]
    expect reply.is_closed()
  })
}

test "a shutdown doesn't wait for an idle screen" {
  with_server(() => {
    _ = join("ann")
    since = checkpoint()
    send_sigterm()
    expect since.exit_codes() == [0]
    expect checkpoint().at - since.at < 1000
  })
}

test "the chair's edit reaches every screen, and survives a power failure" {
  with_server(() => {
    seen = open_meeting()
    expect field(send("ann", edit_draft(seen, [remove("1")]))[0], "code") == "not_allowed"
    expect kinds(send("cat", edit_draft(seen, [remove("1")])))[0] == "ok"

    expected = "1 Retries | 1.1 A peer may retry twice. | 2 See [[1.1]]."
    for member in ["ann", "bob"] { expect text_in(receive(member), "draft") == expected }

    // Clause 1 is now another clause, so the same request mustn't remove it.
    expect field(send("cat", edit_draft(seen, [remove("1")]))[0], "code") == "outdated"

    power_loss()
    start([])
    expect text_in(send("later", hello("ann")), "draft") == expected
  })
}

test "a change that can't be saved reaches no screen" {
  with_server(() => {
    seen = open_meeting()
    set_disk_fault(:full)
    expect field(send("cat", edit_draft(seen, [insert("0", [clause("X")])]))[0], "code")
      == "try_later"
    expect receive("ann") == []
  })
}

test "a member's malformed request is refused, and the connection carries on" {
  with_server(() => {
    _ = join("cat")
    for line in [
      "",
      hello("cat"),
      `{"type":"edit_draft","seen":"","changes":[]}`,
      `{"type":"edit_draft","seen":"","changes":[{"type":"reword","clause":"1","stirke":"a","text":""}]}`,
      `{"type":"edit_draft","seen":"","changes":[{"type":"reword","clause":"1","strike":"","text":""}]}`,
      `{"type":"edit_draft","seen":"","changes":[{"type":"reword","clause":"1","text":"\u0000"}]}`,
    ] {
      expect send("cat", line).map(reply => field(reply, "code")) == ["bad_request"]
    }
  })
}

test "screens are shown which proposals collide, and where they now are" {
  with_server(() => {
    seen = open_meeting()
    expect send("ann", propose(seen, reword("2.1", "may", "shall")))[0]
      == `{"type":"proposed","proposal":1}`
    _ = send("bob", propose(seen, remove("2")))
    expect latest(receive("cat"), "proposals").contains(`"clauses":["2.1"],"collides_with":[2]`)

    _ = send("cat", edit_draft(seen, [insert("0", [clause("Foreword")])]))
    list = latest(receive("bob"), "proposals")
    expect list.contains(`"clauses":["3.1"],"collides_with":[2]`)
    expect list.contains(`"clauses":["3"],"collides_with":[1]`)
  })
}

test "a selected preview is mirrored as the draft changes" {
  with_server(() => {
    var seen = open_meeting()
    _ = send("ann", propose(seen, reword("2.1", "may", "shall")))
    expect kinds(send("ann", select([1]))) == ["ok", "preview"]
    expect kinds(send("ann", propose(seen, remove("2")))) == ["proposed", "proposals"]
    expect send("ann", select([1, 2])).map(line => field(line, "code")) == ["collision"]

    seen = fingerprint(send("cat", edit_draft(seen, [remove("1")])), "draft")
    expect text_in(receive("ann"), "preview")
      == "1 Retries | 1.1 A peer shall retry twice. | 2 See [[1.1]]."

    _ = send("cat", edit_draft(seen, [remove("1.1")]))
    expect kinds(receive("ann")) == ["draft", "proposals", "no_preview"]
    expect kinds(send("ann", select([]))) == ["ok"]
  })
}
