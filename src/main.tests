// Runs the real main on a simulated network, disk and clock. The tests here are about a connection,
// and those in scenes/ are about the meeting. Each connection is named after the member who uses
// it, and Cat chairs.
import server/scenarios { checkpoint, send_sigterm, write_bytes }
import ./changes { Change }
import ./helpers { clause, insert }
import ./requests { edit_draft, propose, select }
import ./wire { codes, fingerprint, hello, join, kinds, lines_in, send, token }
import ./scenes/steps { open_meeting }

with scenarios

pub fn with_server(scenario: fn()) {
  members = ["ann", "bob", "cat"].map(name => "{name}:{token(name)}").join(",")
  scenarios.run(
    main,
    settings: ["--listen", "127.0.0.1:8090", "--chair", "cat", "TOKENS={members}"],
    scenario,
  )
}

test "a member who signs in is sent the draft" {
  with_server(() => {
    lines = join("ann")
    expect lines[0] == `{"type":"welcome","member":"ann","chair":"cat"}`
    expect kinds(lines) == ["welcome", "draft", "proposals"]
  })
}

test "a stranger is shown nothing, and gets no second try on that connection" {
  with_server(() => {
    first_line = each(hello("eve"), "HELO", "x".repeat(2000))
    reply = write_bytes("eve", "{first_line}\n{hello("ann")}\n", 1s)
    expect kinds(lines_in(reply.bytes())) == ["error"]
    expect reply.is_closed()
  })
}

test "a shutdown doesn't wait for an idle screen" {
  with_server(() => {
    _ = join("ann")
    since = checkpoint()
    send_sigterm()
    expect since.exit_codes() == [0]
    expect checkpoint().at - since.at < 1000
  })
}

test "a member's malformed request is refused, and the connection carries on" {
  with_server(() => {
    _ = join("cat")
    for line in [
      "",
      hello("cat"),
      `{"type":"edit_draft","seen":"","changes":[]}`,
      `{"type":"edit_draft","seen":"","changes":[{"type":"reword","clause":"1","stirke":"a","text":""}]}`,
      `{"type":"edit_draft","seen":"","changes":[{"type":"reword","clause":"1","strike":"","text":""}]}`,
      `{"type":"edit_draft","seen":"","changes":[{"type":"reword","clause":"1","text":"\u0000"}]}`,
      select(List.filled(1001, 1)),
    ] {
      expect codes(send("cat", line)) == ["bad_request"]
    }
  })
}

test "a title has to be 1 to 300 bytes of text" {
  with_server(() => {
    front = `{"type":"propose","seen":"` + open_meeting() + `","title":"`
    back = `","changes":[{"type":"remove","clause":"1"}]}`
    for title in ["", `\u202e`, "T".repeat(301)] {
      expect codes(send("ann", front + title + back)) == ["bad_request"]
    }

    expect kinds(send("ann", front + "T".repeat(300) + back))[0] == "proposed"
  })
}

// It's far more than the network holds, so whoever sends it has to wait for the other side to read.
fn long_clause(size: Int) -> Change { insert("0", [clause("x".repeat(size))]) }

test "a long request is answered while a long update is waiting to be read" {
  with_server(() => {
    edited = send("cat", edit_draft(open_meeting(), [long_clause(300_000)]))
    request = propose(fingerprint(edited, "draft"), [long_clause(300_000)])
    expect kinds(send("ann", request)) == ["draft", "proposals", "proposed", "proposals"]
  })
}
