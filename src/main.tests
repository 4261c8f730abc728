// These tests run the real main on a simulated network, disk and clock. Each connection is named
// after the member who uses it, and Cat chairs.
import json
import server/scenarios { checkpoint, send_sigterm, write_bytes }

with scenarios

fn token(member: Str) -> Text { "{member}-0123456789abcdef" }

fn with_server(scenario: fn()) {
  members = ["ann", "bob", "cat"].map(name => "{name}:{token(name)}").join(",")
  scenarios.run(
    main,
    settings: ["--listen", "127.0.0.1:8090", "--chair", "cat", "TOKENS={members}"],
    scenario,
  )
}

// Sends a request, and returns the lines that have arrived on that connection since it was last
// used.
fn send(member: Str, request: Str) -> List<Text> { exchange(member, "{request}\n") }

fn exchange(member: Str, text: Str) -> List<Text> {
  write_bytes(member, text, 1s).bytes().utf8_lossy().lines().map(line => "{line}")
}

fn hello(member: Str) -> Text {
  json.object().put("type", "hello").put("token", token(member)).finish()
}

fn join(member: Str) -> List<Text> { send(member, hello(member)) }

fn field(line: Str, name: Str) -> Text { json.parse(line).at(name).text() }

fn kinds(lines: [Text]) -> List<Text> { lines.map(line => field(line, "type")) }

test "a member who signs in is sent the draft" {
  with_server(() => {
    lines = join("ann")
    expect lines[0] == `{"type":"welcome","member":"ann","chair":"cat"}`
    expect kinds(lines) == ["welcome", "draft"]
  })
}

test "a stranger is shown nothing, and gets no second try on that connection" {
  with_server(() => {
    first_line = each(hello("eve"), "HELO", "x".repeat(2000))
    reply = write_bytes("eve", "{first_line}\n{hello("ann")}\n", 1s)
    expect reply.bytes().utf8_lossy().lines().map(line => field(line, "type")) == ["error"]
    expect reply.is_closed()
  })
}

test "a shutdown doesn't wait for an idle screen" {
  with_server(() => {
    _ = join("ann")
    since = checkpoint()
    send_sigterm()
    expect since.exit_codes() == [0]
    expect checkpoint().at - since.at < 1000
  })
}
