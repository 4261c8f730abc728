// Talks to a server on a simulated network. Each connection has a name, which is usually that of
// the member who uses it.
import json
import server/scenarios { write_bytes }

pub fn token(member: Str) -> Text { "{member}-0123456789abcdef" }

// Sends a request, and returns the lines that have arrived on that connection since it was last
// used.
pub fn send(member: Str, request: Str) -> List<Text> { exchange(member, "{request}\n") }

pub fn receive(member: Str) -> List<Text> { exchange(member, "") }

fn exchange(member: Str, text: Str) -> List<Text> {
  lines_in(write_bytes(member, text, 1s).bytes())
}

pub fn hello(member: Str) -> Text {
  json.object().put("type", "hello").put("token", token(member)).finish()
}

pub fn join(member: Str) -> List<Text> { send(member, hello(member)) }

// ## Reading what has arrived

pub fn lines_in(bytes: [u8]) -> List<Text> { bytes.utf8_lossy().lines().map(line => "{line}") }

pub fn field(line: Str, name: Str) -> Text { json.parse(line).at(name).text() }

pub fn kinds(lines: [Text]) -> List<Text> { lines.map(line => field(line, "type")) }

pub fn codes(lines: [Text]) -> List<Text> { lines.map(line => field(line, "code")) }

pub fn latest(lines: [Text], kind: Str) -> Text {
  lines.last_where(line => field(line, "type") == kind) else panic("no such line")
}

pub fn fingerprint(lines: [Text], kind: Str) -> Text { field(latest(lines, kind), "fingerprint") }

pub fn text_in(lines: [Text], kind: Str) -> Text {
  message = json.parse(latest(lines, kind))
  message.at("clauses")
    .items()
    .map(it => "{it.at("number").text()} {it.at("text").text()}")
    .join(" | ")
}

// Returns the latest preview's `within`, and its clauses.
pub fn part_in(lines: [Text]) -> Text {
  "{field(latest(lines, "preview"), "within")}: {text_in(lines, "preview")}"
}
