// Talks to a server on a simulated network. Each connection has a name, which is usually that of
// the member who uses it.
import json
import server/scenarios { write_bytes }

pub fn token(member: Str) -> Text { "{member}-0123456789abcdef" }

// Sends a request, and returns the lines that have arrived on that connection since it was last
// used.
pub fn send(member: Str, request: Str) -> List<Text> { exchange(member, "{request}\n") }

pub fn receive(member: Str) -> List<Text> { exchange(member, "") }

fn exchange(member: Str, text: Str) -> List<Text> {
  write_bytes(member, text, 1s).bytes().utf8_lossy().lines().map(line => "{line}")
}

pub fn hello(member: Str) -> Text {
  json.object().put("type", "hello").put("token", token(member)).finish()
}

pub fn join(member: Str) -> List<Text> { send(member, hello(member)) }

pub fn field(line: Str, name: Str) -> Text { json.parse(line).at(name).text() }
