// Handles one connection: signs the member in, answers requests, and keeps the screen up to date.
import net
import server/auth_throttle
import server/config
import server/listener
import ./protocol { Reply, Welcome }
import ./refusal { Refusal }
import ./screen { Screen }
import ./state { database }

const max_hello_size = 1 << 10
const max_request_size = 1 << 20

pub const options: listener.Options = listener.Options {
  request_read_timeout: 60s,
  shutdown_timeout: 4s,
}

// Who may sign in, and which of them chairs.
pub data Group { tokens: config.Tokens, chair: Text }

pub fn handle_connection(edit connection: listener.Connection, group: Group) {
  connection.mark_idle()  // A shutdown doesn't wait for a connection that is between requests.
  hello = connection.read_line(max_hello_size)
  name = sign_in(connection.socket, hello, group) catch refusal {
    return connection.send(Reply.error(refusal).line())
  }

  connection.send(Reply.welcome(Welcome { member: name, chair: group.chair }).line())
  connection.idle_timeout = forever  // A screen may only listen. TCP keepalive drops a dead one.
  serve_member(edit connection)
}

fn sign_in(socket: net.Conn, line: [u8], group: Group) -> Text {
  :hello(hello) = protocol.parse(line)
  match auth_throttle.verify_token_text(socket, hello.token, group.tokens) {
    :valid(name) => name
    :invalid => fail Refusal(:bad_token, "that isn't a member's token")
    :try_later => fail Refusal(:try_later, "too many wrong tokens")
  }
}

fn serve_member(edit connection: listener.Connection) {
  var screen = Screen()
  loop {
    connection.send(screen.catch_up(database.state()))
    connection.mark_idle()
    _ = connection.read_line(max_request_size)
    connection.send(Reply.error(Refusal(:bad_request, "you're signed in already")).line())
  }
}

pub fn send_goodbye(socket: net.Conn, reason: listener.EndReason) {
  refusal = match reason {
    :full => Refusal(:try_later, "the server is full")
    :too_long => Refusal(:bad_request, "the line is too long")
    :draining | :idle | :stopped(_) | :closed | :aborted => return
  }

  _ = Net.write(socket, Reply.error(refusal).line())
}
