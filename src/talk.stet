// Handles one connection: signs the member in, answers requests, and keeps the screen up to date.
import cores
import error
import net
import server/auth_throttle
import server/config
import server/listener
import server/rules
import server/slots
import ./details { details_of }
import ./protocol { ProposalNumber, Reply, Welcome }
import ./refusal { Refusal }
import ./screen { Screen }
import ./state { Member, State, database }

const max_hello_size = 1 << 10
const max_request_size = 1 << 20
const max_updates_at_once = 4

pub const options: listener.Options = listener.Options {
  request_read_timeout: 60s,
  shutdown_timeout: 4s,
  memory_per_connection: 4 << 20,  // A slow screen holds a whole draft and a preview.
}

// Who may sign in, and which of them chairs.
pub data Group { tokens: config.Tokens, chair: Text }

pub fn handle_connection(edit connection: listener.Connection, group: Group) {
  connection.mark_idle()  // A shutdown doesn't wait for a connection that is between requests.
  hello = connection.read_line(max_hello_size)
  name = sign_in(connection.socket, hello, group) catch refusal {
    return send(edit connection, Reply.error(refusal).line())
  }

  send(edit connection, Reply.welcome(Welcome { member: name, chair: group.chair }).line())
  connection.idle_timeout = forever  // A screen may only listen. TCP keepalive drops a dead one.
  serve_member(edit connection, Member { name, is_chair: name == group.chair })
}

fn sign_in(socket: net.Conn, line: [u8], group: Group) -> Text {
  :hello(hello) = protocol.parse(line) else fail Refusal(:bad_request, "say hello first")
  match auth_throttle.verify_token_text(socket, hello.token, group.tokens) {
    :valid(name) => name
    :invalid => fail Refusal(:bad_token, "that isn't a member's token")
    :try_later => fail Refusal(:try_later, "too many wrong tokens")
  }
}

fn serve_member(edit connection: listener.Connection, member: Member) {
  var screen = Screen()
  loop {
    send_updates(edit connection, edit screen)
    news = database.watch(state => screen.is_behind(state)) catch _ {
      fail listener.EndReason.aborted
    }

    connection.mark_idle()
    line = connection.read_line_or(max_request_size, news.key, () => news.is_due()) else continue
    reply = respond(member, edit screen, line) catch e {
      match e {
        Refusal(refusal) => Reply.error(refusal)
        error.Error(failure) => report_unsaved(failure)
      }
    }

    send(edit connection, reply.line())
  }
}

fn send_updates(edit connection: listener.Connection, edit screen: Screen) {
  if not screen.is_behind(database.state()) { return }

  // Every screen wakes at once, and a long preview takes time and memory. So they take turns, and
  // work on other threads while this one goes on answering requests.
  (caught_up, lines) = slots.run_when_free("screens", () => max_updates_at_once, forever, () => {
    state = database.state()
    cores.compute(() => screen.catch_up(state)) else fail listener.EndReason.aborted
  }) else fail listener.EndReason.aborted

  screen = caught_up
  send(edit connection, lines)
}

// A client may be sending a request when an update comes, and only read once all of it has gone.
fn send(edit connection: listener.Connection, lines: Str) {
  connection.send_while_reading(lines, max_request_size + "\r\n".size)
}

fn respond(member: Member, edit screen: Screen, line: [u8]) -> Reply {
  match protocol.parse(line) {
    :hello(_) => fail Refusal(:bad_request, "you're signed in already")
    :show(it) => return :proposal(details_of(database.state(), it.proposal))
    :select(it) => screen.select(database.state(), it)
    :revise(it) => save(state => state.revise(member, it.proposal, it.submission.value))
    :withdraw(it) => save(state => state.withdraw(member, it.proposal))
    :reject(it) => save(state => state.reject(member, it.proposal))
    :accept(it) => save(state => state.accept(member, it.proposal, it.seen))
    :edit_draft(it) => save(state => state.edit_draft(member, it.seen, it.changes))
    :propose(it) =>
      return :proposed(ProposalNumber { proposal: save(state => state.propose(member, it)) })
  }

  :ok
}

// Runs a command, and returns once its changes are on disk.
fn save<T: Copy + Owned>(command: pure fn(edit State) -> T fails Refusal uses nothing) -> T {
  database.change(rules.no_caller(), (state, _) => command(edit state))
}

fn report_unsaved(failure: error.Error) -> Reply {
  Log.line("can't save a change: {failure}")
  if failure.had_no_effect() {
    :error(Refusal(:try_later, "it couldn't be saved"))
  } else {
    :unconfirmed
  }
}

pub fn send_goodbye(socket: net.Conn, reason: listener.EndReason) {
  refusal = match reason {
    :full => Refusal(:try_later, "the server is full")
    :too_long => Refusal(:bad_request, "the line is too long")
    :draining | :idle | :stopped(_) | :closed | :aborted => return
  }

  _ = Net.write(socket, Reply.error(refusal).line())
}
