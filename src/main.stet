// live-draft --listen HOST:PORT --chair NAME [--data DIR]
//
// Keeps a working group's draft and the proposals to change it. TOKENS lists the members, as in
// `ann:TOKEN,bob:TOKEN`. README.md describes the protocol.
import cli
import net
import system
import tasks
import server/config
import server/listener
import server/saved_state
import ./proposals { Proposals }
import ./state { State, database }
import ./talk

// Only the commands that check who is asking can change the draft, or what becomes of a proposal.
claim never uses State.set_draft except [State.accept, State.edit_draft]
claim never uses Proposals.mark_accepted except [State.accept]
claim never uses Proposals.follow_edit except [State.edit_draft]
claim never uses Proposals.revise except [State.revise]
claim never uses Proposals.drop except [State.withdraw, State.reject]

// The server never waits to write without reading, or it and a client could wait for each other.
claim never uses listener.Connection.send except [listener.Connection.send_while_reading]

data Options is cli.Cli {
  listen: net.Address,  // where clients connect
  chair: Text,          // the member who may change the draft
  data: cli.File?,      // the folder that holds the draft (data by default)
}

fn run_listener(address: net.Address, group: talk.Group) {
  has_listened = listener.serve(
    address.host,
    address.port,
    talk.options,
    port => Console.line("listening on {address.line_with_port(port)}"),
    connection => talk.handle_connection(edit connection, group),
    talk.send_goodbye,
  )
  if not has_listened { tasks.quit(1) }
}

fn main() {
  system.private_file_modes()  // so that this machine's other users can't read what it saves
  options = cli.read<Options>("live-draft")
  group = talk.Group { tokens: config.tokens_from_env("TOKENS"), chair: options.chair }
  if not group.tokens.has(group.chair) {
    fail cli.invalid("live-draft", "--chair has to be one of the names in TOKENS")
  }

  data: Path = options.data?.path() else "data"
  with saved_state.Store = database.open_in(data) {
    database.upkeep().run(() => run_listener(options.listen, group))
  }
}
