// rights-server --listen HOST:PORT
//
// A server where publishers negotiate book rights with an agency. It reads tokens from AGENTS and
// PUBLISHERS, and keeps its data in the folder DATA. README.md has the protocol.
import cli
import net
import system
import tasks
import server/listener
import server/saved_state
import ./accounts { Accounts }
import ./deadlines
import ./negotiation
import ./notices
import ./privacy
import ./state { database }
import ./talk

// Every notice comes from one of these, whose claims say who gets it and what it shows.
claim never uses notices.Notices.tell except [negotiation.announce, negotiation.announce_offer]

data Options is cli.Cli {
  listen: net.Address,  // where clients connect
}

fn run_listener(address: net.Address, known: Accounts) {
  has_listened = listener.serve(
    address.host,
    address.port,
    talk.options,
    port => Console.line("listening on {address.line_with_port(port)}"),
    connection => talk.handle_connection(edit connection, known),
    talk.send_goodbye,
    background: deadlines.enforce,
  )
  if not has_listened { tasks.quit(1) }
}

// The exit code is 2 for a bad setting, 3 if the data is in use, 4 if it's damaged, and 1 for any
// other failure.
fn main() {
  system.private_file_modes()  // so that this machine's other users can't read the deals
  options = cli.read<Options>("rights-server")
  known = accounts.from_env()
  with saved_state.Store = database.open() {
    database.upkeep().run(() => run_listener(options.listen, known))
  }
}
