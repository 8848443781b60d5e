// rights-server --listen HOST:PORT
//
// A server where publishers negotiate book rights with an agency. It reads tokens from AGENTS and
// PUBLISHERS, and keeps its data in the folder DATA. README.md has the protocol.
import cli
import net
import system
import tasks
import server/listener
import server/saved_state
import ./accounts { Accounts }
import ./commands
import ./deadlines
import ./negotiation
import ./notices { Notices }
import ./offers { Offers }
import ./privacy
import ./queries
import ./refusals { Refusals }
import ./register { Register }
import ./state { State, database }
import ./talk

// The claims on these functions say who may change an offer, a deal or the holders, and who is
// told. Nothing goes around them.
claim never uses Offers.add except [commands.run]
claim never uses Offers.answer except [commands.run]
claim never uses Offers.expire except [negotiation.expire_offer]
claim never uses Register.add except [commands.run]
claim never uses Register.match_terms except [commands.run]
claim never uses Register.pass except [commands.run]
claim never uses Register.release except [commands.run]
claim never uses Register.extend except [commands.run]
claim never uses Register.mark_replaced except [commands.run]
claim never uses Register.meet_deadline except [negotiation.meet_deadline]
claim never uses Refusals.set except [commands.run]
claim never uses Notices.tell except [negotiation.announce, negotiation.announce_offer]
claim never uses commands.run except [talk.save]
claim never uses talk.save except [talk.carry_out]
claim never uses queries.run except [talk.carry_out]

// Every change goes through State.rules, so no other function makes one.
claim never uses State.rules except [talk.save, deadlines.enforce]

data Options is cli.Cli {
  listen: net.Address,  // where clients connect
}

fn run_listener(address: net.Address, known: Accounts) {
  has_listened = listener.serve(
    address.host,
    address.port,
    talk.options,
    port => Console.line("listening on {address.line_with_port(port)}"),
    connection => talk.handle_connection(edit connection, known),
    talk.send_goodbye,
    background: deadlines.enforce,
  )
  if not has_listened { tasks.quit(1) }
}

// The exit code is 2 for a bad setting, 3 if the data is in use, 4 if it's damaged, and 1 for any
// other failure.
fn main() {
  system.private_file_modes()  // so that this machine's other users can't read the deals
  options = cli.read<Options>("rights-server")
  known = accounts.from_env()
  with saved_state.Store = database.open() {
    database.upkeep().run(() => run_listener(options.listen, known))
  }
}
