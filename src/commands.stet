// The commands that write. Each edits a draft of the State, which is discarded if it's rejected.
import ./names { Party }
import ./protocol { Command }
import ./rejection { Rejection }
import ./state { State }

// Returns the reply.
pub fn run(edit state: State, party: Party, command: Command) -> Text {
  if is_for_agents(command) and party is not :agency { fail Rejection.forbidden }

  match command {
    :add_title(name) => state.catalog.add_title(name)
  }

  "OK"
}

fn is_for_agents(command: Command) -> Bool {
  match command {
    :add_title(_) => true
  }
}
