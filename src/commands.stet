// The commands that write. Each edits a draft of the State, which is discarded if it's rejected.
import ./names { Party }
import ./protocol { Command }
import ./rejection { Rejection }
import ./state { State }

// Returns the reply.
pub fn run(edit state: State, party: Party, command: Command) -> Text {
  if is_for_agents(command) and party is not :agency { fail Rejection.forbidden }

  match command {
    :add_title(name) => state.catalog.add_title(name)
    :add_language(name) => state.catalog.add_language(name)
    :add_territory(name, parent) => state.catalog.add_territory(name, parent)
  }

  "OK"
}

fn is_for_agents(command: Command) -> Bool {
  match command {
    :add_title(_) | :add_language(_) | :add_territory(_, _) => true
  }
}
