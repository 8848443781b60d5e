// The commands that write. Each edits a draft of the State, which is discarded if it's rejected.
import ./names { Id, Party }
import ./offers { Answer, Subject }
import ./protocol { Bid, Command }
import ./rejection { Rejection }
import ./state { State }

// Returns the reply.
pub fn run(edit state: State, party: Party, command: Command, now: Moment) -> Text {
  if command.is_for_agents() and party is not :agency { fail Rejection.forbidden }

  match command {
    :add_title(name) => state.catalog.add_title(name)
    :add_language(name) => state.catalog.add_language(name)
    :add_territory(name, parent) => state.catalog.add_territory(name, parent)
    :offer(subject, bid) => return "OK {make_offer(edit state, party, subject, bid, now)}"
    :counter(id, bid) => {
      countered = state.offers.answer(party, id, :counter, now)
      return "OK {make_offer(edit state, party, countered.subject, bid, now)}"
    }
    :decline(id) => _ = state.offers.answer(party, id, :decline, now)
    :withdraw(id) => _ = state.offers.answer(party, id, :withdraw, now)
  }

  "OK"
}

fn make_offer(edit state: State, party: Party, subject: Subject, bid: Bid, now: Moment) -> Id {
  state.offers.add(party, subject, bid.terms, now + bid.open_for)
}
