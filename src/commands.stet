// The commands that write. Each edits a draft of the State, which is discarded if it's rejected.
import ./names { Party }
import ./negotiation
import ./protocol { Command }
import ./rejection { Rejection }
import ./state { State }

// Returns the reply.
pub fn run(edit state: State, party: Party, command: Command, now: Moment) -> Text {
  if command.is_for_agents() and party is not :agency { fail Rejection.forbidden }

  match command {
    :add_title(name) => state.catalog.add_title(name)
    :add_language(name) => state.catalog.add_language(name)
    :add_territory(name, parent) => state.catalog.add_territory(name, parent)
    :set_holders(title, holders) => state.refusals.set(title, holders)
    :offer(subject, bid) =>
      return "OK {negotiation.make_offer(edit state, party, subject, bid, now)}"
    :counter(id, bid) => return "OK {negotiation.counter(edit state, party, id, bid, now)}"
    :amend(id, bid) => return "OK {negotiation.amend(edit state, party, id, bid, now)}"
    :accept(id) => negotiation.accept(edit state, party, id, now)
    :decline(id) => _ = negotiation.answer_offer(edit state, party, id, :decline, now)
    :withdraw(id) => _ = negotiation.answer_offer(edit state, party, id, :withdraw, now)
    :respond(id, response) => negotiation.respond(edit state, party, id, response, now)
  }

  "OK"
}
