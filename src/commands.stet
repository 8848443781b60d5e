// The commands that write. Each edits a draft of the State, which is discarded if it's rejected.
import ./names { Id, Name, Party }
import ./negotiation { deal_in, keeps_holders_told, offer_in }
import ./offers { Subject }
import ./protocol { Command }
import ./rejection { Rejection }
import ./state { State }

// Returns the reply.
pub fn run(edit state: State, party: Party, command: Command, now: Moment) -> Text {
  // **The right step.** Each command does just what it says, for the party who sent it.
  claim if succeeds {
    has_carried_out(state, old state, party, command, result, now)
  }

  claim if succeeds and command is not :offer(_, _, _) | :counter(_, _) | :amend(_, _) {
    result == "OK"
  }

  // **A valid command goes through.**
  claim if is_valid(old state, party, command, now) { succeeds }
  claim if command is :counter(id, _)
      and negotiation.may_answer(old state, party, id, :counter, now)
      and offer_in(old state, id) is some(offer) {
    succeeds or state.offers.has_used_quota(party, offer.subject.title)
  }

  // State.rules and privacy.stet build on these two.
  claim every id: Id {
    if succeeds and (old state).has_true_amendments() and deal_in(old state, id) is some(earlier) {
      deal_in(state, id) is some(deal) and deal.follows(earlier, now)
    }
  }

  claim if fails reason { explains(old state, reason, party, command, now) }

  // **Nobody is skipped.** Until its time is up, only the holder being asked can end its turn,
  // unless the deal is replaced by one that asks everyone again.
  claim every id: Id {
    if succeeds
        and deal_in(old state, id) is some(asked)
        and asked.stage is :asking(until)
        and now < until
        and not asked.is_turn_of(party, now) {
      deal_in(state, id) == asked
        or (deal_in(state, id) == asked.replaced()
          and command is :accept(accepted)
          and offer_in(old state, accepted)?.subject.amends == id)
    }
  }

  // **Holders.** Only an agent's REFUSAL changes who they are.
  claim keeps_other_holders(state, old state, party, command)

  // **Holders are asked.** No turn begins without a notice, saved in the same change.
  claim if succeeds { keeps_holders_told(state, old state) }

  // **An option lasts.** Until its time is up, only its publisher can end it. Agents can extend it.
  claim every id: Id, name: Name {
    if succeeds
        and deal_in(old state, id) is some(option)
        and option.is_option_of(name)
        and not option.is_overdue(now)
        and party != :publisher(name) {
      deal_in(state, id) == option
        or (party is :agency
          and command is :extend(extended, period)
          and extended == id
          and deal_in(state, id) == option.extended(period))
    }
  }

  // **An option's deadline.** Only an agent moves it, only before it's up, and only to a later one.
  claim every id: Id {
    if succeeds
        and deal_in(old state, id)?.stage is some(:reserved(until))
        and deal_in(state, id)?.stage is some(:reserved(moved))
        and moved != until {
      party is :agency and now < until < moved
    }
  }

  if command.is_for_agents() and party is not :agency { fail Rejection.forbidden }

  match command {
    :add_title(name) => state.catalog.add_title(name)
    :add_language(name) => state.catalog.add_language(name)
    :add_territory(name, parent) => state.catalog.add_territory(name, parent)
    :set_holders(title, holders) => state.refusals.set(title, holders)
    :offer(title, publisher, bid) => {
      subject = Subject { title, publisher }
      return "OK {negotiation.make_offer(edit state, party, subject, bid, now)}"
    }
    :counter(id, bid) => return "OK {negotiation.counter(edit state, party, id, bid, now)}"
    :amend(id, bid) => return "OK {negotiation.amend(edit state, party, id, bid, now)}"
    :accept(id) => negotiation.accept(edit state, party, id, now)
    :decline(id) => _ = negotiation.answer_offer(edit state, party, id, :decline, now)
    :withdraw(id) => _ = negotiation.answer_offer(edit state, party, id, :withdraw, now)
    :respond(id, response) => negotiation.respond(edit state, party, id, response, now)
    :extend(id, period) => negotiation.extend(edit state, id, period, now)
  }

  "OK"
}

// ## What the claims mean

spec fn has_carried_out(
  state: State,
  was: State,
  party: Party,
  command: Command,
  reply: Str,
  now: Moment,
) -> Bool {
  keeps_deals = identical(state.register, was.register)
  keeps_offers = identical(state.offers, was.offers)
  (command is :set_holders(_, _) or identical(state.refusals, was.refusals)) and match command {
    :add_title(_) | :add_language(_) | :add_territory(_, _) =>
      party is :agency and keeps_deals and keeps_offers
    :set_holders(title, holders) =>
      party is :agency and state.refusals.ranking(title) == holders and keeps_deals and keeps_offers
    :offer(title, publisher, bid) => keeps_deals and any made: Id {
      reply == "OK {made}"
        and negotiation.has_offered(state, was, party, made, Subject { title, publisher }, bid, now)
        and negotiation.keeps_other_offers(state, was, made)
    }
    :counter(id, bid) => keeps_deals and any made: Id {
      reply == "OK {made}" and negotiation.has_countered(state, was, party, id, made, bid, now)
    }
    :amend(id, bid) => any made: Id {
      reply == "OK {made}" and negotiation.has_offered_change(state, was, party, id, made, bid, now)
    }
    :accept(id) => negotiation.has_accepted(state, was, party, id, now)
    :decline(id) => keeps_deals
      and negotiation.has_answered(state, was, party, id, :decline, now)
      and negotiation.keeps_other_offers(state, was, id)
    :withdraw(id) => keeps_deals
      and negotiation.has_answered(state, was, party, id, :withdraw, now)
      and negotiation.keeps_other_offers(state, was, id)
    :respond(id, response) =>
      keeps_offers and negotiation.has_responded(state, was, party, id, response, now)
    :extend(id, period) =>
      party is :agency and keeps_offers and negotiation.has_extended(state, was, id, period, now)
  }
}

// Each title has the holders that it had, unless this is an agent's REFUSAL for that title.
pub spec fn keeps_other_holders(state: State, was: State, party: Party, command: Command) -> Bool {
  every title: Name {
    state.refusals.ranking(title) == was.refusals.ranking(title)
      or (party is :agency
        and command is :set_holders(named, holders)
        and named == title
        and state.refusals.ranking(title) == holders)
  }
}

// A command that has to go through. COUNTER has a claim of its own, and definitions and rankings
// are only tested.
spec fn is_valid(state: State, party: Party, command: Command, now: Moment) -> Bool {
  match command {
    :offer(title, publisher, _) => negotiation.may_offer(state, party, Subject { title, publisher })
    :amend(id, _) => negotiation.may_amend(state, party, id, now)
    :accept(id) => negotiation.may_accept(state, party, id, now)
    :decline(id) => negotiation.may_answer(state, party, id, :decline, now)
    :withdraw(id) => negotiation.may_answer(state, party, id, :withdraw, now)
    :respond(id, :match_terms) => negotiation.may_match(state, party, id, now)
    :respond(id, response) =>
      deal_in(state, id) is some(saved) and negotiation.may_respond(party, response, saved, now)
    :extend(id, period) => party is :agency and negotiation.may_extend(state, id, period, now)
    :add_title(_) | :add_language(_) | :add_territory(_, _) | :set_holders(_, _) => false
    :counter(_, _) => false
  }
}

pub spec fn explains(
  state: State,
  reason: Rejection,
  party: Party,
  command: Command,
  now: Moment,
) -> Bool {
  match command {
    :add_title(_) | :add_language(_) | :add_territory(_, _) | :set_holders(_, _) =>
      party is :agency or reason is :forbidden
    :offer(_, publisher, _) => if party == :publisher(publisher) {
      reason is :limit(_)
    } else {
      reason is :forbidden
    }
    :counter(id, _) if negotiation.may_answer(state, party, id, :counter, now) =>
      reason is :limit(_)
    :counter(id, _) | :decline(id) | :withdraw(id) => state.offers.explains(reason, party, id, now)
    :amend(id, _) => negotiation.explains_amendment(state, reason, party, id, now)
    :accept(id) => negotiation.explains_acceptance(state, reason, party, id, now)
    :respond(id, response) => negotiation.explains_response(state, reason, party, id, response, now)
    :extend(id, period) => if party is :agency {
      negotiation.explains_extension(state, reason, id, period, now)
    } else {
      reason is :forbidden
    }
  }
}
