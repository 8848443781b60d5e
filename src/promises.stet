// The terms in which negotiation.stet and commands.stet say what each command does. None of this
// runs, and it calls none of the code.
//
// The timers may be behind, so what a command may do goes by each deal as it stands at that moment,
// and not as it was last saved.
part of negotiation

// ## Deadlines

pub spec fn deal_in(state: State, id: Id) -> Deal? { state.register.rows.row(id) }

// That deal, once the deadlines that have passed on a title have been met.
pub spec fn caught_up(state: State, id: Id, title: Name, now: Moment) -> Deal? {
  deal = try deal_in(state, id)
  if deal.title == title { deal.as_of(now) } else { deal }
}

pub spec fn has_only_caught_up(state: State, was: State, title: Name, now: Moment) -> Bool {
  every id: Id { deal_in(state, id) == caught_up(was, id, title, now) }
}

// ## Matching, passing and releasing

pub spec fn may_respond(by: Party, response: Response, saved: Deal, now: Moment) -> Bool {
  saved.is_known_to(by) and match response {
    :match_terms | :pass => saved.as_of(now).is_turn_of(by, now)
    :release => by is :publisher(name) and saved.as_of(now).is_option_of(name)
  }
}

spec fn after_response(deal: Deal, response: Response, now: Moment) -> Deal {
  match response {
    :match_terms => deal.matched(now)
    :pass => deal.passed_on(now)
    :release => deal.released()
  }
}

// The party was entitled to that response, it's saved, and other deals only met their deadlines.
pub spec fn has_responded(
  state: State,
  was: State,
  by: Party,
  id: Id,
  response: Response,
  now: Moment,
) -> Bool {
  deal_in(was, id) is some(saved)
    and may_respond(by, response, saved, now)
    and deal_in(state, id) == after_response(saved.as_of(now), response, now)
    and every other: Id {
      other == id or deal_in(state, other) == caught_up(was, other, saved.title, now)
    }
}
