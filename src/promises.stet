// The terms in which negotiation.stet and commands.stet say what each command does. None of this
// runs, and it calls none of the code.
//
// The timers may be behind, so what a command may do goes by each deal as it stands at that moment,
// and not as it was last saved.
part of negotiation

// ## Offers

pub spec fn offer_in(state: State, id: Id) -> Offer? { state.offers.rows.row(id) }

pub spec fn may_offer(state: State, by: Party, subject: Subject) -> Bool {
  (by is :agency or by == :publisher(subject.publisher))
    and not state.offers.has_used_quota(by, subject.title)
}

pub spec fn may_amend(state: State, by: Party, id: Id, now: Moment) -> Bool {
  deal_in(state, id) is some(deal)
    and deal.as_of(now).may_be_amended_by(by)
    and not state.offers.has_used_quota(by, deal.title)
}

pub spec fn may_answer(state: State, by: Party, id: Id, answer: Answer, now: Moment) -> Bool {
  offer_in(state, id) is some(offer)
    and offer.is_live(now)
    and if answer is :withdraw { offer.is_from(by) } else { offer.is_to(by) }
}

// The party was entitled to that answer, which closed the offer.
pub spec fn has_answered(
  state: State,
  was: State,
  by: Party,
  id: Id,
  answer: Answer,
  now: Moment,
) -> Bool {
  may_answer(was, by, id, answer, now)
    and offer_in(was, id) is some(offer)
    and offer_in(state, id) == Offer { ..offer, status: answer.leaves() }
}

// That id is new, and is the party's open offer of just that bid.
pub spec fn has_offered(
  state: State,
  was: State,
  by: Party,
  id: Id,
  subject: Subject,
  bid: Bid,
  now: Moment,
) -> Bool {
  offer_in(was, id) is none
    and offer_in(state, id) is some(offer)
    and offer.is_from(by)
    and offer.subject == subject
    and offer.terms == bid.terms
    and offer.expires == now + bid.open_for
    and offer.status is :open
}

pub spec fn has_countered(
  state: State,
  was: State,
  by: Party,
  id: Id,
  new_id: Id,
  bid: Bid,
  now: Moment,
) -> Bool {
  has_answered(state, was, by, id, :counter, now)
    and offer_in(was, id) is some(countered)
    and has_offered(state, was, by, new_id, countered.subject, bid, now)
    and every other: Id {
      other == id or other == new_id or offer_in(state, other) == offer_in(was, other)
    }
}

// The deal was still being put to its holders, and carries on as it was.
pub spec fn has_offered_change(
  state: State,
  was: State,
  by: Party,
  id: Id,
  new_id: Id,
  bid: Bid,
  now: Moment,
) -> Bool {
  deal_in(was, id) is some(deal)
    and deal.as_of(now).may_be_amended_by(by)
    and has_offered(
      state,
      was,
      by,
      new_id,
      Subject { title: deal.title, publisher: deal.buyer, amends: id },
      bid,
      now,
    )
    and keeps_other_offers(state, was, new_id)
    and has_only_caught_up(state, was, deal.title, now)
}

pub spec fn keeps_other_offers(state: State, was: State, id: Id) -> Bool {
  every other: Id {
    other == id or offer_in(state, other) == offer_in(was, other)
  }
}

// ## Deadlines

pub spec fn deal_in(state: State, id: Id) -> Deal? { state.register.rows.row(id) }

// That deal, once the deadlines that have passed on a title have been met.
pub spec fn caught_up(state: State, id: Id, title: Name, now: Moment) -> Deal? {
  deal = try deal_in(state, id)
  if deal.title == title { deal.as_of(now) } else { deal }
}

pub spec fn has_only_caught_up(state: State, was: State, title: Name, now: Moment) -> Bool {
  every id: Id { deal_in(state, id) == caught_up(was, id, title, now) }
}

// ## Matching, passing and releasing

pub spec fn may_respond(by: Party, response: Response, saved: Deal, now: Moment) -> Bool {
  saved.is_known_to(by) and match response {
    :match_terms | :pass => saved.as_of(now).is_turn_of(by, now)
    :release => by is :publisher(name) and saved.as_of(now).is_option_of(name)
  }
}

spec fn after_response(deal: Deal, response: Response, now: Moment) -> Deal {
  match response {
    :match_terms => deal.matched(now)
    :pass => deal.passed_on(now)
    :release => deal.released()
  }
}

// The party was entitled to that response, it's saved, and other deals only met their deadlines.
pub spec fn has_responded(
  state: State,
  was: State,
  by: Party,
  id: Id,
  response: Response,
  now: Moment,
) -> Bool {
  deal_in(was, id) is some(saved)
    and may_respond(by, response, saved, now)
    and deal_in(state, id) == after_response(saved.as_of(now), response, now)
    and every other: Id {
      other == id or deal_in(state, other) == caught_up(was, other, saved.title, now)
    }
}
