// The terms in which negotiation.stet and commands.stet say what each command does. None of this
// runs. It calls the code only to name the words in a notice or a rejection.
//
// The timers may be behind, so what a command may do goes by each deal as it stands at that moment,
// and not as it was last saved.
part of negotiation

// ## Offers

pub spec fn offer_in(state: State, id: Id) -> Offer? { state.offers.rows.row(id) }

pub spec fn may_offer(state: State, by: Party, subject: Subject) -> Bool {
  (by is :agency or by == :publisher(subject.publisher))
    and not state.offers.has_used_quota(by, subject.title)
}

pub spec fn may_amend(state: State, by: Party, id: Id, now: Moment) -> Bool {
  deal_in(state, id) is some(deal)
    and deal.as_of(now).may_be_amended_by(by)
    and not state.offers.has_used_quota(by, deal.title)
}

pub spec fn may_answer(state: State, by: Party, id: Id, answer: Answer, now: Moment) -> Bool {
  offer_in(state, id) is some(offer)
    and offer.is_live(now)
    and if answer is :withdraw { offer.is_from(by) } else { offer.is_to(by) }
}

// The party was entitled to that answer, which closed the offer.
pub spec fn has_answered(
  state: State,
  was: State,
  by: Party,
  id: Id,
  answer: Answer,
  now: Moment,
) -> Bool {
  may_answer(was, by, id, answer, now)
    and offer_in(was, id) is some(offer)
    and offer_in(state, id) == Offer { ..offer, status: answer.leaves() }
}

// That id is new, and is the party's open offer of just that bid.
pub spec fn has_offered(
  state: State,
  was: State,
  by: Party,
  id: Id,
  subject: Subject,
  bid: Bid,
  now: Moment,
) -> Bool {
  offer_in(was, id) is none
    and offer_in(state, id) is some(offer)
    and offer.is_from(by)
    and offer.subject == subject
    and offer.terms == bid.terms
    and offer.expires == now + bid.open_for
    and offer.status is :open
}

pub spec fn has_countered(
  state: State,
  was: State,
  by: Party,
  id: Id,
  new_id: Id,
  bid: Bid,
  now: Moment,
) -> Bool {
  has_answered(state, was, by, id, :counter, now)
    and offer_in(was, id) is some(countered)
    and has_offered(state, was, by, new_id, countered.subject, bid, now)
    and every other: Id {
      other == id or other == new_id or offer_in(state, other) == offer_in(was, other)
    }
}

// The deal was still being put to its holders, and carries on as it was.
pub spec fn has_offered_change(
  state: State,
  was: State,
  by: Party,
  id: Id,
  new_id: Id,
  bid: Bid,
  now: Moment,
) -> Bool {
  deal_in(was, id) is some(deal)
    and deal.as_of(now).may_be_amended_by(by)
    and has_offered(
      state,
      was,
      by,
      new_id,
      Subject { title: deal.title, publisher: deal.buyer, amends: id },
      bid,
      now,
    )
    and keeps_other_offers(state, was, new_id)
    and has_only_caught_up(state, was, deal.title, now)
}

pub spec fn keeps_other_offers(state: State, was: State, id: Id) -> Bool {
  every other: Id {
    other == id or offer_in(state, other) == offer_in(was, other)
  }
}

// ## Deadlines

pub spec fn deal_in(state: State, id: Id) -> Deal? { state.register.rows.row(id) }

// That deal, once the deadlines that have passed on a title have been met.
pub spec fn caught_up(state: State, id: Id, title: Name, now: Moment) -> Deal? {
  deal = try deal_in(state, id)
  if deal.title == title { deal.as_of(now) } else { deal }
}

pub spec fn has_only_caught_up(state: State, was: State, title: Name, now: Moment) -> Bool {
  every id: Id { deal_in(state, id) == caught_up(was, id, title, now) }
}

// ## Accepting

// Any deal that still holds some of the same rights is in the way, unless neither is exclusive or
// it's the buyer's own option.
spec fn is_in_way(other: Deal, offer: Offer) -> Bool {
  other.holds_rights()
    and other.title == offer.subject.title
    and other.terms.rights.overlap(offer.terms.rights)
    and not (other.terms.kind is :nonexclusive and offer.terms.kind is :nonexclusive)
    and not other.is_option_of(offer.subject.publisher)
}

spec fn is_unopposed(state: State, offer: Offer, now: Moment) -> Bool {
  every id: Id {
    if deal_in(state, id) is some(other) and offer.subject.amends != id {
      not is_in_way(other.as_of(now), offer)
    }
  }
}

spec fn is_live_option(saved: Deal, publisher: Name, title: Name, now: Moment) -> Bool {
  saved.title == title and saved.as_of(now).is_option_of(publisher)
}

spec fn overlaps_option(
  state: State,
  publisher: Name,
  title: Name,
  wanted: Terms,
  now: Moment,
) -> Bool {
  any id: Id {
    deal_in(state, id) is some(option)
      and is_live_option(option, publisher, title, now)
      and option.terms.rights.overlap(wanted.rights)
  }
}

spec fn is_inside_option(
  state: State,
  publisher: Name,
  title: Name,
  wanted: Terms,
  now: Moment,
) -> Bool {
  any id: Id {
    deal_in(state, id) is some(option)
      and is_live_option(option, publisher, title, now)
      and wanted.rights.lie_inside(option.terms.rights)
  }
}

spec fn has_holder_to_ask(state: State, offer: Offer) -> Bool {
  Subject { title, publisher, .. } = offer.subject
  line_up(state.refusals.ranking(title), publisher, offer.terms.rights).size > 0
}

// The buyer's option would keep a holder from a deal that it covers only part of, or from another
// option.
spec fn shuts_out_holder(state: State, offer: Offer, now: Moment) -> Bool {
  Subject { title, publisher, .. } = offer.subject
  has_holder_to_ask(state, offer)
    and overlaps_option(state, publisher, title, offer.terms, now)
    and (offer.terms.kind is :option(_)
      or not is_inside_option(state, publisher, title, offer.terms, now))
}

// The offer lies across the edge of a scope, and no option of its buyer's keeps the holders from
// it.
spec fn has_to_be_split(state: State, offer: Offer, now: Moment) -> Bool {
  Subject { title, publisher, .. } = offer.subject
  crosses_edge(state.refusals.ranking(title), publisher, offer.terms.rights)
    and not overlaps_option(state, publisher, title, offer.terms, now)
}

spec fn amends_in_time(state: State, by: Party, offer: Offer, now: Moment) -> Bool {
  amended = offer.subject.amends else return true
  caught_up(state, amended, offer.subject.title, now) is some(deal) and deal.may_be_amended_by(by)
}

pub spec fn may_accept(state: State, by: Party, id: Id, now: Moment) -> Bool {
  may_answer(state, by, id, :accept, now)
    and offer_in(state, id) is some(offer)
    and amends_in_time(state, by, offer, now)
    and is_unopposed(state, offer, now)
    and not shuts_out_holder(state, offer, now)
    and not has_to_be_split(state, offer, now)
}

// The offer is closed, and its id is a new deal for just its terms, whose round starts from the
// top. It's under its buyer's option just if there are holders to ask and a live one covers it. A
// deal that it amends is replaced, and the others only met their deadlines.
pub spec fn has_accepted(state: State, was: State, by: Party, id: Id, now: Moment) -> Bool {
  offer = offer_in(was, id) else return false
  Subject { title, publisher, amends } = offer.subject
  has_answered(state, was, by, id, :accept, now)
    and keeps_other_offers(state, was, id)
    and deal_in(was, id) is none
    and deal_in(state, id) is some(deal)
    and deal.title == title
    and deal.buyer == publisher
    and deal.terms == offer.terms
    and deal.begins_round(was.refusals.ranking(title), now)
    and deal.is_under_option
      == (deal.stage is :asking(_) and overlaps_option(was, publisher, title, offer.terms, now))
    and not has_to_be_split(was, offer, now)
    and amends_in_time(was, by, offer, now)
    and every other: Id {
      if amends == other {
        caught_up(was, other, title, now) is some(amended)
          and deal_in(state, other) == amended.replaced()
      } else {
        other == id or deal_in(state, other) == caught_up(was, other, title, now)
      }
    }
}

// For State.rules: no two deals have come to conflict, and no option to be in a holder's way.
spec fn keeps_deals_apart(state: State, was: State) -> Bool {
  if was.register.is_sound() {
    state.register.is_sound() and every id: Id {
      if state.register.is_held_back(id) { was.register.is_held_back(id) }
    }
  }
}

// ## Options

// The party may accept the offer, which lies inside a live option of its buyer's. It's a grant, or
// a renewal that has no holder to ask.
spec fn uses_own_option(state: State, by: Party, id: Id, now: Moment) -> Bool {
  state.register.is_sound()
    and may_answer(state, by, id, :accept, now)
    and offer_in(state, id) is some(offer)
    and amends_in_time(state, by, offer, now)
    and not (offer.terms.kind is :option(_) and has_holder_to_ask(state, offer))
    and is_inside_option(state, offer.subject.publisher, offer.subject.title, offer.terms, now)
}

spec fn overlaps_buyers_option(state: State, deal: Deal, now: Moment) -> Bool {
  overlaps_option(state, deal.buyer, deal.title, deal.terms, now)
}

spec fn is_kept_from_holders(state: State, deal: Deal, now: Moment) -> Bool {
  deal.is_under_option or (deal.stage is :asking(_) and overlaps_buyers_option(state, deal, now))
}

spec fn is_reserved_grant(state: State, deal: Deal, now: Moment) -> Bool {
  deal.terms.kind is not :option(_)
    and is_inside_option(state, deal.buyer, deal.title, deal.terms, now)
}

spec fn overlaps_rival_option(
  state: State,
  taker: Name,
  title: Name,
  wanted: Terms,
  now: Moment,
) -> Bool {
  any rival: Name {
    rival != taker and overlaps_option(state, rival, title, wanted, now)
  }
}

// The buyer has bought some of those rights already, or has agreed to and waits on the holders.
spec fn overlaps_own_purchase(state: State, offer: Offer, now: Moment) -> Bool {
  any id: Id {
    deal_in(state, id) is some(saved)
      and saved.title == offer.subject.title
      and saved.terms.rights.overlap(offer.terms.rights)
      and match saved.as_of(now).stage {
        :asking(_) => saved.buyer == offer.subject.publisher
        :granted => saved.as_of(now).is_with(offer.subject.publisher)
        else => false
      }
  }
}

// No rival has any of what's inside a live option, so only the buyer's own deal can be in the way.
proof fn option_leaves_no_rival(state: State, id: Id, now: Moment) {
  claim if state.register.is_sound()
      and offer_in(state, id) is some(offer)
      and is_inside_option(state, offer.subject.publisher, offer.subject.title, offer.terms, now) {
    is_unopposed(state, offer, now) or overlaps_own_purchase(state, offer, now)
  }
}

// ## Matching, passing and releasing

pub spec fn may_respond(by: Party, response: Response, saved: Deal, now: Moment) -> Bool {
  saved.is_known_to(by) and match response {
    :match_terms | :pass => saved.as_of(now).is_turn_of(by, now)
    :release => by is :publisher(name) and saved.as_of(now).is_option_of(name)
  }
}

pub spec fn may_match(state: State, by: Party, id: Id, now: Moment) -> Bool {
  state.register.is_sound()
    and deal_in(state, id) is some(asked)
    and asked.is_turn_of(by, now)
    and not asked.is_under_option
    and not overlaps_option(state, asked.buyer, asked.title, asked.terms, now)
}

// **A match wins,** unless the deal was agreed under its buyer's option or comes from saved data.
pub proof fn holder_in_turn_may_match(state: State, by: Party, id: Id, now: Moment) {
  require state.register.is_sound() and not state.register.is_held_back(id)

  claim if deal_in(state, id) is some(asked) and asked.is_turn_of(by, now) {
    asked.is_under_option or may_match(state, by, id, now)
  }
}

spec fn after_response(deal: Deal, response: Response, now: Moment) -> Deal {
  match response {
    :match_terms => deal.matched(now)
    :pass => deal.passed_on(now)
    :release => deal.released()
  }
}

// The party was entitled to that response, it's saved, and other deals only met their deadlines.
pub spec fn has_responded(
  state: State,
  was: State,
  by: Party,
  id: Id,
  response: Response,
  now: Moment,
) -> Bool {
  deal_in(was, id) is some(saved)
    and may_respond(by, response, saved, now)
    and not (response is :match_terms and saved.is_under_option)
    and deal_in(state, id) == after_response(saved.as_of(now), response, now)
    and every other: Id {
      other == id or deal_in(state, other) == caught_up(was, other, saved.title, now)
    }
}

// ## Extending

pub spec fn may_extend(state: State, id: Id, period: Period, now: Moment) -> Bool {
  saved = deal_in(state, id) else return false
  option = saved.as_of(now)
  option.may_be_extended(period, now) and every name: Name {
    if option.is_with(name) {
      line_up(state.refusals.ranking(saved.title), name, saved.terms.rights).size == 0
    }
  }
}

// The option was live and has the extra time, and other deals only met their deadlines.
pub spec fn has_extended(state: State, was: State, id: Id, period: Period, now: Moment) -> Bool {
  may_extend(was, id, period, now)
    and deal_in(was, id) is some(saved)
    and deal_in(state, id) == saved.as_of(now).extended(period)
    and every other: Id {
      other == id or deal_in(state, other) == caught_up(was, other, saved.title, now)
    }
}

spec fn wrongs_no_holder(option: Deal, ranking: [Holder], use: Use) -> Bool {
  every rank, holder in ranking {
    if holder.scope.covers(use) {
      any own in ranking[..rank + 1] { option.is_with(own.name) and own.scope.covers(use) }
    }
  }
}

// ## Notices

// Whoever is being asked about a deal, or has it, has a notice of how it stands now.
spec fn has_told_holders(state: State) -> Bool {
  opaque
  every id: Id, name: Name {
    if deal_in(state, id) is some(deal) and deal.is_with(name) {
      state.notices.has_told(:publisher(name), views.deal_line(id, deal, :publisher(name)))
    }
  }
}

pub spec fn keeps_holders_told(state: State, was: State) -> Bool {
  state.notices.extends(was.notices) and if has_told_holders(was) { has_told_holders(state) }
}

pub proof fn starts_with_nobody_to_tell() { claim has_told_holders(State {}) }

// ## Rejections
// These say what each rejection is made from. privacy.stet goes on to prove that it hides rivals.

pub spec fn known_deal(state: State, party: Party, id: Id) -> Deal? {
  if deal_in(state, id) is some(deal) and deal.is_known_to(party) { deal } else { none }
}

// A conflict names a deal that holds rights on that title, its stage, and a use that both cover.
spec fn explains_conflict(
  state: State,
  reason: Rejection,
  title: Name,
  wanted: Terms,
  now: Moment,
) -> Bool {
  reason is :conflict(id, word, use)
    and caught_up(state, id, title, now) is some(other)
    and other.holds_rights()
    and other.title == title
    and word == other.stage.word()
    and other.terms.rights.cover(use)
    and wanted.rights.cover(use)
}

pub spec fn explains_acceptance(
  state: State,
  reason: Rejection,
  by: Party,
  id: Id,
  now: Moment,
) -> Bool {
  if not may_answer(state, by, id, :accept, now) {
    return state.offers.explains(reason, by, id, now)
  }

  offer = offer_in(state, id) else return false
  Subject { title, publisher, amends } = offer.subject
  if amends is some(amended) and not amends_in_time(state, by, offer, now) {
    return if caught_up(state, amended, title, now) is some(deal) and deal.is_known_to(by) {
      deal.explains(reason, by, is_release: false)
    } else {
      reason.is_missing("deal", amended)
    }
  }

  match reason {
    :beyond_option(option) =>
      deal_in(state, option) is some(saved) and is_live_option(saved, publisher, title, now)
    :renewal(option) => deal_in(state, option) is some(saved)
      and is_live_option(saved, publisher, title, now)
      and offer.terms.rights.lie_inside(saved.terms.rights)
    :across_edge(scope) => is_unopposed(state, offer, now)
      and has_to_be_split(state, offer, now)
      and is_first_crossed(state.refusals.ranking(title), scope, publisher, offer.terms.rights)
    else => explains_conflict(state, reason, title, offer.terms, now)
  }
}

pub spec fn explains_amendment(
  state: State,
  reason: Rejection,
  by: Party,
  id: Id,
  now: Moment,
) -> Bool {
  saved = known_deal(state, by, id) else return reason.is_missing("deal", id)
  deal = saved.as_of(now)
  if deal.may_be_amended_by(by) {
    reason is :limit(_)
  } else {
    deal.explains(reason, by, is_release: false)
  }
}

pub spec fn explains_response(
  state: State,
  reason: Rejection,
  by: Party,
  id: Id,
  response: Response,
  now: Moment,
) -> Bool {
  saved = known_deal(state, by, id) else return reason.is_missing("deal", id)
  if may_respond(by, response, saved, now) {
    return response is :match_terms
      and if saved.is_under_option {
        reason == :under_option(id)
      } else {
        explains_conflict(state, reason, saved.title, saved.terms, now)
      }
  }

  if response is :release {
    saved.as_of(now).explains(reason, by, is_release: true)
  } else {
    reason is :out_of_turn
  }
}

pub spec fn explains_extension(
  state: State,
  reason: Rejection,
  id: Id,
  period: Period,
  now: Moment,
) -> Bool {
  saved = deal_in(state, id) else return reason.is_missing("deal", id)
  deal = saved.as_of(now)
  if deal.stage is not :reserved(_) { return reason.is_closed(deal.stage.word()) }
  if deal.may_be_extended(period, now) { reason == :skips_holder(id) } else { reason is :limit(_) }
}
