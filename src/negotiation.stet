// The steps of a negotiation. Each changes the offers or the deals, and tells the parties, in one
// change.
part promises

import ./deals { Deal }
import ./names { Id, Name, Party }
import ./notices { Notices }
import ./offers { Answer, Offer, Subject }
import ./refusals { Holder, crossed_scope, crosses_edge, is_first_crossed, line_up, turns_for }
import ./rejection { Rejection }
import ./rights { Use }
import ./state { State }
import ./terms { Period, Terms }
import ./views

pub data Bid { terms: Terms, open_for: Period }

// ## Offers

pub fn make_offer(edit state: State, by: Party, subject: Subject, bid: Bid, now: Moment) -> Id {
  claim if succeeds {
    has_offered(state, old state, by, result, subject, bid, now)
      and keeps_other_offers(state, old state, result)
  }

  claim succeeds == may_offer(old state, by, subject)
  claim if succeeds { keeps_holders_told(state, old state) }

  id = state.offers.add(by, subject, bid.terms, now + bid.open_for)
  announce_offer(edit state, id, state.offers.seen_by(by, id))
  id
}

pub fn counter(edit state: State, by: Party, id: Id, bid: Bid, now: Moment) -> Id {
  // **Counteroffers.** One closes the offer that it answers, and goes the other way on the same
  // subject. Only a publisher's quota refuses one to an open offer.
  claim if succeeds { has_countered(state, old state, by, id, result, bid, now) }
  claim if may_answer(old state, by, id, :counter, now) and offer_in(old state, id) is some(offer) {
    succeeds or state.offers.has_used_quota(by, offer.subject.title)
  }

  claim if fails reason {
    if may_answer(old state, by, id, :counter, now) {
      reason is :limit(_)
    } else {
      (old state).offers.explains(reason, by, id, now)
    }
  }

  claim if succeeds { keeps_holders_told(state, old state) }

  countered = answer_offer(edit state, by, id, :counter, now)
  make_offer(edit state, by, countered.subject, bid, now)
}

// Offers new terms for a deal. The deal and its round carry on until the other side accepts.
pub fn amend(edit state: State, by: Party, id: Id, bid: Bid, now: Moment) -> Id {
  claim if succeeds {
    has_offered_change(state, old state, by, id, result, bid, now)
  }

  claim succeeds == may_amend(old state, by, id, now)
  claim if succeeds { keeps_holders_told(state, old state) }
  claim if fails reason { explains_amendment(old state, reason, by, id, now) }

  deal = up_to_date(edit state, by, id, now)
  deal.check_amendable(by)
  subject = Subject { title: deal.title, publisher: deal.buyer, amends: id }
  make_offer(edit state, by, subject, bid, now)
}

pub fn answer_offer(edit state: State, by: Party, id: Id, answer: Answer, now: Moment) -> Offer {
  claim succeeds == may_answer(old state, by, id, answer, now)
  claim if succeeds {
    has_answered(state, old state, by, id, answer, now)
      and keeps_other_offers(state, old state, id)
      and offer_in(state, id) == result
  }

  claim if succeeds { keeps_holders_told(state, old state) }
  claim if fails reason { (old state).offers.explains(reason, by, id, now) }

  offer = state.offers.answer(by, id, answer, now)
  announce_offer(edit state, id, offer)
  offer
}

pub fn expire_offer(edit state: State, id: Id, now: Moment) {
  // **Expiry.** An open offer is closed if its time is up, and no other offer changes.
  claim if offer_in(old state, id) is some(offer)
      and offer.status is :open
      and offer.expires <= now {
    offer_in(state, id) == Offer { ..offer, status: :expired }
      and keeps_other_offers(state, old state, id)
  } else {
    identical(state, old state)
  }

  claim keeps_holders_told(state, old state)

  offer = state.offers.expire(id, now) else return
  announce_offer(edit state, id, offer)
}

// Tells both sides. One that has closed needs only its status.
fn announce_offer(edit state: State, id: Id, offer: Offer) {
  proved require offer_in(state, id) == offer

  // **Notices of an offer** go only to its two sides.
  claim before Notices.tell(_, party, line) {
    offer.is_known_to(party)
      and (line == views.offer_line(id, offer) or line == views.offer_status(id, offer))
  }

  claim keeps_holders_told(state, old state)

  line = if offer.status is :open {
    views.offer_line(id, offer)
  } else {
    views.offer_status(id, offer)
  }

  state.notices.tell(:agency, line)
  state.notices.tell(:publisher(offer.subject.publisher), line)
}

// ## Deals

pub fn accept(edit state: State, by: Party, id: Id, now: Moment) {
  // **Acceptance.** A valid one goes through, and no other does. It makes just the offered deal.
  claim succeeds == may_accept(old state, by, id, now)
  claim if succeeds { has_accepted(state, old state, by, id, now) }
  claim if succeeds { keeps_holders_told(state, old state) }
  claim if succeeds { keeps_deals_apart(state, old state) }
  claim if fails reason { explains_acceptance(old state, reason, by, id, now) }

  // **An option reserves.** Nobody else gets a deal on any of it.
  claim if succeeds and offer_in(old state, id) is some(Offer { subject, terms, .. }) {
    not overlaps_rival_option(old state, subject.publisher, subject.title, terms, now)
  }

  // **An option can be used.** No rival can keep its publisher from a grant inside it, or from a
  // renewal that has no holder to ask.
  claim if uses_own_option(old state, by, id, now) and offer_in(old state, id) is some(offer) {
    succeeds or overlaps_own_purchase(old state, offer, now)
  } by {
    option_leaves_no_rival(old state, id, now)
  }

  // **An option used in time.** What's agreed inside a live option is safe from the holders.
  claim if succeeds and deal_in(state, id) is some(deal) {
    if overlaps_buyers_option(old state, deal, now) { deal.is_safe_from_holders() }
  }

  // **Holders lose nothing more.** If the buyer's option will keep them from the new deal, it's a
  // grant, and all of it is reserved for the buyer already.
  claim if succeeds and deal_in(state, id) is some(deal) {
    if is_kept_from_holders(old state, deal, now) { is_reserved_grant(old state, deal, now) }
  }

  offer = answer_offer(edit state, by, id, :accept, now)
  Subject { title, publisher, amends } = offer.subject
  catch_up(edit state, title, now)
  if amends is some(amended) { replace_deal(edit state, by, amended) }

  ranking = state.refusals.holders(title)
  deal = Deal.new(title, publisher, offer.terms, ranking, now)
  added = add_deal(edit state, id, deal, now)
  check_scopes(added, ranking)  // This comes last, since any other conflict is reported first.
}

// A grant under an option may lie across a scope's edge, as nobody can match it.
fn check_scopes(deal: Deal, ranking: [Holder]) {
  if deal.is_under_option { return }
  if crossed_scope(ranking, deal.buyer, deal.terms.rights) is some(scope) {
    fail Rejection.across_edge(scope)
  }
}

fn replace_deal(edit state: State, by: Party, id: Id) {
  claim succeeds == (deal_in(old state, id) is some(amended) and amended.may_be_amended_by(by))
  claim if succeeds {
    deal_in(old state, id) is some(amended)
      and state.register.saves((old state).register, id, amended.replaced())
  }

  claim if fails reason {
    if known_deal(old state, by, id) is some(amended) {
      amended.explains(reason, by, is_release: false)
    } else {
      reason.is_missing("deal", id)
    }
  }

  claim if succeeds { keeps_holders_told(state, old state) }

  before = state.register.rows.get(id)
  after = state.register.mark_replaced(by, id)
  announce(edit state, id, before, after)
}

fn add_deal(edit state: State, id: Id, deal: Deal, now: Moment) -> Deal {
  require deal.is_binding()
  proved require state.register.is_up_to_date(deal.title, now)
  claim if succeeds { keeps_holders_told(state, old state) }

  added = state.register.add(id, deal, now)
  announce(edit state, id, none, added)
  added
}

pub type Response = match_terms | pass | release

pub fn respond(edit state: State, by: Party, id: Id, response: Response, now: Moment) {
  // **Responses.** Only the holder in turn matches or passes, and only an option's publisher
  // releases it. Just that step is saved, and a pass or a release is never refused.
  claim if succeeds { has_responded(state, old state, by, id, response, now) }
  claim if response is not :match_terms and deal_in(old state, id) is some(saved) {
    succeeds == may_respond(by, response, saved, now)
  }

  // **A match wins.** Only the buyer's option can keep a deal from a holder who matches in turn.
  claim if response is :match_terms and may_match(old state, by, id, now) { succeeds }

  // **An option reserves.** A holder's match takes nothing from anyone else's.
  claim if succeeds and response is :match_terms and deal_in(old state, id) is some(asked) {
    by is :publisher(name)
      and not overlaps_rival_option(old state, name, asked.title, asked.terms, now)
  }

  claim if succeeds { keeps_holders_told(state, old state) }
  claim if fails reason { explains_response(old state, reason, by, id, response, now) }

  before = up_to_date(edit state, by, id, now)
  after = match response {
    :match_terms => state.register.match_terms(by, id, now)
    :pass => state.register.pass(by, id, now)
    :release => state.register.release(by, id)
  }

  announce(edit state, id, before, after)
}

// Adds time to a live option, for an agent.
pub fn extend(edit state: State, id: Id, period: Period, now: Moment) {
  // **Extensions.** A valid one goes through, and no other does. Just that deadline moves.
  claim succeeds == may_extend(old state, id, period, now)
  claim if succeeds { has_extended(state, old state, id, period, now) }

  // **An extension skips no holder.** Whoever has first refusal on any of an extended option is its
  // publisher, or ranks behind its publisher for that very right.
  claim every use: Use {
    if succeeds and deal_in(state, id) is some(option) and option.terms.rights.cover(use) {
      wrongs_no_holder(option, state.refusals.ranking(option.title), use)
    }
  }

  claim if succeeds { keeps_holders_told(state, old state) }
  claim if fails reason { explains_extension(old state, reason, id, period, now) }

  before = up_to_date(edit state, :agency, id, now)
  after = state.register.extend(id, period, now)

  // Like a renewal, this would take time from holders who never gave it up. It comes last, since
  // any other rejection is reported first.
  ranking = state.refusals.holders(after.title)
  if not turns_for(ranking, after.licensee(), after.terms.rights).is_empty() {
    fail Rejection.skips_holder(id)
  }

  announce(edit state, id, before, after)
}

pub fn meet_deadline(edit state: State, id: Id, now: Moment) {
  // **Timers.** If that deal's deadline has passed, its next step is saved. No other deal changes.
  claim if deal_in(old state, id) is some(saved) {
    deal_in(state, id) == saved.as_of(now)
  } else {
    deal_in(state, id) is none
  }

  claim every other: Id {
    other == id or deal_in(state, other) == deal_in(old state, other)
  }

  claim keeps_holders_told(state, old state)

  before = state.register.rows.get(id)
  after = state.register.meet_deadline(id, now) else return
  announce(edit state, id, before, after)
}

fn up_to_date(edit state: State, by: Party, id: Id, now: Moment) -> Deal {
  claim succeeds == (deal_in(old state, id) is some(saved) and saved.is_known_to(by))
  claim if succeeds {
    deal_in(old state, id) is some(saved)
      and result == saved.as_of(now)
      and has_only_caught_up(state, old state, saved.title, now)
  }

  claim if succeeds { keeps_holders_told(state, old state) }
  claim if fails reason { reason.is_missing("deal", id) }

  catch_up(edit state, state.register.seen_by(by, id).title, now)
  state.register.seen_by(by, id)
}

// The timers may be behind, so a command first meets the deadlines that have passed on its title.
fn catch_up(edit state: State, title: Name, now: Moment) {
  claim has_only_caught_up(state, old state, title, now)
  claim keeps_holders_told(state, old state)
  claim if (old state).register.is_sound() { state.register.is_sound() }

  due = state.register.due_on(title, now)
  for at, id in due {
    invariant if (old state).register.is_sound() { state.register.is_sound() }
    invariant every other: Id {
      deal_in(state, other)
        == if due[..at].has(other) {
          caught_up(old state, other, title, now)
        } else {
          deal_in(old state, other)
        }
    }

    meet_deadline(edit state, id, now)
  }
}

// Tells each party for whom the deal looks different now. This is also how a holder is asked.
fn announce(edit state: State, id: Id, before: Deal?, after: Deal) {
  proved require deal_in(state, id) == after
  proved require if before is some(earlier) {
    earlier.buyer == after.buyer
      and earlier.holders == after.holders
      and earlier.turns_over <= after.turns_over
  }

  // **Notices of a deal** show only what that party may know, and none goes to a holder before its
  // turn.
  claim before Notices.tell(_, party, line) {
    after.is_known_to(party) and line == views.deal_line(id, after, party)
  }

  // A notice that told it nothing new would still let a buyer count the holders.
  claim before Notices.tell(_, party, _) { before?.standing(party) != after.standing(party) }

  claim state.notices.extends((old state).notices)
  claim every name: Name {
    if after.is_with(name)
        and before?.standing(:publisher(name)) != after.standing(:publisher(name)) {
      state.notices.has_told(:publisher(name), views.deal_line(id, after, :publisher(name)))
    }
  }

  var parties: List<Party> = [:agency, :publisher(after.buyer)]
  if before is some(earlier) { parties.push_unique(:publisher(earlier.front())) }
  parties.push_unique(:publisher(after.front()))

  for party in parties {
    if before is some(earlier) and earlier.standing(party) == after.standing(party) { continue }
    state.notices.tell(party, views.deal_line(id, after, party))
  }
}
