// The steps of a negotiation. Each changes the offers or the deals, and tells the parties, in one
// change.
import ./deals { Deal }
import ./names { Id, Name, Party }
import ./offers { Answer, Offer, Subject }
import ./state { State }
import ./terms { Period, Terms }
import ./views

pub data Bid { terms: Terms, open_for: Period }

// ## Offers

pub fn make_offer(edit state: State, by: Party, subject: Subject, bid: Bid, now: Moment) -> Id {
  id = state.offers.add(by, subject, bid.terms, now + bid.open_for)
  tell_both(edit state, subject, views.offer_line(id, state.offers.seen_by(by, id)))
  id
}

pub fn counter(edit state: State, by: Party, id: Id, bid: Bid, now: Moment) -> Id {
  countered = answer_offer(edit state, by, id, :counter, now)
  make_offer(edit state, by, countered.subject, bid, now)
}

pub fn answer_offer(edit state: State, by: Party, id: Id, answer: Answer, now: Moment) -> Offer {
  offer = state.offers.answer(by, id, answer, now)
  tell_both(edit state, offer.subject, views.offer_status(id, offer))
  offer
}

pub fn expire_offer(edit state: State, id: Id, now: Moment) {
  offer = state.offers.expire(id, now) else return
  tell_both(edit state, offer.subject, views.offer_status(id, offer))
}

fn tell_both(edit state: State, subject: Subject, line: Str) {
  state.notices.tell(:agency, line)
  state.notices.tell(:publisher(subject.publisher), line)
}

// ## Deals

pub fn accept(edit state: State, by: Party, id: Id, now: Moment) {
  // **Acceptance.** Only its recipient accepts an offer, while it's open and in time, and the deal
  // is for just what was offered.
  claim if succeeds {
    (old state).offers.rows.row(id) is some(offer)
      and offer.status is :open
      and now < offer.expires
      and by == offer.recipient()
      and state.register.rows.row(id) is some(deal)
      and deal.title == offer.subject.title
      and deal.buyer == offer.subject.publisher
      and deal.terms == offer.terms
  }

  offer = answer_offer(edit state, by, id, :accept, now)
  catch_up(edit state, offer.subject.title, now)
  deal = Deal.new(offer.subject.title, offer.subject.publisher, offer.terms, now)
  state.register.add(id, deal)
  announce(edit state, id, deal)
}

pub fn release(edit state: State, by: Party, id: Id, now: Moment) {
  catch_up(edit state, state.register.seen_by(by, id).title, now)
  deal = state.register.release(by, id)
  announce(edit state, id, deal)
}

pub fn meet_deadline(edit state: State, id: Id, now: Moment) {
  deal = state.register.meet_deadline(id, now) else return
  announce(edit state, id, deal)
}

// The timers may be behind, so a command first meets the deadlines that have passed on its title.
fn catch_up(edit state: State, title: Name, now: Moment) {
  for id in state.register.due_on(title, now) { meet_deadline(edit state, id, now) }
}

fn announce(edit state: State, id: Id, deal: Deal) {
  line = views.deal_line(id, deal)
  state.notices.tell(:agency, line)
  state.notices.tell(:publisher(deal.buyer), line)
}
