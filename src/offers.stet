// Offers, and who may answer them. Each is between the agency and one publisher. A counteroffer is
// a new offer with a new id, so an id always stands for the same terms.
import server/store
import ./names { Id, Name, Party }
import ./rejection { Rejection }
import ./terms { Terms }

// A publisher's quota. Offers are kept for good, so it stops one publisher from filling the store.
const max_offers_per_title = 1_000
const max_megabytes = 100

pub type Status = open | countered | accepted | declined | withdrawn | expired

pub table Answer | outcome: Status {
  counter        | :countered
  accept         | :accepted
  decline        | :declined
  withdraw       | :withdrawn
}

// What a chain of offers and counteroffers is about. If it amends a deal, then accepting any offer
// in it replaces that deal.
pub data Subject { title: Name, publisher: Name, amends: Id? = none }

pub data Offer {
  subject: Subject,
  is_from_agency: Bool,
  terms: Terms,
  expires: Moment,
  status: Status = :open,
}

pub fn Offer.sender(self) -> Party {
  claim @is_from(result)

  if @is_from_agency { :agency } else { :publisher(@subject.publisher) }
}

pub fn Offer.recipient(self) -> Party {
  claim @is_to(result)

  if @is_from_agency { :publisher(@subject.publisher) } else { :agency }
}

// Roughly the bytes that it and its notices take up. A territory is stored as its whole path.
fn Offer.footprint(self) -> Size {
  rights = @terms.rights
  var names = match rights.languages {
    :all => 0
    :only(listed) => listed.size
    :all_but(left_out) => left_out.size
  }

  for region in rights.area.regions {
    names += region.territory.path.size + 1 + region.except.sum(hole => hole.path.size + 1)
  }

  1_000 + 64 * names
}

pub fn Subject.involves(self, party: Party) -> Bool {
  party is :agency or party == :publisher(@publisher)
}

// ## What the claims mean

pub spec fn Offer.is_to(self, party: Party) -> Bool {
  match party {
    :agency => not @is_from_agency
    :publisher(name) => @is_from_agency and name == @subject.publisher
  }
}

pub spec fn Offer.is_from(self, party: Party) -> Bool {
  match party {
    :agency => @is_from_agency
    :publisher(name) => not @is_from_agency and name == @subject.publisher
  }
}

pub spec fn Offer.is_known_to(self, party: Party) -> Bool { @is_to(party) or @is_from(party) }

pub spec fn Offer.is_live(self, now: Moment) -> Bool { @status is :open and now < @expires }

pub spec fn Answer.leaves(self) -> Status {
  match self {
    :counter => :countered
    :accept => :accepted
    :decline => :declined
    :withdraw => :withdrawn
  }
}

pub spec fn Offers.has_used_quota(self, party: Party, title: Name) -> Bool {
  :publisher(name) = party else return false
  @rows.rows_with(it => it.made_by, (name, title)).size() >= 1_000
    or @rows.sum_by(it => it.footprint_of, name) >= 100_000_000
}

// Why an answer to that offer is refused. A stranger learns nothing, not even that it exists.
pub spec fn Offers.explains(self, reason: Rejection, by: Party, id: Id, now: Moment) -> Bool {
  if @rows.row(id) is some(offer) and offer.is_known_to(by) {
    if offer.is_live(now) { return reason is :forbidden }
    reason.is_closed(if offer.status is :open { "expired" } else { offer.status.name })
  } else {
    reason.is_missing("offer", id)
  }
}

// This table is `was`, but for that one offer.
pub spec fn Offers.saves(self, was: Offers, id: Id, offer: Offer) -> Bool {
  @rows.row(id) == offer
    and every other: Id { other == id or @rows.row(other) == was.rows.row(other) }
}

// ## The table

pub data OfferIndexes {
  open_for: store.Index<Text>,
  made_by: store.Index<(Text, Text)>,
  footprint_of: store.Index<Text>,
  expires: store.Due,
}

pub OfferIndexes is store.Indexes<Id, Offer> {
  fn add_keys(edit self, _id: Id, offer: Offer) {
    @made_by.add((offer.sender().key(), offer.subject.title))
    @footprint_of.add_amount(offer.sender().key(), offer.footprint())
    if offer.status is :open {
      @open_for.add(offer.sender().key())
      @open_for.add(offer.recipient().key())
      @expires.add(offer.expires)
    }
  }
}

pub type Offers {
  pub readonly rows: store.Table<Id, Offer, store.InMemory, OfferIndexes> = store.Table(),
}

pub Offers is store.Tables

pub fn Offers.new() -> Offers { Offers {} }

// The agency is one side of every offer.
pub fn Offers.open_count(self) -> Int { @rows.count_by(it => it.open_for, Party.agency.key()) }

// Someone else's offer is reported just as one that doesn't exist.
pub fn Offers.seen_by(self, party: Party, id: Id) -> Offer {
  claim if succeeds { @rows.row(id) == result and result.is_known_to(party) }

  if @rows.get(id) is some(offer) and offer.subject.involves(party) { return offer }
  fail Rejection.missing("offer {id}")
}

pub fn Offers.add(edit self, by: Party, subject: Subject, offered: Terms, expires: Moment) -> Id {
  claim if succeeds {
    (old @rows).row(result) is none
      and @rows.row(result) is some(made)
      and @saves(old self, result, made)
      and made.is_from(by)
      and made.subject == subject
      and made.terms == offered
      and made.expires == expires
      and made.status is :open
  }

  claim succeeds
    == ((by is :agency or by == :publisher(subject.publisher))
      and not (old self).has_used_quota(by, subject.title))

  if not subject.involves(by) { fail Rejection.forbidden }

  made = @rows.count_by(it => it.made_by, (by.key(), subject.title))
  if by is not :agency and made >= max_offers_per_title {
    fail Rejection.limit("a publisher makes {max_offers_per_title} offers on a title")
  }

  used = @rows.sum_by(it => it.footprint_of, by.key())
  if by is not :agency and used >= max_megabytes * 1_000_000 {
    fail Rejection.limit("a publisher's offers take up {max_megabytes} MB")
  }

  id = Id(@rows.size() + 1)
  @rows.insert(id, Offer { subject, is_from_agency: by is :agency, terms: offered, expires })
  id
}

// Closes an offer, and returns it as it now is.
pub fn Offers.answer(edit self, by: Party, id: Id, answer: Answer, now: Moment) -> Offer {
  // **Answers.** An offer can be answered exactly while it's open and in time. Only its sender can
  // withdraw it, and only its recipient can do anything else.
  claim succeeds
    == ((old @rows).row(id) is some(offer)
      and offer.is_live(now)
      and if answer is :withdraw { offer.is_from(by) } else { offer.is_to(by) })
  claim if succeeds {
    (old @rows).row(id) is some(offer)
      and result == Offer { ..offer, status: answer.leaves() }
      and @saves(old self, id, result)
  }

  claim if fails reason { (old self).explains(reason, by, id, now) }

  var offer = @seen_by(by, id)
  if offer.status is not :open { fail Rejection.closed(offer.status.name) }
  if now >= offer.expires { fail Rejection.closed(Status.expired.name) }
  if (by == offer.sender()) != (answer is :withdraw) { fail Rejection.forbidden }

  offer.status = answer.outcome
  @rows.put(id, offer)
  offer
}

// Closes an offer if its time is up, and then returns it.
pub fn Offers.expire(edit self, id: Id, now: Moment) -> Offer? {
  claim if (old @rows).row(id) is some(offer) and offer.status is :open and offer.expires <= now {
    result == Offer { ..offer, status: :expired }
      and @saves(old self, id, Offer { ..offer, status: :expired })
  } else {
    result is none and identical(self, old self)
  }

  var offer = try @rows.get(id)
  if offer.status is not :open or now < offer.expires { return none }
  offer.status = :expired
  @rows.put(id, offer)
  offer
}
