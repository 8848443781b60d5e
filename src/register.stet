// Every deal that was ever agreed. Only this module can write one, and it refuses any that
// conflicts with another.
import server/store
import ./deals { Deal }
import ./memory
import ./names { Id, Name, Party }
import ./rejection { Rejection }
import ./rights { Rights, Use }
import ./terms { Kind, Period }

// The only key in `bytes_owed`, which keeps one total.
pub const all_deals = "all"

pub data DealIndexes {
  binding_on: store.Index<Text>,
  listed_for: store.Index<Text>,
  reserved_for: store.Index<(Text, Text)>,
  bytes_owed: store.Index<Text>,
  deadline: store.Due,
}

pub DealIndexes is store.Indexes<Id, Deal> {
  fn add_keys(edit self, id: Id, deal: Deal) {
    @deadline.add(deal.deadline())
    if deal.is_binding() { @binding_on.add(deal.title) }
    @listed_for.add(Party.agency.key())
    @listed_for.add(Party.publisher(deal.buyer).key())
    if deal.front() != deal.buyer { @listed_for.add(Party.publisher(deal.front()).key()) }
    if deal.stage is :reserved(_) { @reserved_for.add((deal.licensee(), deal.title)) }
    if deal.deadline() is not none {
      @bytes_owed.add_amount(all_deals, memory.bytes_owed_for(id, deal))
    }
  }
}

pub type Register {
  pub readonly rows: store.Table<Id, Deal, store.InMemory, DealIndexes> = store.Table(),
}

pub Register is store.Tables

pub fn Register.new() -> Register { Register {} }

// Someone else's deal is reported just as one that doesn't exist.
pub fn Register.seen_by(self, party: Party, id: Id) -> Deal {
  claim succeeds == (@rows.row(id) is some(deal) and deal.is_known_to(party))
  claim if succeeds { @rows.row(id) == result }

  if @rows.get(id) is some(deal) and deal.concerns(party) { return deal }
  fail Rejection.missing("deal {id}")
}

spec fn Register.is_overdue_on(self, id: Id, title: Name, now: Moment) -> Bool {
  @rows.row(id) is some(deal) and deal.title == title and deal.is_overdue(now)
}

pub spec fn Register.is_up_to_date(self, title: Name, now: Moment) -> Bool {
  every id: Id { not @is_overdue_on(id, title, now) }
}

pub fn Register.due_on(self, title: Name, now: Moment) -> List<Id> {
  claim every id: Id { result.has(id) == @is_overdue_on(id, title, now) }
  claim every j in 0..result.size {
    every i in 0..j { result[i] != result[j] }
  }

  var due = List<Id>()
  for row in @rows.all_with_key(it => it.binding_on, title) {
    invariant every id: Id {
      due.has(id) == (@is_overdue_on(id, title, now) and not _rest.rows_left().has(id))
    }

    if row.value().is_due(now) { due.push(row.key()) }
  }

  due
}

// ## Conflicts

pub spec fn blocks(existing: Deal, newcomer: Deal) -> Bool {
  existing.holds_rights()
    and newcomer.holds_rights()
    and existing.title == newcomer.title
    and existing.terms.rights.overlap(newcomer.terms.rights)
    and not existing.admits(newcomer)
}

// Of any two deals, one could have followed the other. State.rules proves that this always holds.
pub spec fn Register.is_sound(self) -> Bool {
  every a: Id, b: Id {
    if a != b and @rows.row(a) is some(first) and @rows.row(b) is some(second) {
      not blocks(first, second) or not blocks(second, first)
    }
  }
}

pub proof fn starts_sound() { claim Register.new().is_sound() }

// **Exclusive means exclusive.** Nothing that an exclusive grant covers is in another grant.
pub proof fn nothing_is_sold_twice(register: Register, a: Id, b: Id, use: Use) {
  require register.is_sound() and a != b

  claim if register.rows.row(a) is some(mine) and register.rows.row(b) is some(other) {
    if mine.stage is :granted and mine.terms.kind is :exclusive and other.stage is :granted {
      not both_cover(mine, other, use)
    }
  }
}

// **Options reserve.** No rival has a grant or an option on anything that a live option covers.
pub proof fn options_keep_rivals_out(register: Register, a: Id, b: Id, name: Name, use: Use) {
  require register.is_sound()

  claim if register.rows.row(a) is some(mine) and register.rows.row(b) is some(other) {
    if mine.is_option_of(name) and other.stage is :granted | :reserved(_) {
      other.is_with(name) or not both_cover(mine, other, use)
    }
  }
}

spec fn both_cover(a: Deal, b: Deal, use: Use) -> Bool {
  a.title == b.title and a.terms.rights.cover(use) and b.terms.rights.cover(use)
}

pub spec fn Register.has_room_for(self, id: Id, newcomer: Deal) -> Bool {
  every other: Id {
    if other != id and @rows.row(other) is some(existing) { not blocks(existing, newcomer) }
  }
}

pub spec fn Register.explains_conflict(self, reason: Rejection, newcomer: Deal) -> Bool {
  reason is :conflict(id, word, use)
    and @rows.row(id) is some(existing)
    and existing.holds_rights()
    and word == existing.stage.word()
    and both_cover(existing, newcomer, use)
}

fn Register.check_room_for(self, id: Id, newcomer: Deal) {
  require newcomer.is_binding()

  // **Conflicts.** A deal is refused exactly when another one blocks it.
  claim succeeds == @has_room_for(id, newcomer)
  claim if fails reason { @explains_conflict(reason, newcomer) }

  for row in @rows.all_with_key(it => it.binding_on, newcomer.title) {
    invariant every other: Id {
      if other != id and @rows.row(other) is some(seen) and not _rest.rows_left().has(other) {
        not blocks(seen, newcomer)
      }
    }

    existing = row.value()
    if row.key() == id or existing.makes_room_for(newcomer) { continue }
    if existing.terms.rights.shared_use(newcomer.terms.rights) is some(use) {
      fail Rejection.conflict(row.key(), existing.stage.word(), use)
    }
  }
}

// ## A buyer's own options

spec fn is_own_option(option: Deal, deal: Deal) -> Bool {
  option.title == deal.title and option.is_option_of(deal.buyer)
}

pub spec fn Register.overlaps_own_option(self, deal: Deal) -> Bool {
  any id: Id {
    @rows.row(id) is some(option)
      and is_own_option(option, deal)
      and option.terms.rights.overlap(deal.terms.rights)
  }
}

pub spec fn Register.is_inside_own_option(self, deal: Deal) -> Bool {
  any id: Id {
    @rows.row(id) is some(option)
      and is_own_option(option, deal)
      and deal.terms.rights.lie_inside(option.terms.rights)
  }
}

spec fn Register.overlaps_other_deal(self, deal: Deal) -> Bool {
  any id: Id {
    @rows.row(id) is some(other)
      and other.holds_rights()
      and other.title == deal.title
      and not is_own_option(other, deal)
      and other.terms.rights.overlap(deal.terms.rights)
  }
}

// Its buyer's option keeps the holders from it, though it wasn't agreed under one. State.rules
// proves that no deal comes to this, so only one that an earlier release saved can be so.
pub spec fn Register.is_held_back(self, id: Id) -> Bool {
  @rows.row(id) is some(deal)
    and deal.stage is :asking(_)
    and not deal.is_under_option
    and @overlaps_own_option(deal)
}

// Only a grant inside an option takes nothing more from the holders. They can only match a whole
// deal, so an option on part of one would keep them from the rest too, and a new option adds time.
spec fn Register.shuts_out_holders(self, deal: Deal) -> Bool {
  @overlaps_own_option(deal) and (deal.terms.kind is :option(_) or not @is_inside_own_option(deal))
}

spec fn Register.live_option(self, id: Id, buyer: Name, title: Name, now: Moment) -> Rights? {
  option = try @rows.row(id)
  is_live = option.is_option_of(buyer) and not option.is_overdue(now)
  if option.title == title and is_live { option.terms.rights } else { none }
}

// Returns the first of the buyer's live options on that title whose rights pass the test. It goes
// by `now`, so the register needn't be up to date.
fn Register.find_option(
  self,
  buyer: Name,
  title: Name,
  now: Moment,
  passes: pure fn(Rights) -> Bool,
) -> Id? {
  claim if result is some(id) {
    @live_option(id, buyer, title, now) is some(reserved) and passes(reserved)
  } else {
    every id: Id {
      if @live_option(id, buyer, title, now) is some(reserved) { not passes(reserved) }
    }
  }

  for row in @rows.all_with_key(it => it.reserved_for, (buyer, title)) {
    invariant every id: Id {
      if @live_option(id, buyer, title, now) is some(reserved) and not _rest.rows_left().has(id) {
        not passes(reserved)
      }
    }

    option = row.value()
    if not option.is_due(now) and passes(option.terms.rights) { return row.key() }
  }

  none
}

fn Register.option_overlapping(self, buyer: Name, title: Name, wanted: Rights, now: Moment) -> Id? {
  @find_option(buyer, title, now, reserved => reserved.shared_use(wanted) is not none)
}

pub fn Register.option_around(self, buyer: Name, title: Name, wanted: Rights, now: Moment) -> Id? {
  @find_option(buyer, title, now, reserved => wanted.are_inside(reserved))
}

// How a deal lies against its buyer's live options.
type Fit =
  | apart
  | inside(option: Id)
  | beyond(option: Id)  // It overlaps that one, and lies inside none.

fn Register.fit_of(self, deal: Deal, now: Moment) -> Fit {
  proved require @is_up_to_date(deal.title, now)

  claim (result is not :apart) == @overlaps_own_option(deal)
  claim if result is :inside(id) {
    @rows.row(id) is some(option)
      and is_own_option(option, deal)
      and deal.terms.rights.lie_inside(option.terms.rights)
  }

  claim if result is :beyond(id) {
    @rows.row(id) is some(option)
      and is_own_option(option, deal)
      and not @is_inside_own_option(deal)
  }

  Deal { buyer, title, terms, .. } = deal
  overlapped = @option_overlapping(buyer, title, terms.rights, now) else return :apart
  around = @option_around(buyer, title, terms.rights, now) else return :beyond(overlapped)
  :inside(around)
}

// Rejects a deal that would shut out its holders.
fn check_fit(fit: Fit, kind: Kind) {
  match fit {
    :apart => {}
    :inside(option) => if kind is :option(_) { fail Rejection.renewal(option) }
    :beyond(option) => fail Rejection.beyond_option(option)
  }
}

// ## Changes

// This register is `was`, but for that one deal.
pub spec fn Register.saves(self, was: Register, id: Id, deal: Deal) -> Bool {
  @rows.row(id) == deal
    and every other: Id { other == id or @rows.row(other) == was.rows.row(other) }
}

// Returns the deal as it's saved.
pub fn Register.add(edit self, id: Id, deal: Deal, now: Moment) -> Deal {
  require deal.is_binding()
  proved require @is_up_to_date(deal.title, now)
  claim if (old self).is_sound() { @is_sound() }

  claim if succeeds { (old @rows).row(id) is none and @saves(old self, id, result) }
  claim if succeeds {
    is_under_option = deal.stage is :asking(_) and (old self).overlaps_own_option(deal)
    result == if is_under_option { deal.under_option() } else { deal }
  }

  claim succeeds
    == ((old self).has_room_for(id, deal)
      and not (deal.stage is :asking(_) and (old self).shuts_out_holders(deal)))

  // **Only a grant goes under an option.** If an option will keep a new deal's holders out, then
  // it's a grant, and all of it is already reserved for its buyer.
  claim if succeeds and deal.stage is :asking(_) and (old self).overlaps_own_option(deal) {
    deal.terms.kind is not :option(_) and (old self).is_inside_own_option(deal)
  }

  // **An option can be used.** A buyer's options never keep it from a grant inside one of them, or
  // from a renewal that has no holder to ask.
  claim if ((deal.stage is :asking(_) and deal.terms.kind is not :option(_))
        or (deal.stage is not :asking(_) and deal.is_with(deal.buyer)))
      and (old self).is_inside_own_option(deal) {
    succeeds or (old self).overlaps_other_deal(deal)
  }

  claim if fails reason {
    match reason {
      :beyond_option(other) =>
        (old @rows).row(other) is some(option) and is_own_option(option, deal)
      :renewal(other) => (old @rows).row(other) is some(option)
        and is_own_option(option, deal)
        and deal.terms.rights.lie_inside(option.terms.rights)
      else => (old self).explains_conflict(reason, deal)
    }
  }

  @check_room_for(id, deal)

  // The buyer's options matter only if there's a holder for them to keep out.
  fit = if deal.stage is :asking(_) { @fit_of(deal, now) } else { Fit.apart }
  check_fit(fit, deal.terms.kind)

  added = if fit is :inside(_) { deal.under_option() } else { deal }
  @rows.insert(id, added)
  added
}

// Moves a deal on if its deadline has passed, and then returns it.
pub fn Register.meet_deadline(edit self, id: Id, now: Moment) -> Deal? {
  claim if (old self).is_sound() { @is_sound() }

  claim if (old @rows).row(id) is some(deal) and deal.is_overdue(now) {
    result == deal.as_of(now) and @saves(old self, id, deal.as_of(now))
  } else {
    result is none and identical(self, old self)
  }

  var deal = try @rows.get(id)
  if not deal.meet_deadline(now) { return none }
  @rows.put(id, deal)
  deal
}

// A deal that was saved without `is_under_option` may still overlap its buyer's option, which makes
// no room for a holder. So the deal is checked again.
pub fn Register.match_terms(edit self, by: Party, id: Id, now: Moment) -> Deal {
  claim if (old self).is_sound() { @is_sound() }

  // **A match wins.** Only the buyer's option can keep a deal from a holder who matches in turn.
  claim if (old self).is_sound() and (old @rows).row(id) is some(asked) {
    if asked.is_turn_of(by, now) and not (old self).overlaps_own_option(asked) {
      succeeds or asked.is_under_option
    }
  }

  claim if succeeds {
    by is :publisher(name) and @rows.row(id) is some(matched) and matched.goes_to(name, now)
  }

  claim if succeeds {
    (old @rows).row(id) is some(asked)
      and asked.is_turn_of(by, now)
      and not asked.is_under_option
      and result == asked.matched(now)
      and @saves(old self, id, result)
  }

  claim if succeeds { (old self).has_room_for(id, result) }

  var deal = @seen_by(by, id)
  deal.match_terms(by, now)
  if deal.is_under_option { fail Rejection.under_option(id) }
  @check_room_for(id, deal)
  @rows.put(id, deal)
  deal
}

pub fn Register.pass(edit self, by: Party, id: Id, now: Moment) -> Deal {
  claim if (old self).is_sound() { @is_sound() }
  claim succeeds == ((old @rows).row(id) is some(asked) and asked.is_turn_of(by, now))
  claim if succeeds {
    (old @rows).row(id) is some(asked)
      and result == asked.passed_on(now)
      and @saves(old self, id, result)
  }

  var deal = @seen_by(by, id)
  deal.pass(by, now)
  @rows.put(id, deal)
  deal
}

pub fn Register.release(edit self, by: Party, id: Id) -> Deal {
  claim if (old self).is_sound() { @is_sound() }
  claim succeeds
    == ((old @rows).row(id) is some(option)
      and by is :publisher(name)
      and option.is_option_of(name))
  claim if succeeds {
    (old @rows).row(id) is some(option)
      and result == option.released()
      and @saves(old self, id, result)
  }

  var deal = @seen_by(by, id)
  deal.release(by)
  @rows.put(id, deal)
  deal
}

pub fn Register.extend(edit self, id: Id, period: Period, now: Moment) -> Deal {
  claim if (old self).is_sound() { @is_sound() }
  claim succeeds == ((old @rows).row(id) is some(option) and option.may_be_extended(period, now))
  claim if succeeds {
    (old @rows).row(id) is some(option)
      and result == option.extended(period)
      and @saves(old self, id, result)
  }

  var deal = @seen_by(:agency, id)
  deal.extend(period, now)
  @rows.put(id, deal)
  deal
}

pub fn Register.mark_replaced(edit self, by: Party, id: Id) -> Deal {
  claim if (old self).is_sound() { @is_sound() }
  claim succeeds == ((old @rows).row(id) is some(amended) and amended.may_be_amended_by(by))
  claim if succeeds {
    (old @rows).row(id) is some(amended)
      and result == amended.replaced()
      and @saves(old self, id, result)
  }

  var deal = @seen_by(by, id)
  deal.mark_replaced(by)
  @rows.put(id, deal)
  deal
}
