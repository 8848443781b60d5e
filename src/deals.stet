// One agreed deal, and the stages that it goes through. Its id is that of the accepted offer.
//
// A deal is put to a line of publishers: the holders whose scopes it touches, and behind them the
// buyer. It stops at the first holder who matches it, or else reaches the buyer.
import server/store
import ./names { Name, Party }
import ./refusals { Holder, Turn, line_up, turns_for }
import ./rejection { Rejection }
import ./terms { Period, Terms, max_period }

// The passing of a deadline is saved as a new stage, so setting the clock back revives nothing.
pub type Stage =
  | asking(until: Moment)  // It's a holder's turn to match or pass.
  | granted
  | reserved(until: Moment)  // It's a live option.
  | lapsed
  | released
  | replaced  // It was amended while its holders were being asked.

pub fn Stage.word(self) -> Str {
  match self {
    :asking(_) => "asking"
    :granted => "granted"
    :reserved(_) => "reserved"
    :lapsed => "lapsed"
    :released => "released"
    :replaced => "replaced"
  }
}

// All that one party may know of how a deal stands. Notices, listings and rejections are made
// from this, and not from the deal's stage.
pub type Standing =
  | shown(stage: Stage, publisher: Name)  // For the agency, and whoever is asked or has the deal.
  | replaced
  | waiting  // For the buyer, while a holder is being asked.
  | lost     // For the buyer, once a holder has matched.
  | passed   // For a holder whose turn is over.

pub fn Standing.word(self) -> Str {
  match self {
    :shown(stage, _) => stage.word()
    :replaced => "replaced"
    :waiting => "waiting"
    :lost => "lost"
    :passed => "passed"
  }
}

pub type Deal {
  pub readonly title: Name,
  pub readonly buyer: Name,
  pub readonly terms: Terms,
  pub readonly holders: List<Turn>,
  pub readonly turns_over: Size,  // How many holders have passed or run out of time.
  pub readonly stage: Stage,
  // It lay inside a live option of its buyer's when it was put to the holders, so none can match
  // it. A deal that was saved without this keeps them out only while an option is live.
  pub readonly is_under_option: Bool = false,
}
  where turns_over <= holders.size
    and (stage is not :asking(_) or turns_over < holders.size)
    and (stage is not :granted or terms.kind is not :option(_))
    and (stage is not :reserved(_) or terms.kind is :option(_))
  // A holder is never asked about one deal and left with another.
  claim every method {
    @title == old @title
      and @buyer == old @buyer
      and @terms == old @terms
      and @holders == old @holders
      and @is_under_option == old @is_under_option
  }

pub Deal is store.Row, Equal

// `ranking` is all of the title's holders, in order of priority.
pub fn Deal.new(title: Name, buyer: Name, agreed: Terms, ranking: [Holder], now: Moment) -> Deal {
  claim result.title == title and result.buyer == buyer and result.terms == agreed
  claim result.begins_round(ranking, now) and not result.is_under_option

  holders = turns_for(ranking, buyer, agreed.rights)
  stage = stage_for(holders.first(), agreed, now)
  Deal { title, buyer, terms: agreed, holders, turns_over: 0, stage }
}

pub fn Deal.under_option(take self) -> Deal { Deal { ..self, is_under_option: true } }

// ## Where it stands

// The holder who is being asked, or else the publisher that the deal went to.
pub fn Deal.front(self) -> Name { @holders.get(@turns_over)?.name else @buyer }

// Whose rights these are. While the holders are being asked, the buyer still expects them.
pub fn Deal.licensee(self) -> Name {
  if @stage is :asking(_) { @buyer } else { @front() }
}

// A holder doesn't learn of a deal before its turn.
pub fn Deal.concerns(self, party: Party) -> Bool {
  claim result == @is_known_to(party)

  :publisher(name) = party else return true
  name == @buyer or @holders.first_items(@turns_over + 1).any(holder => holder.name == name)
}

pub fn Deal.standing(self, viewer: Party) -> Standing {
  is_shown = viewer is :agency or viewer == :publisher(@front())
  if not is_shown and viewer != :publisher(@buyer) { return :passed }
  if @stage is :replaced { return :replaced }
  if is_shown { return :shown(@stage, @front()) }
  if @stage is :asking(_) { :waiting } else { :lost }
}

pub fn Deal.deadline(self) -> Moment? {
  if @stage is :asking(until) | :reserved(until) { until } else { none }
}

pub fn Deal.is_due(self, now: Moment) -> Bool { @deadline() is some(until) and until <= now }

pub fn Deal.is_binding(self) -> Bool { @stage is :asking(_) | :granted | :reserved(_) }

pub fn Deal.is_reserved_for(self, name: Name) -> Bool {
  @stage is :reserved(_) and @licensee() == name
}

// Returns whether `newcomer` may have rights that this deal has too. An option makes no room until
// its holders have been asked, since it may yet go to one of them.
pub fn Deal.makes_room_for(self, newcomer: Deal) -> Bool {
  claim result == @admits(newcomer)

  are_both_shared = @terms.kind is :nonexclusive and newcomer.terms.kind is :nonexclusive
  are_both_shared or @is_reserved_for(newcomer.licensee())
}

// ## What the claims mean
// Apart from `explains`, these call none of the code, so that a slip there can't change what's
// claimed.

// It's with a holder who is being asked or has matched it, or else with its buyer.
pub spec fn Deal.is_with(self, name: Name) -> Bool {
  if @turns_over == @holders.size { name == @buyer } else { name == @holders[@turns_over].name }
}

pub spec fn Deal.holds_rights(self) -> Bool { @stage is not :lapsed | :released | :replaced }

pub spec fn Deal.is_option_of(self, name: Name) -> Bool {
  @stage is :reserved(_) and @is_with(name)
}

// It has gone to its buyer, or else it has gone to nobody and can't be matched.
pub spec fn Deal.is_safe_from_holders(self) -> Bool {
  @turns_over == @holders.size or (@is_under_option and @stage is :asking(_) | :replaced)
}

// The two may have the same rights if neither is exclusive, or if this is a live option of the
// newcomer's publisher. That's the newcomer's buyer for as long as its holders are being asked.
pub spec fn Deal.admits(self, newcomer: Deal) -> Bool {
  has_matched = newcomer.stage is not :asking(_) and newcomer.turns_over < newcomer.holders.size
  publisher = if has_matched { newcomer.holders[newcomer.turns_over].name } else { newcomer.buyer }
  @is_option_of(publisher)
    or (@terms.kind is :nonexclusive and newcomer.terms.kind is :nonexclusive)
}

// The line has every holder who is to be asked, in order, and the first one's turn starts now.
pub spec fn Deal.begins_round(self, ranking: [Holder], now: Moment) -> Bool {
  @holders == line_up(ranking, @buyer, @terms.rights)
    and (every holder in @holders { holder.name != @buyer })
    and @begins_turn(0, now)
}

// That holder has its whole window from now. If there's no such holder, the buyer gets the deal.
pub spec fn Deal.begins_turn(self, turn: Int, now: Moment) -> Bool {
  @turns_over == turn
    and if turn < @holders.size {
      @stage is :asking(until) and until == now + @holders[turn].window
    } else {
      @goes_to(@buyer, now)
    }
}

pub spec fn Deal.goes_to(self, name: Name, now: Moment) -> Bool {
  @is_with(name)
    and if @terms.kind is :option(length) {
      @stage is :reserved(until) and until == now + length
    } else {
      @stage is :granted
    }
}

pub spec fn Deal.is_turn_of(self, party: Party, now: Moment) -> Bool {
  @stage is :asking(until) and now < until and party == :publisher(@holders[@turns_over].name)
}

// The deal once its holder's turn is over.
pub spec fn Deal.passed_on(self, now: Moment) -> Deal {
  turn = @turns_over + 1
  if turn < @holders.size {
    Deal { ..self, turns_over: turn, stage: :asking(now + @holders[turn].window) }
  } else {
    Deal { ..self, turns_over: @holders.size, stage: @settled_stage(now) }
  }
}

pub spec fn Deal.settled_stage(self, now: Moment) -> Stage {
  if @terms.kind is :option(length) { :reserved(now + length) } else { :granted }
}

pub spec fn Deal.matched(self, now: Moment) -> Deal { Deal { ..self, stage: @settled_stage(now) } }
pub spec fn Deal.released(self) -> Deal { Deal { ..self, stage: :released } }
pub spec fn Deal.replaced(self) -> Deal { Deal { ..self, stage: :replaced } }

pub spec fn Deal.extended(self, period: Period) -> Deal {
  if @stage is :reserved(until) { Deal { ..self, stage: :reserved(until + period) } } else { self }
}

// It's a live option, and with that much more would end within 36,500 days.
pub spec fn Deal.may_be_extended(self, period: Period, now: Moment) -> Bool {
  @stage is :reserved(until) and until + period <= now + 876_000h
}

// The deal once its deadline has been met, if that has passed.
pub spec fn Deal.as_of(self, now: Moment) -> Deal {
  match @stage {
    :asking(until) if until <= now => @passed_on(now)
    :reserved(until) if until <= now => Deal { ..self, stage: :lapsed }
    else => self
  }
}

// One change may meet a deadline that has passed, and then take one step from there.
pub spec fn Deal.follows(self, earlier: Deal, now: Moment) -> Bool {
  current = earlier.as_of(now)
  self == earlier or self == current or match current.stage {
    :asking(_) => self == current.passed_on(now)
      or (self == current.matched(now) and not current.is_under_option)
      or self == current.replaced()
    :reserved(until) => self == current.released()
      or (@stage is :reserved(later)
        and until < later
        and self == Deal { ..current, stage: :reserved(later) })
    else => false
  }
}

// **An option used in time.** No holder gets a deal that was safe from them, however long they take
// and whatever becomes of the option. State.rules proves that every change `follows`.
pub proof fn stays_its_buyers(earlier: Deal, later: Deal, now: Moment) {
  require earlier.is_safe_from_holders() and later.follows(earlier, now)

  claim later.is_safe_from_holders()
  claim later.stage is :asking(_) | :replaced or later.is_with(earlier.buyer)
}

// **An option that's over stays over,** even if its lapse hasn't been saved yet.
pub proof fn stays_over(earlier: Deal, later: Deal, now: Moment) {
  require earlier.as_of(now).stage is :lapsed | :released and later.follows(earlier, now)

  claim later == earlier or (earlier.stage is :reserved(_) and later.stage is :lapsed)
}

pub spec fn Deal.is_overdue(self, now: Moment) -> Bool {
  @stage is :asking(until) | :reserved(until) and until <= now
}

pub spec fn Deal.is_known_to(self, party: Party) -> Bool {
  :publisher(name) = party else return true
  name == @buyer or any turn, holder in @holders { turn <= @turns_over and holder.name == name }
}

pub spec fn Deal.may_be_amended_by(self, party: Party) -> Bool {
  @stage is :asking(_) and (party is :agency or party == :publisher(@buyer))
}

// A release or an amendment is forbidden if it's the wrong party that asks, and otherwise closed.
pub spec fn Deal.explains(self, reason: Rejection, by: Party, is_release: Bool) -> Bool {
  standing = @standing(by)
  is_forbidden = standing is :passed
    or if is_release { standing is :lost or @stage is :reserved(_) } else { @stage is :asking(_) }
  if is_forbidden { reason is :forbidden } else { reason.is_closed(standing.word()) }
}

// ## Changes

pub fn Deal.match_terms(edit self, by: Party, now: Moment) {
  // **Matching.** A holder can match exactly during its own turn, and then the deal is its own.
  claim succeeds == (old self).is_turn_of(by, now)
  claim if succeeds { by is :publisher(name) and @goes_to(name, now) }
  claim if succeeds { self == (old self).matched(now) }

  @check_turn(by, now)
  @stage = stage_for(none, @terms, now)
}

pub fn Deal.pass(edit self, by: Party, now: Moment) {
  // **Passing.** Only a holder can give up its turn, and then the very next one is asked.
  claim succeeds == (old self).is_turn_of(by, now)
  claim if succeeds { @begins_turn(old @turns_over + 1, now) }
  claim if succeeds { self == (old self).passed_on(now) }

  @check_turn(by, now)
  self = @after_turn(now)
}

// Returns whether there was a deadline to meet.
pub fn Deal.meet_deadline(edit self, now: Moment) -> Bool {
  // **Deadlines.** Nothing ends early, and however late this runs, it ends just one turn.
  claim match old @stage {
    :asking(until) if until <= now => result and @begins_turn(old @turns_over + 1, now)
    :reserved(until) if until <= now => result and @stage is :lapsed
    else => not result and self == old self
  }

  claim self == (old self).as_of(now)

  if not @is_due(now) { return false }
  if @stage is :asking(_) { self = @after_turn(now) } else { @stage = :lapsed }
  true
}

pub fn Deal.release(edit self, by: Party) {
  claim succeeds == (by is :publisher(name) and (old self).is_option_of(name))
  claim if succeeds { self == (old self).released() }

  standing = @standing(by)
  if standing is :passed | :lost { fail Rejection.forbidden }
  if @stage is not :reserved(_) { fail Rejection.closed(standing.word()) }
  if by != :publisher(@licensee()) { fail Rejection.forbidden }
  @stage = :released
}

pub fn Deal.extend(edit self, period: Period, now: Moment) {
  claim succeeds == (old self).may_be_extended(period, now)
  claim if succeeds { self == (old self).extended(period) }

  :reserved(until) = @stage else fail Rejection.closed(@stage.word())
  if until + period > now + max_period { fail Rejection.limit("an option ends 100 years from now") }

  @stage = :reserved(until + period)
}

pub fn Deal.check_amendable(self, by: Party) {
  claim succeeds == @may_be_amended_by(by)

  standing = @standing(by)
  if standing is :passed { fail Rejection.forbidden }
  if @stage is not :asking(_) { fail Rejection.closed(standing.word()) }
  if by is :publisher(name) and name != @buyer { fail Rejection.forbidden }
}

pub fn Deal.mark_replaced(edit self, by: Party) {
  claim succeeds == (old self).may_be_amended_by(by)
  claim if succeeds { self == (old self).replaced() }

  @check_amendable(by)
  @stage = :replaced
}

fn Deal.check_turn(self, by: Party, now: Moment) {
  if @stage is not :asking(_) or @is_due(now) or by != :publisher(@front()) {
    fail Rejection.out_of_turn
  }
}

fn Deal.after_turn(take self, now: Moment) -> Deal {
  require @stage is :asking(_)

  turns_over = @turns_over + 1
  Deal { ..self, turns_over, stage: stage_for(@holders.get(turns_over), @terms, now) }
}

// Asks the holder, or settles the deal if there's nobody to ask.
fn stage_for(next: Turn?, agreed: Terms, now: Moment) -> Stage {
  if next is some(holder) { return :asking(now + holder.window) }
  if agreed.kind is :option(length) { :reserved(now + length) } else { :granted }
}
