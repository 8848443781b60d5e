// One agreed deal, and the stages that it goes through. Its id is that of the accepted offer.
import server/store
import ./names { Name, Party }
import ./rejection { Rejection }
import ./terms { Terms }

// The passing of a deadline is saved as a new stage, so setting the clock back revives nothing.
pub type Stage =
  | granted
  | reserved(until: Moment)  // It's a live option.
  | lapsed
  | released

pub fn Stage.word(self) -> Str {
  match self {
    :granted => "granted"
    :reserved(_) => "reserved"
    :lapsed => "lapsed"
    :released => "released"
  }
}

pub type Deal {
  pub readonly title: Name,
  pub readonly buyer: Name,
  pub readonly terms: Terms,
  pub readonly stage: Stage,
}
  where (stage is not :granted or terms.kind is not :option(_))
    and (stage is not :reserved(_) or terms.kind is :option(_))

pub Deal is store.Row, Equal

pub fn Deal.new(title: Name, buyer: Name, agreed: Terms, now: Moment) -> Deal {
  Deal { title, buyer, terms: agreed, stage: settled_stage(agreed, now) }
}

fn settled_stage(agreed: Terms, now: Moment) -> Stage {
  if agreed.kind is :option(length) { :reserved(now + length) } else { :granted }
}

pub fn Deal.deadline(self) -> Moment? {
  if @stage is :reserved(until) { until } else { none }
}

pub fn Deal.is_due(self, now: Moment) -> Bool { @deadline() is some(until) and until <= now }

pub fn Deal.is_binding(self) -> Bool { @stage is :granted | :reserved(_) }

// Returns whether `newcomer` may have rights that this deal has too.
pub fn Deal.makes_room_for(self, newcomer: Deal) -> Bool {
  are_both_shared = @terms.kind is :nonexclusive and newcomer.terms.kind is :nonexclusive
  is_own_option = @stage is :reserved(_) and @buyer == newcomer.buyer
  are_both_shared or is_own_option
}

pub fn Deal.meet_deadline(edit self, now: Moment) {
  require @is_due(now)

  @stage = :lapsed
}

pub fn Deal.release(edit self, by: Party) {
  if @stage is not :reserved(_) { fail Rejection.closed(@stage.word()) }
  if by != :publisher(@buyer) { fail Rejection.forbidden }
  @stage = :released
}
