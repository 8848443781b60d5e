// The rejections that several files of tests expect, written out apart from rejection.stet.

pub const forbidden = "ERR forbidden that isn't yours to do"
pub const out_of_turn = "ERR turn it isn't your turn"

pub fn under_option(id: Int) -> Text {
  "ERR conflict deal {id} was agreed under its buyer's option"
}

pub fn renewal(id: Int) -> Text {
  "ERR conflict deal {id} is the buyer's option and the offer would renew it; "
    + "the buyer can release it first"
}
