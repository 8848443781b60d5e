// These break the rules in `State.rules` on purpose, which no command does.
import ./desk { Desk }

fn is_allowed(before: State, after: State) -> Bool {
  var tx = saved_state.fake_tx("", Moment.epoch())
  saved_state.run_rules(before, after, edit tx)
  tx.broken_rule is none
}

test "a grant can't be dropped, and a closed offer can't be opened again" {
  var real = Desk.new()
  real.must("ash", "OFFER dune ash 1h exclusive usa en 2027-01-01 2027-12-31 1")
  offered = copy real.state
  real.must("agent", "ACCEPT 1")
  granted = real.state

  expect is_allowed(offered, granted)
  expect not is_allowed(granted, State { ..copy granted, register: copy offered.register })
  expect not is_allowed(granted, State { ..copy granted, offers: copy offered.offers })
}

test "a grant can't be given other terms, or another holder" {
  var real = Desk.new(), forged = Desk.new()
  expect real.agree("ash", "exclusive usa en 2027-01-01 2027-12-31 1") == "OK"
  (buyer, last_day) = each(("birch", "2027-12-31"), ("ash", "2027-12-30"))
  expect forged.agree(buyer, "exclusive usa en 2027-01-01 {last_day} 1") == "OK"

  granted = real.state
  expect not is_allowed(granted, State { ..copy granted, register: copy forged.state.register })
}

test "a notice can't be taken back" {
  var real = Desk.new()
  quiet = copy real.state
  real.must("ash", "OFFER dune ash 1h exclusive usa en 2027-01-01 2027-12-31 1")
  offered = real.state

  expect is_allowed(quiet, offered)
  expect not is_allowed(offered, State { ..copy offered, notices: copy quiet.notices })
}
