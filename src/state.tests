// These break the rules in `State.rules` on purpose, which no command does.
import ./desk { Desk }

fn is_allowed(before: State, after: State) -> Bool {
  var tx = saved_state.fake_tx("", Moment.epoch())
  saved_state.run_rules(before, after, edit tx)
  tx.broken_rule is none
}

test "a grant can't be dropped, and a closed offer can't be opened again" {
  var real = Desk.new()
  real.must("ash", "OFFER dune ash 1h exclusive usa en 2027-01-01 2027-12-31 1")
  offered = copy real.state
  real.must("agent", "ACCEPT 1")
  granted = real.state

  expect is_allowed(offered, granted)
  expect not is_allowed(granted, State { ..copy granted, register: copy offered.register })
  expect not is_allowed(granted, State { ..copy granted, offers: copy offered.offers })
}
