import ./desk { Desk, term }

test "accepting a grant is urgent only until its option's deadline, even if the timer is late" {
  var desk = Desk.new()
  expect desk.agree("dale", "option:1h usa en {term} 900") == "OK"
  desk.must("dale", "OFFER dune dale 1d exclusive usa en {term} 900")

  deadline = desk.now + 1h
  expect is_urgent(desk.state, :agency, :accept(Id(2)), deadline - 1ms)
  expect not is_urgent(desk.state, :agency, :accept(Id(2)), deadline)
}

test "room is owed for the notices of an open offer or a running deal, and for no others" {
  var desk = Desk.new()
  desk.must("agent", "REFUSAL dune birch:1h cedar:1h")
  desk.must("ash", "OFFER dune ash 1h option:1d usa en {term} 900")
  expect bytes_owed(desk.state) == 2 * 128

  for (who, line, notices_to_come) in [
    ("agent", "ACCEPT 1", 8),
    ("birch", "PASS 1", 5),
    ("cedar", "MATCH 1", 2),
    ("cedar", "RELEASE 1", 0),
  ] {
    desk.must(who, line)
    latest = desk.notices("agent").last() else panic("the agency wasn't told")
    expect bytes_owed(desk.state) == notices_to_come * (2 * latest.size + 200)
  }
}
