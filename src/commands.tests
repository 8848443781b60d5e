import ./desk { Desk }

test "accepting a grant serves an option only until its deadline, even if the timer is late" {
  var desk = Desk.new()
  usa = "usa en 2028-01-01 2032-12-31 900"
  expect desk.agree("dale", "option:1h {usa}") == "OK"
  desk.must("dale", "OFFER dune dale 1d exclusive {usa}")

  deadline = desk.now + 1h
  expect serves_option(desk.state, :agency, :accept(Id(2)), deadline - 1ms)
  expect not serves_option(desk.state, :agency, :accept(Id(2)), deadline)
}
