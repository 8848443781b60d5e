import ./desk { Desk }

test "an agent ranks a title's holders, and replaces or clears the list" {
  var desk = Desk.new()
  expect desk.send("agent", "REFUSAL dune cedar:2d birch:90m") == "OK"
  expect desk.send("agent", "HOLDERS dune") == "OK 2\ncedar:2d\nbirch:1h30m0s"
  expect desk.send("agent", "HOLDERS emma") == "OK 0"

  expect desk.send("agent", "REFUSAL dune none") == "OK"
  expect desk.send("agent", "HOLDERS dune") == "OK 0"
}

test "a list of holders has to make sense" {
  var desk = Desk.new()
  expect desk.send("agent", "REFUSAL dune ash:1h birch:1h ash:2h")
    == "ERR malformed expected each holder once"
  expect desk.send("agent", "REFUSAL dune elm:1h") == "ERR missing there's no publisher elm"
  expect desk.send("agent", "REFUSAL kim ash:1h") == "ERR missing there's no title kim"
  for line in ["REFUSAL dune", "REFUSAL dune ash", "REFUSAL dune ash:0s"] {
    expect desk.send("agent", line).starts_with("ERR malformed")
  }
}

test "a publisher can't set or read the holders" {
  var desk = Desk.new()
  line = each("REFUSAL dune ash:1h", "HOLDERS dune")
  expect desk.send("ash", line) == "ERR forbidden that isn't yours to do"
}
