import ./desk { Desk, term }
import ./replies { forbidden }

const grant = "exclusive usa en {term}"

test "a counteroffer closes the offer, and goes the other way" {
  var desk = Desk.new()
  expect desk.send("ash", "OFFER dune ash 1h {grant} 100") == "OK 1"
  expect desk.send("agent", "COUNTER 1 2d {grant} 150") == "OK 2"
  expect desk.send("ash", "OFFERS")
    == "OK 1\noffer 2 open to ash 1970-01-03T00:00:00.000Z new dune {grant} 150"
  expect desk.send("agent", "SHOW 1")
    == "OK 1\noffer 1 countered from ash 1970-01-01T01:00:00.000Z new dune {grant} 100"
  expect desk.send("agent", "ACCEPT 1") == "ERR closed countered"
  expect desk.send("agent", "DECLINE 1") == "ERR closed countered"
}

test "only the recipient answers an offer, and only the sender withdraws it" {
  var desk = Desk.new()
  desk.must("agent", "OFFER dune ash 1h {grant} 100")
  expect desk.send("agent", "ACCEPT 1") == forbidden
  expect desk.send("agent", "DECLINE 1") == forbidden
  expect desk.send("agent", "COUNTER 1 1h {grant} 90") == forbidden
  expect desk.send("ash", "WITHDRAW 1") == forbidden
  expect desk.send("birch", "OFFER dune ash 1h {grant} 1") == forbidden

  expect desk.send("agent", "WITHDRAW 1") == "OK"
  expect desk.send("ash", "DECLINE 1") == "ERR closed withdrawn"
}

test "a rival can't see or touch an offer" {
  var desk = Desk.new()
  desk.must("ash", "OFFER dune ash 1h {grant} 100")
  expect desk.send("birch", "OFFERS") == "OK 0"
  for line in ["SHOW 1", "ACCEPT 1", "DECLINE 1", "WITHDRAW 1", "COUNTER 1 1h {grant} 1"] {
    expect desk.send("birch", line) == "ERR missing there's no offer 1"
  }
}

test "an offer can be answered up to its deadline, and not at it" {
  var desk = Desk.new()
  for _ in 0..2 { desk.must("ash", "OFFER dune ash 1h {grant} 100") }
  desk.now += 1h - 1ms
  expect desk.send("agent", "DECLINE 1") == "OK"
  desk.now += 1ms
  expect desk.send("agent", "ACCEPT 2") == "ERR closed expired"
  expect desk.send("agent", "DECLINE 2") == "ERR closed expired"
}

test "an offer stays open from a second to a hundred years" {
  var desk = Desk.new()
  for period in ["1s", "100y"] { desk.must("ash", "OFFER dune ash {period} {grant} 1") }
  for period in ["999ms", "-1h", "101y", "soon"] {
    expect desk.send("ash", "OFFER dune ash {period} {grant} 1").starts_with("ERR malformed")
  }
}

test "a publisher's quota is for one title, and a counteroffer over it leaves the offer open" {
  var desk = Desk.new()
  for _ in 0..max_offers_per_title { desk.must("ash", "OFFER dune ash 1h {grant} 1") }
  expect desk.send("agent", "OFFER dune ash 1h {grant} 2") == "OK 1001"
  expect desk.send("ash", "COUNTER 1001 1h {grant} 1")
    == "ERR limit a publisher makes 1000 offers on a title at most"
  desk.must("ash", "DECLINE 1001")
  desk.must("ash", "OFFER emma ash 1h {grant} 1")
  desk.must("birch", "OFFER dune birch 1h {grant} 1")
}

test "a rival's offers take up no room in a page" {
  var desk = Desk.new()
  for _ in 0..101 {
    for name in ["birch", "ash"] { desk.must(name, "OFFER dune {name} 1h {grant} 1") }
  }

  first_page = desk.send("ash", "OFFERS")
  expect first_page.starts_with("OK 100\noffer 2 open") and not first_page.contains("birch")
  expect desk.send("ash", "OFFERS 200")
    == "OK 1\noffer 202 open from ash 1970-01-01T01:00:00.000Z new dune {grant} 1"
}

test "a publisher's room is for all titles, and using it up stops only its own new offers" {
  set_time_limit(120s)
  var desk = Desk.new()
  desk.must("agent", "REFUSAL dune birch:1h")
  expect desk.agree("ash", "{grant} 1") == "OK"
  desk.must("agent", "TERRITORY t1 world")
  for depth in 2..=15 { desk.must("agent", "TERRITORY t{depth} t{depth - 1}") }
  deepest = desk.define_territories(256, "t15")

  // Each counts as 1,000 + 64 * 256 * 17 bytes, so the 358th is the one that reaches 100 MB.
  largest = "exclusive {deepest.join(",")} all {term} 1"
  for _ in 0..358 { desk.must("ash", "OFFER emma ash 1h {largest}") }
  desk.must("ash", "WITHDRAW 2")

  expect desk.send("agent", "OFFER emma ash 1h {grant} 1") == "OK 360"
  for start in ["OFFER dune ash", "COUNTER 360", "AMEND 1"] {
    expect desk.send("ash", "{start} 1h {grant} 1")
      == "ERR limit a publisher's offers take up 100 MB at most"
  }

  desk.must("ash", "ACCEPT 360")
  desk.must("birch", "OFFER emma birch 1h {largest}")
}

test "a language that's left out takes up as much of that room as one that's listed" {
  var desk = Desk.new()
  languages = each("en,fr,es", "all-en-fr-es")
  desk.must("ash", "OFFER dune ash 1h exclusive world {languages} {term} 1")
  expect desk.state.offers.rows.sum_by(it => it.footprint_of, "ash") == 1_000 + 64 * (1 + 3)
}
