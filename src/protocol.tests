import ./desk { Desk }

const valid_lines: [Str] = [
  "TERRITORY malta europe",
  "REFUSAL dune birch:1h cedar:2h",
  "REFUSAL dune birch:1h:europe-france,usa:all-en cedar:2h",
  "OFFER dune ash 1h option:2d europe-france,usa en,fr 2027-01-01 2027-12-31 5",
  "COUNTER 2 1h exclusive usa all 2027-01-01 2027-12-31 5",
  "AMEND 1 1h nonexclusive usa en 2027-01-01 2027-12-31 5",
  "ACCEPT 2",
  "MATCH 1",
  "EXTEND 1 14d",
  "DEALS 0",
  "TITLES dune",
]

test "a request with any one word replaced gets a one-line rejection or goes through" (
  which: u8,
  position: u8,
  word: Text,
) {
  var desk = Desk.new()
  desk.must("agent", "REFUSAL dune birch:1h")
  expect desk.agree("ash", "exclusive spain en 2027-01-01 2027-12-31 5") == "OK"
  desk.must("ash", "OFFER dune ash 1h exclusive usa en 2027-01-01 2027-12-31 5")

  var words = valid_lines[Int(which) % valid_lines.size].words().map(original => "{original}")
  words[Int(position) % words.size] = word
  reply = desk.send(each("agent", "ash"), words.join(" "))
  expect reply.starts_with("OK") or (reply.starts_with("ERR ") and not reply.contains("\n"))
}

test "a request of the wrong shape is told what was expected" {
  var desk = Desk.new()
  terms = "kind territories languages first-day last-day price"
  (line, expected) = each(
    ("OFFER dune ash", "OFFER title publisher open-for {terms}"),
    ("OFFER dune ash 7d", terms),
    ("AMEND 1", "AMEND id open-for {terms}"),
    ("ACCEPT 1 2", "ACCEPT id"),
    ("ACCEPT x", "an id in digits"),
    ("DEALS 1 2", "DEALS [after]"),
  )
  expect desk.send("ash", line) == "ERR malformed expected {expected}"
}
