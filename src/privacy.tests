// What a publisher can find out from a rejection.
import ./desk { Desk, term }
import ./replies { forbidden, out_of_turn }

// Returns the rejection that a party gets for each thing that it could ask about deal 1.
fn Desk.probe(edit self, who: Str) -> List<Text> {
  lines: [Str] = ["RELEASE 1", "AMEND 1 1h exclusive usa en {term} 1", "MATCH 1", "PASS 1"]
  var replies = List<Text>()
  for line in lines { replies.push(@send(who, line)) }
  replies
}

test "a holder who has passed can't find out what became of the deal" {
  var desk = Desk.with_holders()
  expect desk.agree("ash", "{each("option:9d", "exclusive")} usa en {term} 1") == "OK"
  desk.must("ash", "AMEND 1 1h exclusive usa en {term} 2")
  desk.must("birch", "PASS 1")
  expected: List<Text> = [forbidden, forbidden, out_of_turn, out_of_turn]
  expect desk.probe("birch") == expected

  (who, line) = each(("cedar", "PASS 1"), ("cedar", "MATCH 1"), ("agent", "ACCEPT 2"))
  desk.must(who, line)
  expect desk.probe("birch") == expected

  if each(true, false) {
    for name in ["ash", "cedar"] { _ = desk.send(name, "RELEASE 1") }
  } else {
    desk.now += 1000h
  }

  expect desk.probe("birch") == expected
}

test "a buyer who lost an option can't find out when it ends" {
  var desk = Desk.with_holders()
  expect desk.agree("ash", "option:30m usa en {term} 1") == "OK"
  desk.must("agent", "AMEND 1 1h exclusive usa en {term} 2")
  expect desk.send("ash", "RELEASE 1") == "ERR closed waiting"
  desk.must("birch", "MATCH 1")
  expected: List<Text> = [forbidden, "ERR closed lost", out_of_turn, out_of_turn]
  expect desk.probe("ash") == expected
  expect desk.send("ash", "ACCEPT 2") == "ERR closed lost"

  if each(true, false) { desk.must("birch", "RELEASE 1") } else { desk.now += 30m }
  expect desk.probe("ash") == expected
  expect desk.send("ash", "ACCEPT 2") == "ERR closed lost"
}
