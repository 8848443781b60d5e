// How a deal is put to its holders in turn, and amended meanwhile.
import ./desk { Desk, term }
import ./names { Id }
import ./negotiation
import ./replies { forbidden, out_of_turn }

test "the holders are asked in order, and the buyer gets a deal that they all pass" {
  var desk = Desk.with_holders()
  expect desk.agree("ash", "exclusive usa en {term} 100") == "OK"
  expect desk.send("birch", "DEALS")
    == "OK 1\ndeal 1 asking birch 1970-01-01T01:00:00.000Z dune exclusive usa en {term} 100"
  expect desk.send("ash", "DEALS") == "OK 1\ndeal 1 waiting - - dune exclusive usa en {term} 100"
  expect desk.send("cedar", "MATCH 1") == "ERR missing there's no deal 1"
  for who in ["ash", "agent"] { expect desk.send(who, "PASS 1") == out_of_turn }
  expect desk.heard("cedar", 1) == []

  desk.must("birch", "PASS 1")
  expect desk.send("birch", "MATCH 1") == out_of_turn
  desk.must("cedar", "PASS 1")
  expect desk.heard("ash", 1) == ["waiting", "granted"]
  expect desk.heard("agent", 1) == ["asking", "asking", "granted"]
  for holder in ["birch", "cedar"] { expect desk.heard(holder, 1) == ["asking", "passed"] }
}

test "a holder who matches gets the deal, and those behind it are never asked" {
  var desk = Desk.with_holders()
  expect desk.agree("ash", "exclusive usa en {term} 100") == "OK"
  desk.must("birch", "MATCH 1")
  expect desk.send("birch", "DEALS")
    == "OK 1\ndeal 1 granted birch - dune exclusive usa en {term} 100"
  expect desk.heard("ash", 1) == ["waiting", "lost"]
  expect desk.heard("cedar", 1) == []
}

test "a turn ends at its deadline, and the next one is whole however late it starts" {
  var desk = Desk.with_holders()
  expect desk.agree("ash", "exclusive usa en {term} 100") == "OK"
  desk.now += 1h
  expect desk.send("birch", "MATCH 1") == out_of_turn

  desk.now += 1000h
  negotiation.meet_deadline(edit desk.state, Id(1), desk.now)
  desk.now += 2h - 1ms
  expect desk.send("cedar", "MATCH 1") == "OK"
}

test "a buyer who holds first refusal waits only for the holders ahead of it" {
  var desk = Desk.with_holders()
  expect desk.agree("birch", "nonexclusive usa en {term} 1") == "OK"
  expect desk.heard("birch", 1) == ["granted"]

  expect desk.agree("cedar", "nonexclusive usa en {term} 1") == "OK"
  desk.must("birch", "PASS 2")
  expect desk.heard("cedar", 2) == ["waiting", "granted"]
}

test "a waiting deal keeps out an exclusive one on the same rights, even its own buyer's" {
  var desk = Desk.with_holders()
  expect desk.agree("ash", "{each("exclusive", "option:9d")} usa en {term} 1") == "OK"
  expect desk.agree(each("ash", "birch", "dale"), "exclusive usa en {term} 2")
    == "ERR conflict deal 1 is asking and covers usa in en on 2028-01-01"
}

test "two non-exclusive deals on the same rights can wait at once, and each is settled by itself" {
  var desk = Desk.with_holders("birch:2d")
  wanted = "nonexclusive uk en {term} 900"
  for buyer in ["ash", "cedar"] { expect desk.accept_from(buyer, wanted) == "OK" }

  asking = "asking birch 1970-01-03T00:00:00.000Z dune {wanted}"
  expect desk.send("birch", "DEALS") == "OK 2\ndeal 1 {asking}\ndeal 2 {asking}"
  for line in ["MATCH 1", "PASS 2"] { expect desk.send("birch", line) == "OK" }
  expect desk.send("ash", "DEALS") == "OK 1\ndeal 1 lost - - dune {wanted}"
  expect desk.send("birch", "DEALS") == "OK 1\ndeal 1 granted birch - dune {wanted}"
  expect desk.send("cedar", "DEALS") == "OK 1\ndeal 2 granted cedar - dune {wanted}"
}

test "a deal keeps the holders that it was agreed with" {
  var desk = Desk.with_holders()
  expect desk.agree("ash", "exclusive usa en {term} 1") == "OK"
  desk.set_holders("dale:1h")
  desk.must("birch", "PASS 1")
  expect desk.heard("cedar", 1) == ["asking"]
  expect desk.heard("dale", 1) == []
}

test "changing a deal means asking every holder again, and the old terms can't be matched" {
  var desk = Desk.with_holders()
  expect desk.agree("ash", "exclusive usa en {term} 100") == "OK"
  desk.must("birch", "PASS 1")
  expect desk.send("ash", "AMEND 1 1h exclusive usa en {term} 80") == "OK 2"
  expect desk.send("agent", "COUNTER 2 1h exclusive usa en {term} 90") == "OK 3"
  expect desk.send("ash", "OFFERS").ends_with(" amends:1 dune exclusive usa en {term} 90")
  desk.must("ash", "ACCEPT 3")

  expect desk.heard("cedar", 1) == ["asking", "replaced"]
  expect desk.send("cedar", "MATCH 1") == out_of_turn
  expect desk.send("cedar", "MATCH 3") == "ERR missing there's no deal 3"
  desk.must("birch", "MATCH 3")
  expect desk.send("birch", "DEALS")
    == "OK 1\ndeal 3 granted birch - dune exclusive usa en {term} 90"
}

test "one side can't stop a holder from matching by offering a change" {
  var desk = Desk.with_holders()
  expect desk.agree("ash", "exclusive usa en {term} 100") == "OK"
  expect desk.send("birch", "AMEND 1 1h exclusive usa en {term} 1") == forbidden
  desk.must("ash", "AMEND 1 1h exclusive usa en {term} 200")
  desk.must("birch", "MATCH 1")
  expect desk.send("agent", "ACCEPT 2") == "ERR closed granted"
  expect desk.send("agent", "AMEND 1 1h exclusive usa en {term} 300") == "ERR closed granted"
}

test "a change that conflicts leaves the deal and its round as they were" {
  var desk = Desk.with_holders()
  expect desk.agree("birch", "exclusive france en {term} 1") == "OK"
  expect desk.agree("ash", "exclusive usa en {term} 100") == "OK"
  desk.must("ash", "AMEND 2 1h exclusive world en {term} 200")
  expect desk.send("agent", "ACCEPT 3").starts_with("ERR conflict deal 1 is granted")
  expect desk.send("birch", "MATCH 2") == "OK"
}
