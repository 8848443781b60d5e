import ./desk { Desk, term }
import ./names { Id }
import ./negotiation

const out_of_turn = "ERR turn it isn't your turn"

test "the holders are asked in order, and the buyer gets a deal that they all pass" {
  var desk = Desk.with_holders()
  expect desk.agree("ash", "exclusive usa en {term} 100") == "OK"
  expect desk.send("birch", "DEALS")
    == "OK 1\ndeal 1 asking birch 1970-01-01T01:00:00.000Z dune exclusive usa en {term} 100"
  expect desk.send("ash", "DEALS") == "OK 1\ndeal 1 waiting - - dune exclusive usa en {term} 100"
  expect desk.send("cedar", "MATCH 1") == "ERR missing there's no deal 1"
  for who in ["ash", "agent"] { expect desk.send(who, "PASS 1") == out_of_turn }
  expect desk.heard("cedar", 1) == []

  desk.must("birch", "PASS 1")
  expect desk.send("birch", "MATCH 1") == out_of_turn
  desk.must("cedar", "PASS 1")
  expect desk.heard("ash", 1) == ["waiting", "granted"]
  expect desk.heard("agent", 1) == ["asking", "asking", "granted"]
  for holder in ["birch", "cedar"] { expect desk.heard(holder, 1) == ["asking", "passed"] }
}

test "a holder who matches gets the deal, and those behind it are never asked" {
  var desk = Desk.with_holders()
  expect desk.agree("ash", "exclusive usa en {term} 100") == "OK"
  desk.must("birch", "MATCH 1")
  expect desk.send("birch", "DEALS")
    == "OK 1\ndeal 1 granted birch - dune exclusive usa en {term} 100"
  expect desk.heard("ash", 1) == ["waiting", "lost"]
  expect desk.heard("cedar", 1) == []
}

test "a turn ends at its deadline, and the next one is whole however late it starts" {
  var desk = Desk.with_holders()
  expect desk.agree("ash", "exclusive usa en {term} 100") == "OK"
  desk.now += 1h
  expect desk.send("birch", "MATCH 1") == out_of_turn

  desk.now += 1000h
  negotiation.meet_deadline(edit desk.state, Id(1), desk.now)
  desk.now += 2h - 1ms
  expect desk.send("cedar", "MATCH 1") == "OK"
}

test "a buyer who holds first refusal waits only for the holders ahead of it" {
  var desk = Desk.with_holders()
  expect desk.agree("birch", "nonexclusive usa en {term} 1") == "OK"
  expect desk.heard("birch", 1) == ["granted"]

  expect desk.agree("cedar", "nonexclusive usa en {term} 1") == "OK"
  desk.must("birch", "PASS 2")
  expect desk.heard("cedar", 2) == ["waiting", "granted"]
}

test "a deal holds its rights against everyone while the holders are asked" {
  var desk = Desk.with_holders()
  expect desk.agree("ash", "{each("exclusive", "option:9d")} usa en {term} 1") == "OK"
  expect desk.agree(each("ash", "birch", "dale"), "exclusive usa en {term} 2")
    == "ERR conflict deal 1 is asking and covers usa in en on 2028-01-01"
}

test "two non-exclusive deals on the same rights can wait at once, and each is settled by itself" {
  var desk = Desk.with_holders("birch:2d")
  wanted = "nonexclusive uk en {term} 900"
  for buyer in ["ash", "cedar"] { expect desk.accept_from(buyer, wanted) == "OK" }

  asking = "asking birch 1970-01-03T00:00:00.000Z dune {wanted}"
  expect desk.send("birch", "DEALS") == "OK 2\ndeal 1 {asking}\ndeal 2 {asking}"
  for line in ["MATCH 1", "PASS 2"] { expect desk.send("birch", line) == "OK" }
  expect desk.send("ash", "DEALS") == "OK 1\ndeal 1 lost - - dune {wanted}"
  expect desk.send("birch", "DEALS") == "OK 1\ndeal 1 granted birch - dune {wanted}"
  expect desk.send("cedar", "DEALS") == "OK 1\ndeal 2 granted cedar - dune {wanted}"
}

test "a deal keeps the holders that it was agreed with" {
  var desk = Desk.with_holders()
  expect desk.agree("ash", "exclusive usa en {term} 1") == "OK"
  desk.set_holders("dale:1h")
  desk.must("birch", "PASS 1")
  expect desk.heard("cedar", 1) == ["asking"]
  expect desk.heard("dale", 1) == []
}

test "the holders are asked about an option and again about its grant, but it keeps them out" {
  var desk = Desk.with_holders()
  expect desk.agree("ash", "option:30m usa en {term} 1") == "OK"
  desk.now += 59m
  for holder in ["birch", "cedar"] { desk.must(holder, "PASS 1") }

  expect desk.agree("ash", "exclusive usa en {term} 100") == "OK"
  desk.now += 30m - 1ms
  expect desk.send("birch", "MATCH 2") == under_option(2)
  expect desk.send("ash", "DEALS").starts_with("OK 2\ndeal 1 reserved ash 1970-01-01T01:29:00.000Z")
  desk.now += 1ms
  expect desk.send("birch", "MATCH 2") == under_option(2)
}

test "a holder who matches an option has the option" {
  var desk = Desk.with_holders()
  expect desk.agree("ash", "option:9d usa en {term} 1") == "OK"
  desk.must("birch", "MATCH 1")
  expect desk.send("ash", "RELEASE 1") == "ERR forbidden that isn't yours to do"
  expect desk.agree("ash", "exclusive usa en {term} 1")
    .starts_with("ERR conflict deal 1 is reserved")
  expect desk.agree("birch", "exclusive usa en {term} 1") == "OK"
}

test "a holder who matches an option and releases it is asked about the next one too" {
  var desk = Desk.with_holders("birch:2d")
  wanted = "option:30d uk en {term} 900"
  expect desk.accept_from("ash", wanted) == "OK"
  for line in ["MATCH 1", "RELEASE 1"] { expect desk.send("birch", line) == "OK" }
  expect desk.accept_from("ash", wanted) == "OK"

  expect desk.send("ash", "DEALS")
    == "OK 2\ndeal 1 lost - - dune {wanted}\ndeal 2 waiting - - dune {wanted}"
  expect desk.send("birch", "DEALS")
    == "OK 2\ndeal 1 released birch - dune {wanted}\n"
      + "deal 2 asking birch 1970-01-03T00:00:00.000Z dune {wanted}"
}

test "changing a deal means asking every holder again, and the old terms can't be matched" {
  var desk = Desk.with_holders()
  expect desk.agree("ash", "exclusive usa en {term} 100") == "OK"
  desk.must("birch", "PASS 1")
  expect desk.send("ash", "AMEND 1 1h exclusive usa en {term} 80") == "OK 2"
  expect desk.send("agent", "COUNTER 2 1h exclusive usa en {term} 90") == "OK 3"
  expect desk.send("ash", "OFFERS").ends_with(" amends:1 dune exclusive usa en {term} 90")
  desk.must("ash", "ACCEPT 3")

  expect desk.heard("cedar", 1) == ["asking", "replaced"]
  expect desk.send("cedar", "MATCH 1") == out_of_turn
  expect desk.send("cedar", "MATCH 3") == "ERR missing there's no deal 3"
  desk.must("birch", "MATCH 3")
  expect desk.send("birch", "DEALS")
    == "OK 1\ndeal 3 granted birch - dune exclusive usa en {term} 90"
}

test "one side can't stop a holder from matching by offering a change" {
  var desk = Desk.with_holders()
  expect desk.agree("ash", "exclusive usa en {term} 100") == "OK"
  expect desk.send("birch", "AMEND 1 1h exclusive usa en {term} 1")
    == "ERR forbidden that isn't yours to do"
  desk.must("ash", "AMEND 1 1h exclusive usa en {term} 200")
  desk.must("birch", "MATCH 1")
  expect desk.send("agent", "ACCEPT 2") == "ERR closed granted"
  expect desk.send("agent", "AMEND 1 1h exclusive usa en {term} 300") == "ERR closed granted"
}

test "a change that conflicts leaves the deal and its round as they were" {
  var desk = Desk.with_holders()
  expect desk.agree("birch", "exclusive france en {term} 1") == "OK"
  expect desk.agree("ash", "exclusive usa en {term} 100") == "OK"
  desk.must("ash", "AMEND 2 1h exclusive world en {term} 200")
  expect desk.send("agent", "ACCEPT 3").starts_with("ERR conflict deal 1 is granted")
  expect desk.send("birch", "MATCH 2") == "OK"
}

// ## Deals that overlap their buyer's option

const one_holder = "birch:48h"
const two_holders = "birch:48h cedar:48h"

fn beyond_option(id: Int) -> Text {
  "ERR conflict deal {id} is the buyer's option and the offer reaches beyond it; "
    + "the buyer can offer for the rest separately or release the option"
}

test "an offer that reaches beyond its buyer's option stays open until the option ends" {
  var desk = Desk.with_option(one_holder)
  expect desk.accept_from("ash", "exclusive world en {term} 500") == beyond_option(1)
  expect desk.send("ash", "SHOW 2").starts_with("OK 1\noffer 2 open")
  expect desk.heard("birch", 2) == []

  desk.now += 24h * 90 - 1ms
  expect desk.send("agent", "ACCEPT 2") == beyond_option(1)
  is_released = each(true, false)
  if is_released { desk.must("ash", "RELEASE 1") } else { desk.now += 1ms }
  desk.must("agent", "ACCEPT 2")
  desk.must("birch", "MATCH 2")
  expect desk.heard("birch", 2) == ["asking", "granted"]
}

test "a change that reaches beyond the buyer's option leaves the deal and its round as they were" {
  var desk = Desk.with_option(one_holder)
  expect desk.accept_from("ash", "exclusive usa en {term} 500") == "OK"
  desk.now += 1h
  desk.must("ash", "AMEND 2 1h exclusive usa,uk en {term} 500")
  expect desk.send("agent", "ACCEPT 3") == beyond_option(1)
  expect desk.send("birch", "DEALS")
    == "OK 1\ndeal 2 asking birch 1970-01-03T00:00:00.000Z dune exclusive usa en {term} 500"
  desk.must("birch", "MATCH 2")
}

test "a buyer can offer for its option and for the rest separately" {
  var desk = Desk.with_option(one_holder)
  for area in ["uk", "world-uk"] {
    expect desk.accept_from("ash", "exclusive {area} en {term} 500") == "OK"
  }

  expect desk.send("birch", "MATCH 2") == under_option(2)
  desk.must("birch", "MATCH 3")
  desk.must("birch", "PASS 2")
  expect desk.heard("ash", 2) == ["waiting", "granted"]
}

test "no kind of deal may reach beyond the option, in territory, language or term" {
  var desk = Desk.with_option(one_holder)
  wanted = each(
    "exclusive uk en,fr {term}",
    "exclusive uk all {term}",
    "exclusive uk en 2028-01-01 2033-01-01",
    "exclusive uk en 2027-12-31 2032-12-31",
    "nonexclusive uk,usa en {term}",
    "option:30d world en {term}",
  )
  expect desk.accept_from("ash", "{wanted} 500") == beyond_option(1)
}

test "a grant inside the option is accepted, and the holder is asked" {
  var desk = Desk.with_option(one_holder)
  wanted = each(
    "exclusive uk-scotland,scotland en {term}",
    "exclusive scotland en 2029-01-01 2029-12-31",
    "nonexclusive uk en {term}",
  )
  expect desk.accept_from("ash", "{wanted} 500") == "OK"
  expect desk.heard("birch", 2) == ["asking"]
}

test "an option goes by what it covers, however it's written" {
  (reserved, wanted, expected) = each(
    ("uk-scotland", "uk", beyond_option(1)),
    ("uk-scotland,scotland", "uk", "OK"),
    ("uk,usa", "world", beyond_option(1)),
    ("uk,usa,europe-uk", "world", beyond_option(1)),
  )
  var desk = Desk.with_option(one_holder, rights: "{reserved} en")
  expect desk.accept_from("ash", "exclusive {wanted} en {term} 500") == expected
}

test "all languages are more than a list of every one that's defined" {
  var desk = Desk.with_option(one_holder)
  expect desk.accept_from("ash", "option:90d usa en,es,fr {term} 500") == "OK"
  desk.must("birch", "PASS 2")
  expect desk.accept_from("ash", "exclusive usa all {term} 500") == beyond_option(2)
}

test "a deal with no holder to ask may reach beyond its buyer's option" {
  var desk = Desk.with_option(one_holder)
  desk.set_holders(each("none", "ash:48h birch:48h"))
  expect desk.accept_from("ash", "exclusive world en {term} 500") == "OK"
  expect desk.heard("ash", 2) == ["granted"]
}

test "two options don't add up to one" {
  var desk = Desk.with_option(one_holder)
  expect desk.accept_from("ash", "option:90d usa en {term} 500") == "OK"
  desk.must("birch", "PASS 2")
  expect desk.accept_from("ash", "exclusive uk,usa en {term} 500") == beyond_option(1)
  for area in ["uk", "usa"] {
    expect desk.accept_from("ash", "exclusive {area} en {term} 500") == "OK"
  }
}

test "a conflict with another deal is reported before the buyer's option" {
  var desk = Desk.with_option(one_holder)
  expect desk.agree("birch", "exclusive usa en {term} 1") == "OK"
  expect desk.accept_from("ash", "exclusive world en {term} 500")
    == "ERR conflict deal 2 is granted and covers usa in en on 2028-01-01"
}

test "an option that was won by matching limits its holder too, on that title alone" {
  var desk = Desk.with_holders()
  expect desk.agree("ash", "option:9d usa en {term} 1") == "OK"
  desk.must("birch", "PASS 1")
  desk.must("cedar", "MATCH 1")
  expect desk.agree("cedar", "exclusive world en {term} 1") == beyond_option(1)

  desk.must("agent", "REFUSAL emma birch:1h")
  expect desk.agree("cedar", "exclusive world en {term} 1", title: "emma") == "OK"
}

test "a deal need lie inside just one option, even if it reaches beyond an earlier one" {
  var desk = Desk.with_option(one_holder)
  desk.set_holders("none")
  expect desk.accept_from("ash", "option:90d world en {term} 500") == "OK"
  desk.set_holders("birch:48h")
  expect desk.accept_from("ash", "exclusive world en {term} 500") == "OK"

  desk.must("ash", "RELEASE 2")
  expect desk.send("birch", "MATCH 3") == under_option(3)
}

// ## Renewing an option

fn renewal(id: Int) -> Text {
  "ERR conflict deal {id} is the buyer's option and the offer would renew it; "
    + "the buyer can release it first"
}

test "an offer to renew an option stays open until the option ends, and can then be matched" {
  var desk = Desk.with_option(two_holders)
  expect desk.accept_from("ash", "option:3650d uk en {term} 500") == renewal(1)
  expect desk.send("ash", "SHOW 2").starts_with("OK 1\noffer 2 open")
  expect desk.heard("birch", 2) == []

  desk.now += 24h * 90 - 1ms
  expect desk.send("agent", "ACCEPT 2") == renewal(1)
  is_released = each(true, false)
  if is_released { desk.must("ash", "RELEASE 1") } else { desk.now += 1ms }
  desk.must("agent", "ACCEPT 2")
  desk.must("birch", "MATCH 2")
  expect desk.heard("birch", 2) == ["asking", "reserved"]
}

test "any option inside a live one renews it, however short, and whichever side accepts" {
  var desk = Desk.with_option(two_holders)
  expect desk.accept_from("ash", "option:1d scotland en {term} 500") == renewal(1)
  expect desk.agree("ash", "option:1d scotland en {term} 1") == renewal(1)
  expect desk.accept_from("ash", "option:30d world en {term} 500") == beyond_option(1)
}

test "an option with no holder to ask may be renewed" {
  var desk = Desk.with_option(two_holders)
  desk.set_holders(each("none", "ash:48h birch:48h"))
  expect desk.accept_from("ash", "option:3650d uk en {term} 500") == "OK"
  expect desk.heard("ash", 2) == ["reserved"]
}

test "a change that would renew an option leaves the deal and its round as they were" {
  var desk = Desk.with_option(two_holders)
  expect desk.accept_from("ash", "exclusive usa en {term} 500") == "OK"
  desk.must("ash", "AMEND 2 1h option:30d uk en {term} 500")
  expect desk.send("agent", "ACCEPT 3") == renewal(1)
  expect desk.send("birch", "MATCH 2") == "OK"
}

test "a renewal names the option that it lies inside, unless another deal is in the way" {
  var desk = Desk.with_option(two_holders)
  desk.set_holders("none")
  expect desk.accept_from("ash", "option:90d world en {term} 500") == "OK"
  expect desk.accept_from("ash", "exclusive france en {term} 500") == "OK"
  desk.set_holders("birch:48h")
  expect desk.accept_from("ash", "option:90d uk,usa en {term} 500") == renewal(2)
  expect desk.accept_from("ash", "option:90d world en {term} 500")
    == "ERR conflict deal 3 is granted and covers france in en on 2028-01-01"
}

// ## Grants that were agreed under an option

fn under_option(id: Int) -> Text { "ERR conflict deal {id} was agreed under its buyer's option" }

test "a grant that was agreed inside a live option goes to its buyer, however the option ends" {
  var desk = Desk.with_option(two_holders, "3s")
  wanted = each("exclusive uk en", "nonexclusive scotland en")
  desk.now += 3s - 1ms
  expect desk.accept_from("ash", "{wanted} {term} 500") == "OK"
  asked = "OK 1\ndeal 2 asking birch 1970-01-03T00:00:02.999Z dune {wanted} {term} 500"
  expect desk.send("birch", "MATCH 2") == under_option(2)

  if each(true, false) { desk.must("ash", "RELEASE 1") } else { desk.now += 47h }
  expect desk.send("birch", "MATCH 2") == under_option(2)
  expect desk.send("birch", "DEALS") == asked
  expect desk.send("cedar", "MATCH 2") == "ERR missing there's no deal 2"
  for who in ["ash", "agent"] { expect desk.send(who, "MATCH 2") == out_of_turn }

  desk.must("birch", "PASS 2")
  expect desk.send("birch", "MATCH 2") == out_of_turn
  desk.now += 48h - 1ms
  expect desk.send("cedar", "MATCH 2") == under_option(2)
  desk.must("cedar", "PASS 2")
  expect desk.heard("ash", 2) == ["waiting", "granted"]
  for holder in ["birch", "cedar"] { expect desk.heard(holder, 2) == ["asking", "passed"] }
}

test "an offer that's made while the option is live, but accepted after it, can be matched" {
  var desk = Desk.with_option(two_holders, "3s")
  desk.must("ash", "OFFER dune ash 1h exclusive uk en {term} 500")
  desk.now += 3s
  desk.must("agent", "ACCEPT 2")
  expect desk.send("birch", "MATCH 2") == "OK"
  expect desk.heard("birch", 2) == ["asking", "granted"]
}

// Ash has agreed a grant inside its option as deal 2, and offer 3 would change the price.
fn desk_with_amendment() -> Desk {
  var desk = Desk.with_option(two_holders, "3s")
  expect desk.accept_from("ash", "exclusive uk en {term} 500") == "OK"
  desk.must("ash", "AMEND 2 1h exclusive uk en {term} 400")
  desk
}

test "a change that's accepted while the option is live can't be matched either" {
  var desk = desk_with_amendment()
  desk.must("agent", "ACCEPT 3")
  expect desk.send("birch", "MATCH 3") == under_option(3)
  desk.now += 3s
  expect desk.send("birch", "MATCH 3") == under_option(3)
  expect desk.send("birch", "MATCH 2") == out_of_turn
}

test "a change that's accepted after the option has lapsed can be matched" {
  var desk = desk_with_amendment()
  desk.now += 3s
  desk.must("agent", "ACCEPT 3")
  expect desk.send("birch", "MATCH 3") == "OK"
}

test "a change that's declined after the option has lapsed leaves the deal its buyer's" {
  var desk = desk_with_amendment()
  desk.now += 3s
  desk.must("agent", "DECLINE 3")
  expect desk.send("birch", "MATCH 2") == under_option(2)
}

test "a grant stays its buyer's when the option around it ends before a smaller one" {
  var desk = Desk.new()
  for area in ["world", "uk"] {
    expect desk.accept_from("ash", "option:90d {area} en {term} 500") == "OK"
  }

  for option in 1..=2 { expect desk.heard("ash", option) == ["reserved"] }
  desk.set_holders("birch:48h cedar:48h")
  expect desk.accept_from("ash", "exclusive world en {term} 500") == "OK"
  for option in 1..=2 {
    desk.must("ash", "RELEASE {option}")
    expect desk.send("birch", "MATCH 3") == under_option(3)
  }

  for holder in ["birch", "cedar"] { desk.must(holder, "PASS 3") }
  expect desk.heard("ash", 3) == ["waiting", "granted"]
}

// ## Extending an option

const too_far = "ERR limit an option ends 100 years from now at most"

// Lets time pass, and then runs the timer for deal 1.
fn Desk.wait(edit self, length: Duration) {
  @now += length
  negotiation.meet_deadline(edit @state, Id(1), @now)
}

test "an extension counts from the deadline, changes nothing else, and is told to both sides" {
  var desk = Desk.with_option("none", "30d")
  desk.wait(100h)
  for (period, deadline) in [("14d", "1970-02-14T00:00"), ("90m", "1970-02-14T01:30")] {
    expect desk.send("agent", "EXTEND 1 {period}") == "OK"
    line = "deal 1 reserved ash {deadline}:00.000Z dune option:30d uk en {term} 900"
    for who in ["agent", "ash"] {
      expect desk.notices(who).last() == line
      expect desk.send(who, "DEALS") == "OK 1\n{line}"
    }
  }

  for who in ["agent", "ash"] {
    expect desk.heard(who, 1) == ["reserved", "reserved", "reserved"]
  }

  expect desk.notices("birch") == []
  expect desk.send("ash", "OFFER dune ash 1h exclusive uk en {term} 900") == "OK 2"
}

test "an extended option keeps a rival out until its new deadline, and then lapses" {
  var desk = Desk.with_option("none", "1h")
  desk.must("birch", "OFFER dune birch 7d exclusive uk en {term} 900")
  desk.must("agent", "EXTEND 1 1h")
  for length in [1h, 1h - 1ms] {
    desk.wait(length)
    expect desk.heard("ash", 1) == ["reserved", "reserved"]
    expect desk.send("agent", "ACCEPT 2")
      == "ERR conflict deal 1 is reserved and covers uk in en on 2028-01-01"
  }

  desk.wait(1ms)
  for who in ["agent", "ash"] {
    expect desk.heard(who, 1) == ["reserved", "reserved", "lapsed"]
  }

  expect desk.send("agent", "EXTEND 1 1h") == "ERR closed lapsed"
  expect desk.send("agent", "ACCEPT 2") == "OK"
}

test "in the extra time, an option's publisher can buy the rights and release it" {
  var desk = Desk.with_option("none", "1h")
  desk.must("agent", "EXTEND 1 1d")
  desk.wait(3h)
  desk.must("ash", "OFFER dune ash 1h exclusive uk en {term} 900")
  desk.must("agent", "ACCEPT 2")
  expect desk.heard("ash", 2) == ["granted"]
  expect desk.send("agent", "EXTEND 2 1d") == "ERR closed granted"

  expect desk.send("ash", "RELEASE 1") == "OK"
  expect desk.send("agent", "EXTEND 1 1d") == "ERR closed released"
  desk.wait(22h)
  for who in ["agent", "ash"] {
    expect desk.heard(who, 1) == ["reserved", "reserved", "released"]
  }
}

test "a refused extension says why, changes nothing and sends no notice" {
  var desk = Desk.with_option("none", "30d")
  desk.must("ash", "OFFER dune ash 1h exclusive uk en {term} 900")
  listed = desk.send("agent", "DEALS")
  for who in ["ash", "birch"] {
    for id in [1, 99] { expect desk.send(who, "EXTEND {id} 1d") == forbidden }
  }

  for id in [2, 99] {
    expect desk.send("agent", "EXTEND {id} 1d") == "ERR missing there's no deal {id}"
  }

  for period in ["", "0s", "-1d", "36501d", "1d 1d"] {
    expect desk.send("agent", "EXTEND 1 {period}").starts_with("ERR malformed ")
  }

  expect desk.send("agent", "EXTEND 1 36471d") == too_far
  expect desk.send("agent", "DEALS") == listed
  for who in ["agent", "ash"] { expect desk.heard(who, 1) == ["reserved"] }
  expect desk.send("agent", "EXTEND 1 36470d") == "OK"
}

test "the limit on an option's deadline counts from the request" {
  var desk = Desk.with_option("none", "36500d")
  desk.wait(999ms)
  expect desk.send("agent", "EXTEND 1 1s") == too_far
  desk.wait(1ms)
  expect desk.send("agent", "EXTEND 1 1s") == "OK"
}

test "an option can be extended until its deadline, and not at it, even if the timer is late" {
  var desk = Desk.with_option("none", "1h")
  desk.now += 1h - 1ms
  expect desk.send("agent", "EXTEND 1 1s") == "OK"
  desk.now += 1001ms
  expect desk.send("agent", "EXTEND 1 {each("1s", "36500d")}") == "ERR closed lapsed"
}

test "an option can't be extended while its holders are asked, or once it's replaced" {
  var desk = Desk.with_holders()
  expect desk.agree("ash", "option:1d usa en {term} 1") == "OK"
  expect desk.send("agent", "EXTEND 1 36500d") == "ERR closed asking"
  desk.must("ash", "AMEND 1 1h option:2d usa en {term} 1")
  desk.must("agent", "ACCEPT 2")
  expect desk.send("agent", "EXTEND 1 1d") == "ERR closed replaced"
}

const skips_holder = "ERR conflict deal 1 is subject to first refusal and an extension would "
  + "skip a holder; its publisher can release it and offer again"

test "an extension takes no more time from holders who passed or stayed silent" {
  var desk = Desk.with_holders()
  expect desk.agree("ash", "option:1d usa en {term} 1") == "OK"
  desk.must("birch", "PASS 1")
  if each(true, false) { desk.must("cedar", "PASS 1") } else { desk.wait(2h) }
  for period in ["1s", "3650d"] {
    expect desk.send("agent", "EXTEND 1 {period}") == skips_holder
  }

  expect desk.send("agent", "EXTEND 1 36500d") == too_far

  desk.wait(24h)
  expect desk.heard("ash", 1) == ["waiting", "reserved", "lapsed"]
  expect desk.send("agent", "EXTEND 1 1d") == "ERR closed lapsed"
}

test "an extension is refused just where a renewal is, by the holders of that day" {
  var desk = Desk.with_option("none", "30d")
  (holders, has_holder_to_ask) = each(
    ("birch:1h", true),
    ("birch:1h:uk:en ash:1h", true),
    ("ash:1h:usa:all birch:1h", true),
    ("ash:1h birch:1h", false),
    ("birch:1h:usa:all cedar:1h:world:all-en", false),
    ("none", false),
  )
  desk.set_holders(holders)
  extended = desk.send("agent", "EXTEND 1 1d")
  renewed = desk.agree("ash", "option:31d uk en {term} 900")
  expect (extended, renewed)
    == if has_holder_to_ask { (skips_holder, renewal(1)) } else { ("OK", "OK") }
}

test "a holder who matched an option can have it extended, unless another ranks ahead of it" {
  var desk = Desk.with_holders()
  expect desk.agree("ash", "option:1d usa en {term} 1") == "OK"
  desk.must("birch", "PASS 1")
  desk.must("cedar", "MATCH 1")
  expect desk.send("agent", "EXTEND 1 1d") == skips_holder

  desk.set_holders("cedar:1h birch:1h")
  expect desk.send("agent", "EXTEND 1 1d") == "OK"
  expect desk.heard("cedar", 1) == ["asking", "reserved", "reserved"]
  expect desk.heard("birch", 1) == ["asking", "passed"]
  expect desk.heard("ash", 1) == ["waiting", "lost"]
}

// ## What a refusal gives away

// Returns the refusal that a party gets for each thing that it could ask about deal 1.
fn Desk.probe(edit self, who: Str) -> List<Text> {
  lines: [Str] = ["RELEASE 1", "AMEND 1 1h exclusive usa en {term} 1", "MATCH 1", "PASS 1"]
  var replies = List<Text>()
  for line in lines { replies.push(@send(who, line)) }
  replies
}

const forbidden = "ERR forbidden that isn't yours to do"

test "a holder who has passed can't find out what became of the deal" {
  var desk = Desk.with_holders()
  expect desk.agree("ash", "{each("option:9d", "exclusive")} usa en {term} 1") == "OK"
  desk.must("ash", "AMEND 1 1h exclusive usa en {term} 2")
  desk.must("birch", "PASS 1")
  expected: List<Text> = [forbidden, forbidden, out_of_turn, out_of_turn]
  expect desk.probe("birch") == expected

  (who, line) = each(("cedar", "PASS 1"), ("cedar", "MATCH 1"), ("agent", "ACCEPT 2"))
  desk.must(who, line)
  expect desk.probe("birch") == expected

  if each(true, false) {
    for name in ["ash", "cedar"] { _ = desk.send(name, "RELEASE 1") }
  } else {
    desk.now += 1000h
  }

  expect desk.probe("birch") == expected
}

test "a buyer who lost an option can't find out when it ends" {
  var desk = Desk.with_holders()
  expect desk.agree("ash", "option:30m usa en {term} 1") == "OK"
  desk.must("agent", "AMEND 1 1h exclusive usa en {term} 2")
  expect desk.send("ash", "RELEASE 1") == "ERR closed waiting"
  desk.must("birch", "MATCH 1")
  expected: List<Text> = [forbidden, "ERR closed lost", out_of_turn, out_of_turn]
  expect desk.probe("ash") == expected
  expect desk.send("ash", "ACCEPT 2") == "ERR closed lost"

  if each(true, false) { desk.must("birch", "RELEASE 1") } else { desk.now += 30m }
  expect desk.probe("ash") == expected
  expect desk.send("ash", "ACCEPT 2") == "ERR closed lost"
}
