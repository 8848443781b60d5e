// How an option and first refusal bear on each other. register.tests has options with no holders.
import ./desk { Desk, term }
import ./replies { forbidden, out_of_turn, renewal, under_option }

const one_holder = "birch:48h"
const two_holders = "birch:48h cedar:48h"

// ## Asking the holders about an option

test "the holders are asked about an option and again about its grant, but it keeps them out" {
  var desk = Desk.with_holders()
  expect desk.agree("ash", "option:30m usa en {term} 1") == "OK"
  desk.now += 59m
  for holder in ["birch", "cedar"] { desk.must(holder, "PASS 1") }

  expect desk.agree("ash", "exclusive usa en {term} 100") == "OK"
  desk.now += 30m - 1ms
  expect desk.send("birch", "MATCH 2") == under_option(2)
  expect desk.send("ash", "DEALS").starts_with("OK 2\ndeal 1 reserved ash 1970-01-01T01:29:00.000Z")
  desk.now += 1ms
  expect desk.send("birch", "MATCH 2") == under_option(2)
}

test "a holder who matches an option has the option" {
  var desk = Desk.with_holders()
  expect desk.agree("ash", "option:9d usa en {term} 1") == "OK"
  desk.must("birch", "MATCH 1")
  expect desk.send("ash", "RELEASE 1") == forbidden
  expect desk.agree("ash", "exclusive usa en {term} 1")
    .starts_with("ERR conflict deal 1 is reserved")
  expect desk.agree("birch", "exclusive usa en {term} 1") == "OK"
}

test "a holder who matches an option and releases it is asked about the next one too" {
  var desk = Desk.with_holders("birch:2d")
  wanted = "option:30d uk en {term} 900"
  expect desk.accept_from("ash", wanted) == "OK"
  for line in ["MATCH 1", "RELEASE 1"] { expect desk.send("birch", line) == "OK" }
  expect desk.accept_from("ash", wanted) == "OK"

  expect desk.send("ash", "DEALS")
    == "OK 2\ndeal 1 lost - - dune {wanted}\ndeal 2 waiting - - dune {wanted}"
  expect desk.send("birch", "DEALS")
    == "OK 2\ndeal 1 released birch - dune {wanted}\n"
      + "deal 2 asking birch 1970-01-03T00:00:00.000Z dune {wanted}"
}

// ## Deals that overlap their buyer's option

fn beyond_option(id: Int) -> Text {
  "ERR conflict deal {id} is the buyer's option and the offer reaches beyond it; "
    + "the buyer can offer for the rest separately or release the option"
}

test "an offer that reaches beyond its buyer's option stays open until the option ends" {
  var desk = Desk.with_option(one_holder)
  expect desk.accept_from("ash", "exclusive world en {term} 500") == beyond_option(1)
  expect desk.send("ash", "SHOW 2").starts_with("OK 1\noffer 2 open")
  expect desk.heard("birch", 2) == []

  desk.now += 24h * 90 - 1ms
  expect desk.send("agent", "ACCEPT 2") == beyond_option(1)
  is_released = each(true, false)
  if is_released { desk.must("ash", "RELEASE 1") } else { desk.now += 1ms }
  desk.must("agent", "ACCEPT 2")
  desk.must("birch", "MATCH 2")
  expect desk.heard("birch", 2) == ["asking", "granted"]
}

test "a change that reaches beyond the buyer's option leaves the deal and its round as they were" {
  var desk = Desk.with_option(one_holder)
  expect desk.accept_from("ash", "exclusive usa en {term} 500") == "OK"
  desk.now += 1h
  desk.must("ash", "AMEND 2 1h exclusive usa,uk en {term} 500")
  expect desk.send("agent", "ACCEPT 3") == beyond_option(1)
  expect desk.send("birch", "DEALS")
    == "OK 1\ndeal 2 asking birch 1970-01-03T00:00:00.000Z dune exclusive usa en {term} 500"
  desk.must("birch", "MATCH 2")
}

test "a buyer can offer for its option and for the rest separately" {
  var desk = Desk.with_option(one_holder)
  for area in ["uk", "world-uk"] {
    expect desk.accept_from("ash", "exclusive {area} en {term} 500") == "OK"
  }

  expect desk.send("birch", "MATCH 2") == under_option(2)
  desk.must("birch", "MATCH 3")
  desk.must("birch", "PASS 2")
  expect desk.heard("ash", 2) == ["waiting", "granted"]
}

test "no kind of deal may reach beyond the option, in territory, language or term" {
  var desk = Desk.with_option(one_holder)
  wanted = each(
    "exclusive uk en,fr {term}",
    "exclusive uk all {term}",
    "exclusive uk en 2028-01-01 2033-01-01",
    "exclusive uk en 2027-12-31 2032-12-31",
    "nonexclusive uk,usa en {term}",
    "option:30d world en {term}",
  )
  expect desk.accept_from("ash", "{wanted} 500") == beyond_option(1)
}

test "a grant inside the option is accepted, and the holder is asked" {
  var desk = Desk.with_option(one_holder)
  wanted = each(
    "exclusive uk-scotland,scotland en {term}",
    "exclusive scotland en 2029-01-01 2029-12-31",
    "nonexclusive uk en {term}",
  )
  expect desk.accept_from("ash", "{wanted} 500") == "OK"
  expect desk.heard("birch", 2) == ["asking"]
}

test "an option goes by what it covers, however it's written" {
  (reserved, wanted, expected) = each(
    ("uk-scotland", "uk", beyond_option(1)),
    ("uk-scotland,scotland", "uk", "OK"),
    ("uk,usa", "world", beyond_option(1)),
    ("uk,usa,europe-uk", "world", beyond_option(1)),
  )
  var desk = Desk.with_option(one_holder, rights: "{reserved} en")
  expect desk.accept_from("ash", "exclusive {wanted} en {term} 500") == expected
}

test "all languages are more than a list of every one that's defined" {
  var desk = Desk.with_option(one_holder)
  expect desk.accept_from("ash", "option:90d usa en,es,fr {term} 500") == "OK"
  desk.must("birch", "PASS 2")
  expect desk.accept_from("ash", "exclusive usa all {term} 500") == beyond_option(2)
}

test "a deal with no holder to ask may reach beyond its buyer's option" {
  var desk = Desk.with_option(one_holder)
  desk.set_holders(each("none", "ash:48h birch:48h"))
  expect desk.accept_from("ash", "exclusive world en {term} 500") == "OK"
  expect desk.heard("ash", 2) == ["granted"]
}

test "two options don't add up to one" {
  var desk = Desk.with_option(one_holder)
  expect desk.accept_from("ash", "option:90d usa en {term} 500") == "OK"
  desk.must("birch", "PASS 2")
  expect desk.accept_from("ash", "exclusive uk,usa en {term} 500") == beyond_option(1)
  for area in ["uk", "usa"] {
    expect desk.accept_from("ash", "exclusive {area} en {term} 500") == "OK"
  }
}

test "a conflict with another deal is reported before the buyer's option" {
  var desk = Desk.with_option(one_holder)
  expect desk.agree("birch", "exclusive usa en {term} 1") == "OK"
  expect desk.accept_from("ash", "exclusive world en {term} 500")
    == "ERR conflict deal 2 is granted and covers usa in en on 2028-01-01"
}

test "an option that was won by matching limits its publisher too, on that title alone" {
  var desk = Desk.with_holders()
  expect desk.agree("ash", "option:9d usa en {term} 1") == "OK"
  desk.must("birch", "PASS 1")
  desk.must("cedar", "MATCH 1")
  expect desk.agree("cedar", "exclusive world en {term} 1") == beyond_option(1)

  desk.must("agent", "REFUSAL emma birch:1h")
  expect desk.agree("cedar", "exclusive world en {term} 1", title: "emma") == "OK"
}

test "a deal need lie inside just one option, even if it reaches beyond an earlier one" {
  var desk = Desk.with_option(one_holder)
  desk.set_holders("none")
  expect desk.accept_from("ash", "option:90d world en {term} 500") == "OK"
  desk.set_holders("birch:48h")
  expect desk.accept_from("ash", "exclusive world en {term} 500") == "OK"

  desk.must("ash", "RELEASE 2")
  expect desk.send("birch", "MATCH 3") == under_option(3)
}

// ## Renewing an option

test "an offer to renew an option stays open until the option ends, and can then be matched" {
  var desk = Desk.with_option(two_holders)
  expect desk.accept_from("ash", "option:3650d uk en {term} 500") == renewal(1)
  expect desk.send("ash", "SHOW 2").starts_with("OK 1\noffer 2 open")
  expect desk.heard("birch", 2) == []

  desk.now += 24h * 90 - 1ms
  expect desk.send("agent", "ACCEPT 2") == renewal(1)
  is_released = each(true, false)
  if is_released { desk.must("ash", "RELEASE 1") } else { desk.now += 1ms }
  desk.must("agent", "ACCEPT 2")
  desk.must("birch", "MATCH 2")
  expect desk.heard("birch", 2) == ["asking", "reserved"]
}

test "any option inside a live one renews it, however short, and whichever side accepts" {
  var desk = Desk.with_option(two_holders)
  expect desk.accept_from("ash", "option:1d scotland en {term} 500") == renewal(1)
  expect desk.agree("ash", "option:1d scotland en {term} 1") == renewal(1)
  expect desk.accept_from("ash", "option:30d world en {term} 500") == beyond_option(1)
}

test "an option with no holder to ask may be renewed" {
  var desk = Desk.with_option(two_holders)
  desk.set_holders(each("none", "ash:48h birch:48h"))
  expect desk.accept_from("ash", "option:3650d uk en {term} 500") == "OK"
  expect desk.heard("ash", 2) == ["reserved"]
}

test "a change that would renew an option leaves the deal and its round as they were" {
  var desk = Desk.with_option(two_holders)
  expect desk.accept_from("ash", "exclusive usa en {term} 500") == "OK"
  desk.must("ash", "AMEND 2 1h option:30d uk en {term} 500")
  expect desk.send("agent", "ACCEPT 3") == renewal(1)
  expect desk.send("birch", "MATCH 2") == "OK"
}

test "a renewal names the option that it lies inside, unless another deal is in the way" {
  var desk = Desk.with_option(two_holders)
  desk.set_holders("none")
  expect desk.accept_from("ash", "option:90d world en {term} 500") == "OK"
  expect desk.accept_from("ash", "exclusive france en {term} 500") == "OK"
  desk.set_holders("birch:48h")
  expect desk.accept_from("ash", "option:90d uk,usa en {term} 500") == renewal(2)
  expect desk.accept_from("ash", "option:90d world en {term} 500")
    == "ERR conflict deal 3 is granted and covers france in en on 2028-01-01"
}

// ## Grants that were agreed under an option

test "a grant that was agreed inside a live option goes to its buyer, however the option ends" {
  var desk = Desk.with_option(two_holders, "3s")
  wanted = each("exclusive uk en", "nonexclusive scotland en")
  desk.now += 3s - 1ms
  expect desk.accept_from("ash", "{wanted} {term} 500") == "OK"
  asked = "OK 1\ndeal 2 asking birch 1970-01-03T00:00:02.999Z dune {wanted} {term} 500"
  expect desk.send("birch", "MATCH 2") == under_option(2)

  if each(true, false) { desk.must("ash", "RELEASE 1") } else { desk.now += 47h }
  expect desk.send("birch", "MATCH 2") == under_option(2)
  expect desk.send("birch", "DEALS") == asked
  expect desk.send("cedar", "MATCH 2") == "ERR missing there's no deal 2"
  for who in ["ash", "agent"] { expect desk.send(who, "MATCH 2") == out_of_turn }

  desk.must("birch", "PASS 2")
  expect desk.send("birch", "MATCH 2") == out_of_turn
  desk.now += 48h - 1ms
  expect desk.send("cedar", "MATCH 2") == under_option(2)
  desk.must("cedar", "PASS 2")
  expect desk.heard("ash", 2) == ["waiting", "granted"]
  for holder in ["birch", "cedar"] { expect desk.heard(holder, 2) == ["asking", "passed"] }
}

test "an offer that's made while the option is live, but accepted after it, can be matched" {
  var desk = Desk.with_option(two_holders, "3s")
  desk.must("ash", "OFFER dune ash 1h exclusive uk en {term} 500")
  desk.now += 3s
  desk.must("agent", "ACCEPT 2")
  expect desk.send("birch", "MATCH 2") == "OK"
  expect desk.heard("birch", 2) == ["asking", "granted"]
}

// Ash has agreed a grant inside its option as deal 2, and offer 3 would change the price.
fn desk_with_amendment() -> Desk {
  var desk = Desk.with_option(two_holders, "3s")
  expect desk.accept_from("ash", "exclusive uk en {term} 500") == "OK"
  desk.must("ash", "AMEND 2 1h exclusive uk en {term} 400")
  desk
}

test "a change that's accepted while the option is live can't be matched either" {
  var desk = desk_with_amendment()
  desk.must("agent", "ACCEPT 3")
  expect desk.send("birch", "MATCH 3") == under_option(3)
  desk.now += 3s
  expect desk.send("birch", "MATCH 3") == under_option(3)
  expect desk.send("birch", "MATCH 2") == out_of_turn
}

test "a change that's accepted after the option has lapsed can be matched" {
  var desk = desk_with_amendment()
  desk.now += 3s
  desk.must("agent", "ACCEPT 3")
  expect desk.send("birch", "MATCH 3") == "OK"
}

test "a change that's declined after the option has lapsed leaves the deal its buyer's" {
  var desk = desk_with_amendment()
  desk.now += 3s
  desk.must("agent", "DECLINE 3")
  expect desk.send("birch", "MATCH 2") == under_option(2)
}

test "a grant stays its buyer's when the option around it ends before a smaller one" {
  var desk = Desk.new()
  for area in ["world", "uk"] {
    expect desk.accept_from("ash", "option:90d {area} en {term} 500") == "OK"
  }

  for option in 1..=2 { expect desk.heard("ash", option) == ["reserved"] }
  desk.set_holders("birch:48h cedar:48h")
  expect desk.accept_from("ash", "exclusive world en {term} 500") == "OK"
  for option in 1..=2 {
    desk.must("ash", "RELEASE {option}")
    expect desk.send("birch", "MATCH 3") == under_option(3)
  }

  for holder in ["birch", "cedar"] { desk.must(holder, "PASS 3") }
  expect desk.heard("ash", 3) == ["waiting", "granted"]
}
