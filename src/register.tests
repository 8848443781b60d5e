import ./desk { Desk, term }
import ./replies { forbidden }

test "an accepted offer is a grant, which only its parties see" {
  var desk = Desk.new()
  expect desk.agree("ash", "exclusive usa en {term} 100") == "OK"
  for who in ["agent", "ash"] {
    expect desk.send(who, "DEALS") == "OK 1\ndeal 1 granted ash - dune exclusive usa en {term} 100"
  }

  expect desk.send("birch", "DEALS") == "OK 0"
  expect desk.send("ash", "ACCEPT 1") == "ERR closed accepted"
}

test "only two non-exclusive grants may overlap, even for one buyer" {
  first = each("exclusive", "nonexclusive")
  second = each("exclusive", "nonexclusive")
  var desk = Desk.new()
  expect desk.agree("ash", "{first} europe-spain fr {term} 1") == "OK"

  reply = desk.agree(each("ash", "birch"), "{second} france all 2032-12-31 2035-01-01 1")
  if first == "nonexclusive" and second == "nonexclusive" {
    expect reply == "OK"
  } else {
    expect reply == "ERR conflict deal 1 is granted and covers france in fr on 2032-12-31"
    expect desk.send("agent", "SHOW 2").starts_with("OK 1\noffer 2 open")
  }
}

test "exclusive grants may differ in just one of title, territory, language and term" {
  var desk = Desk.new()
  expect desk.agree("ash", "exclusive europe-france-spain en {term} 1") == "OK"
  expect desk.agree("birch", "exclusive europe en {term} 1", title: "emma") == "OK"
  expect desk.agree("birch", "exclusive france,spain en {term} 1") == "OK"
  expect desk.agree("birch", "exclusive europe fr {term} 1") == "OK"
  expect desk.agree("birch", "exclusive europe en 2033-01-01 2033-12-31 1") == "OK"
}

test "a grant covers the territories and languages that are defined after it" {
  var desk = Desk.new()
  expect desk.agree("ash", "exclusive europe all {term} 1") == "OK"
  desk.must("agent", "TERRITORY malta europe")
  desk.must("agent", "LANGUAGE mt")
  expect desk.agree("birch", "exclusive malta mt {term} 1")
    == "ERR conflict deal 1 is granted and covers malta in mt on 2028-01-01"
}

test "a grant of all languages but some leaves just those free, whatever is defined later" {
  var desk = Desk.new()
  desk.must("agent", "LANGUAGE de")
  expect desk.agree("ash", "exclusive usa all-en-fr {term} 1") == "OK"
  expect desk.send("ash", "DEALS")
    == "OK 1\ndeal 1 granted ash - dune exclusive usa all-en-fr {term} 1"
  expect desk.agree("birch", "exclusive usa en {term} 1") == "OK"
  expect desk.heard("birch", 2) == ["granted"]

  desk.must("agent", "LANGUAGE ja")
  for (wanted, shared) in [("ja", "ja"), ("all-de-en-fr-ja", "all")] {
    expect desk.agree("birch", "exclusive usa {wanted} {term} 1")
      == "ERR conflict deal 1 is granted and covers usa in {shared} on 2028-01-01"
  }
}

test "an option keeps rivals out up to its deadline, and not at it" {
  var desk = Desk.new()
  expect desk.agree("ash", "option:30d europe en {term} 1") == "OK"
  rival_terms = "{each("exclusive", "nonexclusive", "option:1d")} france en {term} 1"

  desk.now += 720h - 1ms
  expect desk.agree("birch", rival_terms)
    == "ERR conflict deal 1 is reserved and covers france in en on 2028-01-01"

  desk.now += 1ms
  expect desk.send("birch", "ACCEPT 2") == "OK"
  expect desk.send("ash", "DEALS").starts_with("OK 1\ndeal 1 lapsed ash - dune option:30d")
}

test "`m` in a period is minutes" {
  var desk = Desk.new()
  expect desk.agree("ash", "option:6m usa en {term} 1") == "OK"
  expect desk.send("ash", "DEALS").starts_with("OK 1\ndeal 1 reserved ash 1970-01-01T00:06:00.000Z")
}

test "an option's publisher can renew it or buy the rights, but nobody can reserve what's granted" {
  var desk = Desk.new()
  expect desk.agree("ash", "option:30d europe en {term} 1") == "OK"
  expect desk.agree("ash", "option:60d europe en {term} 1") == "OK"
  expect desk.agree("ash", "exclusive france en {term} 1") == "OK"

  desk.now += 2400h
  expect desk.agree("birch", "option:1d france en {term} 1").starts_with("ERR conflict deal 3")
}

test "only its publisher can release an option, and a grant can't be released" {
  var desk = Desk.new()
  expect desk.agree("ash", "option:30d usa en {term} 1") == "OK"
  expect desk.send("agent", "RELEASE 1") == forbidden
  expect desk.send("birch", "RELEASE 1") == "ERR missing there's no deal 1"
  expect desk.send("ash", "RELEASE 1") == "OK"

  expect desk.agree("birch", "exclusive usa en {term} 1") == "OK"
  expect desk.send("birch", "RELEASE 2") == "ERR closed granted"
}

test "a deal that was already waiting in saved data can be matched once the option has ended" {
  var desk = Desk.new()
  expect desk.agree("ash", "option:1h usa en {term} 1") == "OK"
  desk.must("agent", "REFUSAL dune birch:48h")
  desk.must("ash", "OFFER dune ash 1h {each("exclusive", "option:9d")} usa en {term} 1")

  // This is how such a deal is read, since `is_under_option` is left at its default.
  offer = desk.state.offers.answer(:agency, Id(2), :accept, desk.now)
  saved = Deal.new("dune", "ash", offer.terms, desk.state.refusals.holders("dune"), desk.now)
  desk.state.register.rows.insert(Id(2), saved)

  desk.now += 1h - 1ms
  expect desk.send("birch", "MATCH 2")
    == "ERR conflict deal 1 is reserved and covers usa in en on 2028-01-01"
  desk.now += 1ms
  expect desk.send("birch", "MATCH 2") == "OK"
}
