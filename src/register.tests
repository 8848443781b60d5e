import ./desk { Desk }

const year = "2027-01-01 2027-12-31"

test "an accepted offer is a grant, which only its parties see" {
  var desk = Desk.new()
  expect desk.agree("ash", "exclusive usa en {year} 100") == "OK"
  for who in ["agent", "ash"] {
    expect desk.send(who, "DEALS") == "OK 1\ndeal 1 granted ash dune exclusive usa en {year} 100"
  }

  expect desk.send("birch", "DEALS") == "OK 0"
  expect desk.send("ash", "ACCEPT 1") == "ERR closed accepted"
}

test "only two non-exclusive grants may overlap, even for one buyer" {
  first = each("exclusive", "nonexclusive")
  second = each("exclusive", "nonexclusive")
  var desk = Desk.new()
  expect desk.agree("ash", "{first} europe-spain fr {year} 1") == "OK"

  reply = desk.agree(each("ash", "birch"), "{second} france all 2027-12-31 2030-01-01 1")
  if first == "nonexclusive" and second == "nonexclusive" {
    expect reply == "OK"
  } else {
    expect reply == "ERR conflict deal 1 covers france in fr on 2027-12-31"
    expect desk.send("agent", "SHOW 2").starts_with("OK 1\noffer 2 open")
  }
}

test "exclusive grants may differ in just one of title, territory, language and term" {
  var desk = Desk.new()
  expect desk.agree("ash", "exclusive europe-france-spain en {year} 1") == "OK"
  expect desk.agree("birch", "exclusive europe en {year} 1", title: "emma") == "OK"
  expect desk.agree("birch", "exclusive france,spain en {year} 1") == "OK"
  expect desk.agree("birch", "exclusive europe fr {year} 1") == "OK"
  expect desk.agree("birch", "exclusive europe en 2028-01-01 2028-12-31 1") == "OK"
}

test "a grant covers the territories and languages that are defined after it" {
  var desk = Desk.new()
  expect desk.agree("ash", "exclusive europe all {year} 1") == "OK"
  desk.must("agent", "TERRITORY malta europe")
  desk.must("agent", "LANGUAGE mt")
  expect desk.agree("birch", "exclusive malta mt {year} 1")
    == "ERR conflict deal 1 covers malta in mt on 2027-01-01"
}
