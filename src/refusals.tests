import ./desk { Desk, term }
import ./replies { forbidden, under_option }

test "an agent ranks a title's holders, and replaces or clears the list" {
  var desk = Desk.new()
  expect desk.send("agent", "REFUSAL dune cedar:2d birch:90m") == "OK"
  expect desk.send("agent", "HOLDERS dune") == "OK 2\ncedar:2d\nbirch:1h30m0s"
  expect desk.send("agent", "HOLDERS emma") == "OK 0"

  expect desk.send("agent", "REFUSAL dune none") == "OK"
  expect desk.send("agent", "HOLDERS dune") == "OK 0"
}

test "a list of holders has to make sense" {
  var desk = Desk.new()
  expect desk.send("agent", "REFUSAL dune ash:1h birch:1h ash:2h")
    == "ERR malformed expected each holder once"
  expect desk.send("agent", "REFUSAL dune elm:1h") == "ERR missing there's no publisher elm"
  expect desk.send("agent", "REFUSAL kim ash:1h") == "ERR missing there's no title kim"
  for line in ["REFUSAL dune", "REFUSAL dune ash", "REFUSAL dune ash:0s"] {
    expect desk.send("agent", line).starts_with("ERR malformed")
  }
}

test "a publisher can't set or read the holders" {
  var desk = Desk.new()
  line = each("REFUSAL dune ash:1h", "HOLDERS dune")
  expect desk.send("ash", line) == forbidden
}

// ## Scopes

// Birch holds first refusal on French, and Cedar on English in the UK.
fn desk_with_scopes() -> Desk {
  var desk = Desk.new()
  desk.must("agent", "LANGUAGE de")
  desk.set_holders(first_holders)
  desk
}

const first_holders = "birch:2d:world:fr cedar:2d:uk:en"

test "a scope is listed as it was written, unless it's world:all" {
  var desk = desk_with_scopes()
  (written, listed) = each(
    ("cedar:2d:europe-france,usa:en,de", "cedar:2d:europe-france,usa:en,de"),
    ("dale:2d:europe:all-de", "dale:2d:europe:all-de"),
    ("dale:2d:uk:all", "dale:2d:uk:all"),
    ("dale:2d:world-uk,uk:all", "dale:2d:world-uk,uk:all"),
    ("dale:2d:world:all", "dale:2d"),
  )
  desk.set_holders("birch:2d:world:fr {written}")
  expect desk.send("agent", "HOLDERS dune") == "OK 2\nbirch:2d:world:fr\n{listed}"
}

test "a scope that makes no sense is refused as a deal's is, and the holders stay as they were" {
  var desk = desk_with_scopes()
  (holders, expected) = each(
    ("birch:2d:uk", "malformed expected publisher:period:territories:languages"),
    ("birch:2d:uk:en:fr", "malformed expected publisher:period:territories:languages"),
    ("birch:2d::", "malformed expected a name of 1 to 64 of a-z, 0-9 and _"),
    ("birch:2d:uk:all-en,fr", "malformed expected all-language-language, with no commas"),
    ("birch:2d:uk-usa:en", "malformed expected a territory inside uk, and not usa"),
    ("birch:2d:uk:en birch:2d:usa:en", "malformed expected each holder once"),
    ("birch:2d:mars:en", "missing there's no territory mars"),
    ("birch:2d:uk:all-xx", "missing there's no language xx"),
    ("birch:2d:uk{",uk".repeat(256)}:en", "limit a deal names 256 territories at most"),
  )
  expect desk.send("agent", "REFUSAL dune {holders}") == "ERR {expected}"
  expect desk.send("agent", "HOLDERS dune") == "OK 2\nbirch:2d:world:fr\ncedar:2d:uk:en"
}

// ## Who is asked

// Has the holders pass until Ash has the grant. Returns who they were, in order.
fn Desk.pass_all(edit self, deal: Int) -> Text {
  asked = @pass_in_turn(deal)
  expect @heard("ash", deal).last() == "granted"
  asked.join(" ")
}

test "only the holders whose scopes a deal touches are asked, and to any other it's missing" {
  var desk = desk_with_scopes()
  desk.set_holders("{first_holders} dale:2d:europe:all-de")
  expect desk.send("agent", "HOLDERS dune")
    == "OK 3\nbirch:2d:world:fr\ncedar:2d:uk:en\ndale:2d:europe:all-de"
  for wanted in ["usa en", "world de", "scotland en"] {
    expect desk.accept_from("ash", "exclusive {wanted} {term} 500") == "OK"
  }

  for deal in 1..=2 { expect desk.heard("ash", deal) == ["granted"] }
  expect (desk.heard("cedar", 3), desk.heard("dale", 3)) == (["asking"], [])
  expect desk.send("birch", "MATCH 3") == "ERR missing there's no deal 3"
  desk.must("cedar", "PASS 3")
  desk.must("dale", "MATCH 3")
  expect desk.send("dale", "DEALS")
    == "OK 1\ndeal 3 granted dale - dune exclusive scotland en {term} 500"

  for verb in ["MATCH", "PASS", "RELEASE"] {
    expect desk.send("birch", "{verb} 3") == "ERR missing there's no deal 3"
  }

  expect desk.notices("birch") == []
}

test "a buyer's rank keeps out the holders behind it only for a deal inside its own scope" {
  var desk = desk_with_scopes()
  (holders, wanted, asked) = each(
    ("ash:2d:france:fr {first_holders}", "france fr", ""),
    ("ash:2d:france:fr {first_holders}", "uk en", "cedar"),
    ("ash:2d:france:fr {first_holders}", "usa fr", "birch"),
    ("birch:2d:world:fr ash:2d:france:fr", "europe fr", "birch"),
    ("ash:2d:france:fr cedar:2d:uk:en", "europe fr", ""),
    ("dale:2d ash:2d:france:fr birch:2d", "usa fr", "dale birch"),
    ("dale:2d:world:all-de", "uk all-de-fr", "dale"),
  )
  desk.set_holders(holders)
  expect desk.accept_from("ash", "exclusive {wanted} {term} 500") == "OK"
  expect desk.pass_all(1) == asked
}

test "a scope covers the territories and languages that are defined after it" {
  var desk = desk_with_scopes()
  desk.set_holders("dale:2d:europe-uk:all-de")
  for line in ["TERRITORY malta europe", "LANGUAGE mt"] { desk.must("agent", line) }
  expect desk.accept_from("ash", "nonexclusive malta mt {term} 500") == "OK"
  expect desk.pass_all(1) == "dale"
}

// Ash has an option on English everywhere, as deal 1, from before the holders were set.
fn desk_with_option_before_scopes() -> Desk {
  var desk = Desk.with_option("none", rights: "world en")
  desk.must("agent", "LANGUAGE de")
  desk.set_holders(first_holders)
  desk
}

test "a deal may renew or reach beyond its buyer's option if it has no holder to ask" {
  var desk = desk_with_option_before_scopes()
  (wanted, status) = each(("option:1d usa en", "reserved"), ("exclusive usa de,en", "granted"))
  expect desk.accept_from("ash", "{wanted} {term} 500") == "OK"
  expect desk.heard("ash", 2) == [status]
}

// ## Deals that lie across a scope's edge

fn split_on(scope: Str) -> Text {
  "ERR conflict the offer lies partly inside a first refusal on {scope}; "
    + "offer for that part separately"
}

test "a world deal is refused and stays open, and its parts each ask their own holder" {
  var desk = desk_with_scopes()
  expect desk.accept_from("ash", "exclusive world all {term} 500") == split_on("world fr")
  expect desk.send("ash", "SHOW 1").starts_with("OK 1\noffer 1 open")
  expect desk.send("agent", "DEALS") == "OK 0"
  for wanted in ["exclusive world all-fr", "nonexclusive europe en", "option:1d europe en"] {
    expect desk.accept_from("ash", "{wanted} {term} 500") == split_on("uk en")
  }

  for holder in ["birch", "cedar"] { expect desk.notices(holder) == [] }

  for part in ["world all-en-fr", "world-uk en", "world fr", "uk en"] {
    expect desk.accept_from("ash", "exclusive {part} {term} 500") == "OK"
  }

  expect desk.send("agent", "ACCEPT 1")
    == "ERR conflict deal 5 is granted and covers world in all on 2028-01-01"
  expect [5, 6, 7, 8].map(deal => desk.pass_all(deal)) == ["", "", "birch", "cedar"]
}

test "the reply gives the highest-ranked scope that counts, which may be the buyer's own" {
  var desk = desk_with_scopes()
  (holders, wanted, scope) = each(
    ("ash:2d:france:fr {first_holders}", "europe fr", "france fr"),
    ("ash:2d:france:fr cedar:2d:uk:fr", "europe fr", "france fr"),
    ("cedar:2d:uk:fr ash:2d:france:fr birch:2d", "europe fr", "uk fr"),
    ("birch:2d cedar:2d:europe-france,usa:en,de", "europe en", "europe-france,usa en,de"),
    ("dale:2d:world:de,en,fr", "uk all-en", "world de,en,fr"),
    ("dale:2d:world:all-de", "uk all-fr", "world all-de"),
  )
  desk.set_holders(holders)
  expect desk.accept_from("ash", "exclusive {wanted} {term} 500") == split_on(scope)
  expect desk.agree("ash", "exclusive {wanted} {term} 500") == split_on(scope)
}

test "a deal may lie across the scope of a holder whom its buyer keeps out" {
  var desk = desk_with_scopes()
  desk.set_holders("ash:2d:europe:all {first_holders}")
  expect desk.accept_from("ash", "exclusive europe all {term} 500") == "OK"
  expect desk.pass_all(1) == ""
}

test "an amendment is judged by the scopes at its own acceptance, and then keeps its holders" {
  var desk = desk_with_scopes()
  expect desk.accept_from("ash", "exclusive usa fr {term} 500") == "OK"
  desk.now += 1h
  desk.must("ash", "AMEND 1 1h exclusive usa de,fr {term} 500")
  expect desk.send("agent", "ACCEPT 2") == split_on("world fr")
  expect desk.send("birch", "DEALS")
    == "OK 1\ndeal 1 asking birch 1970-01-03T00:00:00.000Z dune exclusive usa fr {term} 500"

  desk.must("ash", "AMEND 1 1h exclusive uk en {term} 500")
  desk.must("agent", "ACCEPT 3")
  expect desk.heard("birch", 1) == ["asking", "replaced"]
  expect desk.notices("birch").size == 2
  expect desk.heard("cedar", 3) == ["asking"]

  desk.set_holders("cedar:2d:usa:en")
  expect desk.send("cedar", "MATCH 3") == "OK"
}

test "a grant inside its buyer's option may lie across an edge, and its holders are still asked" {
  var desk = desk_with_option_before_scopes()
  expect desk.accept_from("ash", "exclusive world en {term} 500") == "OK"
  expect desk.send("cedar", "MATCH 2") == under_option(2)
  expect desk.pass_all(2) == "cedar"
  expect desk.notices("birch") == []
}

test "that grant has to be split once the option has ended" {
  var desk = desk_with_option_before_scopes()
  if each(true, false) { desk.must("ash", "RELEASE 1") } else { desk.now += 24h * 90 }
  expect desk.accept_from("ash", "exclusive world en {term} 500") == split_on("uk en")
}

test "renewing an option, or reaching beyond it, is reported before an edge" {
  var desk = desk_with_option_before_scopes()
  expect desk.accept_from("ash", "option:1d europe en {term} 500")
    .contains("the offer would renew it")
  expect desk.accept_from("ash", "exclusive europe de,en {term} 500")
    .contains("the offer reaches beyond it")
}
