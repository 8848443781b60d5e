import ./desk { Desk, term }

fn read(text: Str) -> Terms { parse_terms(text.words().list(), Desk.new().state.catalog) }

fn complaint(text: Str) -> Text {
  _ = read(text) catch reason { return reason.explain() }
  "none"
}

// Returns what two sets of rights share. Each is written as territories, languages and a term.
fn shared(a: Str, b: Str) -> Text {
  use = read("exclusive {a} 0").rights.shared_use(read("exclusive {b} 0").rights)
    else return "nothing"
  "{use.place.name()} {use.language} {use.day}"
}

test "terms are written as they were read" {
  text = each(
    "exclusive europe-france-spain,usa en,fr 2027-01-01 2031-12-31 50000",
    "nonexclusive world all 2027-01-01 2027-01-01 0",
    "exclusive usa all-fr-en-es 2027-01-01 2027-12-31 7",
    "option:30d usa en 2027-01-01 2027-12-31 7",
    "option:1h30m0s usa en 2027-01-01 2027-12-31 7",
  )
  expect format_terms(read(text)) == text
}

test "terms that make no sense are refused" {
  (text, expected) = each(
    ("sole usa en 2027-01-01 2027-12-31 1", "malformed expected exclusive"),
    ("exclusive peru en 2027-01-01 2027-12-31 1", "missing there's no territory peru"),
    ("exclusive usa, en 2027-01-01 2027-12-31 1", "malformed expected a name"),
    ("exclusive -usa en 2027-01-01 2027-12-31 1", "malformed expected a name"),
    ("exclusive europe-usa en 2027-01-01 2027-12-31 1", "malformed expected a territory inside"),
    ("exclusive usa-usa en 2027-01-01 2027-12-31 1", "malformed expected a territory inside"),
    ("exclusive usa english 2027-01-01 2027-12-31 1", "missing there's no language english"),
    ("exclusive usa all-xx 2027-01-01 2027-12-31 1", "missing there's no language xx"),
    ("exclusive usa all-all 2027-01-01 2027-12-31 1", "missing there's no language all"),
    ("exclusive usa all- 2027-01-01 2027-12-31 1", "malformed expected a name"),
    ("exclusive usa en-fr 2027-01-01 2027-12-31 1", "malformed expected a name"),
    ("exclusive usa all-en,fr 2027-01-01 2027-12-31 1", "malformed expected all-language"),
    ("exclusive usa fr,all-en 2027-01-01 2027-12-31 1", "malformed expected a name"),
    ("exclusive usa en 2027-02-30 2027-12-31 1", "malformed expected a date"),
    ("exclusive usa en 2027-01-02 2027-01-01 1", "malformed expected a term"),
    ("exclusive usa en 2027-01-01 2027-12-31 -1", "malformed expected a price"),
    ("exclusive usa en 2027-01-01 2027-12-31 9223372036854775808", "malformed expected a price"),
    ("exclusive usa en 2027-01-01 2027-12-31", "malformed expected kind"),
  )
  expect complaint(text).first_bytes(expected.size) == expected
}

test "a deal names only so many territories" {
  var desk = Desk.new()
  most = desk.define_territories(256, "world").join(",")
  expect desk.agree("ash", "exclusive {most} en 2027-01-01 2027-12-31 1") == "OK"
  expect desk.agree("ash", "exclusive {most},usa en 2027-01-01 2027-12-31 1")
    == "ERR limit a deal names 256 territories at most"
}

test "rights overlap only where territory, language and term all do" {
  sold = "europe-spain en,fr 2027-01-01 2029-12-31"
  expect shared(sold, "france,usa es,fr 2029-12-31 9999-12-31") == "france fr 2029-12-31"
  expect shared(sold, "world all 2020-01-01 2027-01-01") == "europe en 2027-01-01"
  expect shared(sold, "spain,usa fr 2027-01-01 2029-12-31") == "nothing"
  expect shared(sold, "france es 2027-01-01 2029-12-31") == "nothing"
  expect shared(sold, "france fr 2030-01-01 2030-12-31") == "nothing"
}

test "a territory can be put back into a region that was left out" {
  sold = "world-europe,france en 2027-01-01 2027-12-31"
  expect shared(sold, "europe en 2027-01-01 2027-12-31") == "france en 2027-01-01"
  expect shared(sold, "spain en 2027-01-01 2027-12-31") == "nothing"
}

fn in_usa(languages: Str) -> Text { "usa {languages} 2027-01-01 2027-12-31" }

test "all languages but some overlap any other such form, and a list with one that's left in" {
  (a, b, expected) = each(
    ("all-en", "en", "nothing"),
    ("all-en-fr", "fr,en", "nothing"),
    ("all-en", "en,fr,es", "usa fr 2027-01-01"),
    ("all-en", "all", "usa all 2027-01-01"),
    ("all-en-es", "all-fr", "usa all 2027-01-01"),
    ("all-en-es-fr", "all-en-es-fr", "usa all 2027-01-01"),
  )
  expect shared(in_usa(a), in_usa(b)) == expected
  expect shared(in_usa(b), in_usa(a)) == expected
}

test "all languages but some lie inside a form that leaves out fewer, and never inside a list" {
  (inner, outer, expected) = each(
    ("all-en", "all", true),
    ("all-en-fr", "all-fr", true),
    ("es,fr", "all-en", true),
    ("all", "all-en", false),
    ("all-fr", "all-en-fr", false),
    ("en,fr", "all-en", false),
    ("all-en", "en,es,fr", false),
  )
  (a, b) = (read("exclusive {in_usa(inner)} 0"), read("exclusive {in_usa(outer)} 0"))
  expect a.rights.are_inside(b.rights) == expected
}

// ## Each territory and language once

const repeated_language = "ERR malformed expected each language once"

fn covered_twice(name: Str) -> Text {
  "ERR malformed expected each territory once, but {name} is covered twice; - leaves one out"
}

fn Desk.offer(edit self, wanted: Str) -> Text {
  @send("ash", "OFFER dune ash 1h {wanted} {term} 900")
}

test "a list that covers a territory or names a language twice is refused, and sells nothing" {
  var desk = Desk.new()
  (wanted, expected) = each(
    ("europe-france,spain en", covered_twice("spain")),
    ("spain,europe-france en", covered_twice("spain")),
    ("europe,spain en", covered_twice("spain")),
    ("spain,spain en", covered_twice("spain")),
    ("europe-france,europe-spain en", covered_twice("europe")),
    ("world-usa,uk en", covered_twice("uk")),
    ("world-europe,uk,scotland en", covered_twice("scotland")),
    ("uk en,fr,en", repeated_language),
    ("uk all-en-en", repeated_language),
  )
  expect desk.offer("exclusive {wanted}") == expected
  for who in ["agent", "ash"] { expect desk.notices(who) == [] }

  expect desk.agree("ash", "exclusive europe-france-spain en {term} 900") == "OK"
  expect desk.agree("birch", "exclusive spain en {term} 900") == "OK"
  expect (desk.heard("ash", 1), desk.heard("birch", 2)) == (["granted"], ["granted"])
}

test "parts that don't overlap are shown as written" {
  var desk = Desk.new()
  area = each(
    "world-europe,france",
    "europe-france,usa",
    "europe-uk,scotland",
    "europe-france,france",
    "europe-uk-scotland",
  )
  expect desk.offer("exclusive {area} en") == "OK 1"
  expect desk.send("ash", "SHOW 1").ends_with(" dune exclusive {area} en {term} 900")
}

test "a deal is shown as it was written, except that its numbers lose their leading zeros" {
  var desk = Desk.new()
  wanted = "exclusive europe-uk-uk fr,en 2000-02-29 2000-02-29"
  expect desk.send("ash", "OFFER dune ash 48h {wanted} 007") == "OK 1"
  expect desk.send("agent", "ACCEPT 001") == "OK"
  expect desk.send("ash", "DEALS") == "OK 1\ndeal 1 granted ash - dune {wanted} 7"
}

test "a scope, an amendment or a counteroffer that repeats one is refused, and nothing changes" {
  var desk = Desk.new()
  (area, languages, expected) =
    each(("europe-france,spain", "en", covered_twice("spain")), ("uk", "en,en", repeated_language))
  desk.must("agent", "REFUSAL dune birch:2d")
  expect desk.send("agent", "REFUSAL dune cedar:2d:{area}:{languages}") == expected
  expect desk.send("agent", "HOLDERS dune") == "OK 1\nbirch:2d"

  expect desk.agree("ash", "exclusive uk en {term} 900") == "OK"
  expect desk.offer("exclusive usa en") == "OK 2"
  for start in ["AMEND 1", "COUNTER 2"] {
    expect desk.send("agent", "{start} 1h exclusive {area} {languages} {term} 900") == expected
  }

  expect desk.heard("birch", 1) == ["asking"]
  expect desk.send("ash", "OFFERS").starts_with("OK 1\noffer 2 open")
}

// Each territory of a small world, and the places in it.
const small_world: [(Str, Str)] = [
  ("world", "world europe france uk scotland"),
  ("europe", "europe france uk scotland"),
  ("france", "france"),
  ("uk", "uk scotland"),
  ("scotland", "scotland"),
]

// `places` has a place once for each part that covers it.
data Written { text: Text, places: List<Text> }

// Returns each territory with each choice of what to leave out of it.
fn every_part() -> List<Written> {
  small_world.flat_map(((name, inside)) => {
    var parts: List<Written> = [Written { text: name, places: inside.words().map(it => "{it}") }]
    for (hole, left_out) in small_world {
      if hole == name or not inside.words().has(hole) { continue }
      parts += parts.map(part => Written {
        text: "{part.text}-{hole}",
        places: part.places.filter(place => not left_out.words().has(place)),
      })
    }

    parts
  })
}

// Three parts are enough to cover any choice of those places.
fn every_list() -> List<Written> {
  parts = every_part()
  var lists = List<Written>()
  for _ in 0..3 {
    lists = parts + lists.flat_map(list => parts.map(part => {
      Written { text: "{list.text},{part.text}", places: list.places + part.places }
    }))
  }

  lists
}

fn name_count(area: Str) -> Int { 1 + area.count(",") + area.count("-") }

test "a list is refused just if it covers a place twice, and one that's no longer can replace it" {
  set_time_limit(120s)
  known = Desk.new().state.catalog
  lists = every_list()
  var accepted = Map<List<Text>, List<Text>>()
  for Written { text, places } in lists {
    twice = places.filter(place => places.count(other => other == place) > 1)
    _ = parse_area(text, known) catch reason {
      expect (text, twice.any(place => "ERR {reason.explain()}" == covered_twice(place)))
        == (text, true)
      continue
    }

    expect (text, twice) == (text, [])
    accepted.get_or_insert(places.sorted(), []).push(text)
  }

  expect accepted.size == 31
  for Written { text, places } in lists {
    same = accepted.get(Set.of(places).keys().sorted()) else panic("{text} can't be written")
    expect same.any(other => other.size <= text.size and name_count(other) <= name_count(text))
  }
}

// ## Periods

const not_months = "ERR malformed expected months written in days, since m is minutes"

test "wherever a period is read, one with years and minutes is refused, and nothing changes" {
  var desk = Desk.new()
  expect desk.agree("ash", "option:30d uk en {term} 900") == "OK"
  desk.must("agent", "REFUSAL dune birch:2d:usa:all")
  expect desk.agree("ash", "exclusive usa en {term} 900") == "OK"
  expect desk.offer("exclusive spain en") == "OK 3"
  told = desk.notices("agent")

  period = each("1y6m", "1y2d6m")
  start = each("OFFER dune ash", "AMEND 2", "COUNTER 3")
  for line in [
    "EXTEND 1 {period}",
    "REFUSAL dune cedar:{period}",
    "REFUSAL dune cedar:{period}:uk:en",
    "{start} {period} exclusive usa en {term} 900",
    "{start} 1h option:{period} usa en {term} 900",
  ] {
    expect desk.send("agent", line) == not_months
  }

  expect desk.notices("agent") == told
  expect desk.send("ash", "DEALS").contains("deal 1 reserved ash 1970-01-31T00:00:00.000Z")
  expect desk.send("agent", "HOLDERS dune") == "OK 1\nbirch:2d:usa:all"
}

test "a period may give years or minutes" {
  var desk = Desk.new()
  (written, shown) =
    each(("1y180d", "545d"), ("1h30m", "1h30m0s"), ("6m", "6m0s"), ("8760h6m0s", "8760h6m0s"))
  expect desk.offer("option:{written} uk en") == "OK 1"
  expect desk.send("ash", "SHOW 1").ends_with(" dune option:{shown} uk en {term} 900")
}

test "in any mix of units, years with minutes are refused, and any other period is their sum" {
  parts: [(Str, Duration)] = [
    each(("", 0s), ("1y", 8760h), ("0y", 0s), ("+1.5y", 13_140h), ("100y", 876_000h)),
    each(("", 0s), ("1w2d", 216h), ("1day", 24h), ("2days3h", 51h)),
    each(("", 0s), ("6m", 6m), ("0m", 0s), (".5m", 30s), ("6min", 6m), ("6minutes", 6m)),
    each(("", 0s), ("30s", 30s), (".5s", 500ms), ("6ms", 6ms), ("6msec", 6ms)),
  ]
  word = parts.map(part => part.0).join("")
  length = parts[0].1 + parts[1].1 + parts[2].1 + parts[3].1

  if parts[0].0 != "" and parts[2].0 != "" {
    expect parse_period(word) fails :malformed("months written in days, since m is minutes")
  } else if 1s <= length <= 876_000h {
    expect parse_period(word) == length
    expect parse_period(format_period(length)) == length
  } else {
    expect parse_period(word) fails :malformed("a period such as 48h or 30d, from 1s to 100y")
  }
}
