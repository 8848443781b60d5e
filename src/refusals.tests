import ./desk { Desk }

test "an agent ranks a title's holders, and replaces or clears the list" {
  var desk = Desk.new()
  expect desk.send("agent", "REFUSAL dune cedar:2d birch:90m") == "OK"
  expect desk.send("agent", "HOLDERS dune") == "OK 2\ncedar:2d\nbirch:1h30m0s"
  expect desk.send("agent", "HOLDERS emma") == "OK 0"

  expect desk.send("agent", "REFUSAL dune none") == "OK"
  expect desk.send("agent", "HOLDERS dune") == "OK 0"
}

test "a list of holders has to make sense" {
  var desk = Desk.new()
  expect desk.send("agent", "REFUSAL dune ash:1h birch:1h ash:2h")
    == "ERR malformed expected each holder once"
  expect desk.send("agent", "REFUSAL dune elm:1h") == "ERR missing there's no publisher elm"
  expect desk.send("agent", "REFUSAL kim ash:1h") == "ERR missing there's no title kim"
  for line in ["REFUSAL dune", "REFUSAL dune ash", "REFUSAL dune ash:0s"] {
    expect desk.send("agent", line).starts_with("ERR malformed")
  }
}

test "a publisher can't set or read the holders" {
  var desk = Desk.new()
  line = each("REFUSAL dune ash:1h", "HOLDERS dune")
  expect desk.send("ash", line) == "ERR forbidden that isn't yours to do"
}

// ## Scopes

// Birch holds first refusal on French, and Cedar on English in the UK.
fn desk_with_scopes() -> Desk {
  var desk = Desk.new()
  for line in ["LANGUAGE de", "TERRITORY uk europe", "TERRITORY scotland uk"] {
    desk.must("agent", line)
  }

  desk.set_holders(first_holders)
  desk
}

const first_holders = "birch:2d:world:fr cedar:2d:uk:en"

fn Desk.set_holders(edit self, holders: Str) { @must("agent", "REFUSAL dune {holders}") }

test "a scope is listed as it was written, unless it's world:all" {
  var desk = desk_with_scopes()
  (written, listed) = each(
    ("cedar:2d:europe-france,usa:en,de", "cedar:2d:europe-france,usa:en,de"),
    ("dale:2d:europe:all-de", "dale:2d:europe:all-de"),
    ("dale:2d:uk:all", "dale:2d:uk:all"),
    ("dale:2d:world,uk:all", "dale:2d:world,uk:all"),
    ("dale:2d:world:all", "dale:2d"),
  )
  desk.set_holders("birch:2d:world:fr {written}")
  expect desk.send("agent", "HOLDERS dune") == "OK 2\nbirch:2d:world:fr\n{listed}"
}

test "a scope that makes no sense is refused as a deal's is, and the holders stay as they were" {
  var desk = desk_with_scopes()
  (holders, expected) = each(
    ("birch:2d:uk", "malformed expected publisher:period:territories:languages"),
    ("birch:2d:uk:en:fr", "malformed expected publisher:period:territories:languages"),
    ("birch:2d::", "malformed expected a name of 1 to 64 of a-z, 0-9 and _"),
    ("birch:2d:uk:all-en,fr", "malformed expected all-language-language, with no commas"),
    ("birch:2d:uk-usa:en", "malformed expected a territory inside uk, and not usa"),
    ("birch:2d:uk:en birch:2d:usa:en", "malformed expected each holder once"),
    ("birch:2d:mars:en", "missing there's no territory mars"),
    ("birch:2d:uk:all-xx", "missing there's no language xx"),
    ("birch:2d:uk{",uk".repeat(256)}:en", "limit a deal names 256 territories at most"),
  )
  expect desk.send("agent", "REFUSAL dune {holders}") == "ERR {expected}"
  expect desk.send("agent", "HOLDERS dune") == "OK 2\nbirch:2d:world:fr\ncedar:2d:uk:en"
}
