import ./desk { Desk }
import ./replies { forbidden }

test "territories nest, and each name is defined once" {
  var desk = Desk.new()
  expect desk.send("agent", "TERRITORY corsica france") == "OK"
  expect desk.send("ash", "TERRITORIES")
    == "OK 8\ncorsica france\neurope world\nfrance europe\nitaly europe\nscotland uk\n"
      + "spain europe\nuk europe\nusa world"

  expect desk.send("agent", "TERRITORY peru america") == "ERR missing there's no territory america"
  for line in [
    "TERRITORY france europe",
    "TERRITORY world usa",
    "LANGUAGE en",
    "LANGUAGE all",
    "TITLE dune",
  ] {
    expect desk.send("agent", line) == "ERR exists that name is taken"
  }
}

fn stays(name: Str, parent: Str) -> Text {
  "ERR exists {name} stays directly inside {parent} and can't be moved"
}

test "an agent who tries to put a region around a territory is told that it didn't move" {
  var desk = Desk.new()
  desk.must("agent", "TERRITORY north_america world")
  expect desk.send("agent", "TERRITORY usa north_america") == stays("usa", "world")
  expect desk.send("agent", "TERRITORY scotland europe") == stays("scotland", "uk")
  expect desk.send("agent", "TERRITORY usa mars") == "ERR missing there's no territory mars"
  expect desk.send("ash", "TERRITORY usa north_america") == forbidden
  expect desk.send("agent", "TERRITORIES").lines().has("usa world")
}

test "whichever territory is defined again, nothing moves, and a wrong parent is corrected" {
  var desk = Desk.new()
  desk.must("agent", "TERRITORY corsica france")
  listed = desk.send("agent", "TERRITORIES")
  nestings = "{listed}\nworld".lines()[1..].map(line => "{line}")
  (name, own_parent) = nestings[each(0..nestings.size)].cut(' ')
  (given, _) = nestings[each(0..nestings.size)].cut(' ')

  expected = if own_parent is some(parent) and parent != given {
    stays(name, parent)
  } else {
    "ERR exists that name is taken"
  }

  expect desk.send("agent", "TERRITORY {name} {given}") == expected
  expect desk.send("agent", "TERRITORIES") == listed
}

test "only agents define things" {
  var desk = Desk.new()
  line = each("TITLE kim", "LANGUAGE de", "TERRITORY peru world")
  expect desk.send("ash", line) == forbidden
}

test "territories nest only so deep" {
  var desk = Desk.new()
  desk.must("agent", "TERRITORY t1 world")
  for depth in 2..=16 { desk.must("agent", "TERRITORY t{depth} t{depth - 1}") }
  expect desk.send("agent", "TERRITORY t17 t16") == "ERR limit territories nest 16 deep at most"
}

test "a long listing comes in pages" {
  var desk = Desk.new()
  for n in 100..200 { desk.must("agent", "LANGUAGE x{n}") }
  first_page = desk.send("ash", "LANGUAGES")
  expect first_page.starts_with("OK 100\nen\nes\nfr\nx100\n") and first_page.ends_with("\nx196")
  expect desk.send("ash", "LANGUAGES x196") == "OK 3\nx197\nx198\nx199"
}
