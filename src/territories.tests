fn territory(path: Str) -> Territory {
  Territory { path: path.words().map(word => Name.of(word) else panic("not a name")) }
}

fn area(path: Str, except: [Str] = []) -> Area {
  Area {
    regions: [Region { territory: territory(path), except: except.map(hole => territory(hole)) }],
  }
}

fn shared_name(a: Area, b: Area) -> Text? { a.shared_place(b).map(place => place.name()) }

test "a region overlaps what's inside it, and not its neighbors" {
  expect shared_name(area("europe"), area("europe france")) == "france"
  expect shared_name(area("europe france"), area("")) == "france"
  expect shared_name(area(""), area("")) == "world"
  expect shared_name(area("europe france"), area("europe spain")) is none
}

test "what's left out of a region is free, along with all that's inside it" {
  rest = area("europe", ["europe france", "europe spain"])
  expect shared_name(rest, area("europe france")) is none
  expect shared_name(rest, area("europe spain catalonia")) is none
  expect shared_name(rest, area("europe italy")) == "italy"
  expect shared_name(rest, area("", ["europe"])) is none
}

test "a region is more than the territories that are left out of it" {
  expect shared_name(area("iberia", ["iberia spain"]), area("iberia", ["iberia portugal"]))
    == "iberia"
}

fn both(a: Area, b: Area) -> Area { Area { regions: a.regions + b.regions } }

fn name_outside(a: Area, b: Area) -> Text? { a.place_outside(b).map(place => place.name()) }

test "an area is inside another by what it covers, however it's written" {
  rest = area("europe", ["europe spain"])
  expect name_outside(rest, area("europe")) is none
  expect name_outside(rest, area("", ["europe spain catalonia"])) is none
  expect name_outside(area("europe"), both(rest, area("europe spain"))) is none
  expect name_outside(area("europe"), rest) == "spain"
  expect name_outside(area("europe spain catalonia"), rest) == "catalonia"

  most_of_spain = area("europe spain", ["europe spain catalonia"])
  expect name_outside(area("europe"), both(rest, most_of_spain)) == "catalonia"
}

test "a region isn't inside a list of its territories" {
  expect name_outside(area("iberia"), both(area("iberia spain"), area("iberia portugal")))
    == "iberia"
}
