fn territory(path: Str) -> Territory {
  Territory { path: path.words().map(word => Name.of(word) else panic("not a name")) }
}

fn area(path: Str, except: [Str] = []) -> Area {
  Area {
    regions: [Region { territory: territory(path), except: except.map(hole => territory(hole)) }],
  }
}

fn shared_name(a: Area, b: Area) -> Text? { a.shared_place(b).map(place => place.name()) }

test "a region overlaps what's inside it, and not its neighbors" {
  expect shared_name(area("europe"), area("europe france")) == "france"
  expect shared_name(area("europe france"), area("")) == "france"
  expect shared_name(area(""), area("")) == "world"
  expect shared_name(area("europe france"), area("europe spain")) is none
}

test "what's left out of a region is free, along with all that's inside it" {
  rest = area("europe", ["europe france", "europe spain"])
  expect shared_name(rest, area("europe france")) is none
  expect shared_name(rest, area("europe spain catalonia")) is none
  expect shared_name(rest, area("europe italy")) == "italy"
  expect shared_name(rest, area("", ["europe"])) is none
}

test "a region is more than the territories that are left out of it" {
  expect shared_name(area("iberia", ["iberia spain"]), area("iberia", ["iberia portugal"]))
    == "iberia"
}
