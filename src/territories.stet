// Territories, and the areas that deals make of them.
import ./names { Name }

// A territory is known by its path down from the world, as in ["europe", "france"]. The world's own
// path is empty.
pub data Territory { path: List<Name> }

// A territory minus some that lie inside it.
pub data Region { territory: Territory, except: List<Territory> }

// All that's in any of its regions.
pub data Area { regions: List<Region> }

pub const world_name = "world"

pub fn Territory.name(self) -> Text { @path.last() else world_name }

pub fn Territory.parent_name(self) -> Text { @path.get(@path.size - 2) else world_name }

// ## What the claims mean

// A place is any territory, even one that hasn't been defined yet. It stands for the land that's
// inside that territory and not inside a smaller one.
pub spec fn Territory.lies_in(self, outer: Territory) -> Bool { outer.path.is_prefix_of(@path) }

spec fn Region.includes(self, place: Territory) -> Bool {
  place.lies_in(@territory) and every hole in @except { not place.lies_in(hole) }
}

pub spec fn Area.includes(self, place: Territory) -> Bool {
  any region in @regions { region.includes(place) }
}

// This holds for what a request says, but not for all that earlier releases saved.
pub spec fn Area.has_each_once(self) -> Bool {
  every j in 0..@regions.size {
    every i in 0..j {
      every place: Territory {
        not (@regions[i].includes(place) and @regions[j].includes(place))
      }
    }
  }
}

// ## Comparing them

// A territory contains itself.
pub fn Territory.contains(self, other: Territory) -> Bool {
  claim result == (@path.size <= other.path.size and @path == other.path[..@path.size])
  claim result == other.lies_in(self)

  if @path.size > other.path.size { return false }

  // Neighbors differ only at the end of their paths, so look there first.
  for i in reverse 0..@path.size {
    if @path[i] != other.path[i] { return false }
  }

  true
}

pub fn Region.covers(self, place: Territory) -> Bool {
  claim result == @includes(place)

  @territory.contains(place) and not @except.any(hole => hole.contains(place))
}

pub fn Area.covers(self, place: Territory) -> Bool {
  claim result == @includes(place)

  @regions.any(region => region.covers(place))
}

// Two territories are either nested or apart. So if two regions share anything, they share the top
// of the inner one.
fn Region.shared_place(self, other: Region) -> Territory? {
  claim if result is some(place) { @includes(place) and other.includes(place) }
  claim if result is none {
    every place: Territory { not (@includes(place) and other.includes(place)) }
  }

  is_inner = @territory.path.size >= other.territory.path.size
  inner = if is_inner { @territory } else { other.territory }
  if @covers(inner) and other.covers(inner) { inner } else { none }
}

// Returns a place that both areas cover, if there is one.
pub fn Area.shared_place(self, other: Area) -> Territory? {
  claim if result is some(place) { @includes(place) and other.includes(place) }
  claim if result is none {
    every place: Territory { not (@includes(place) and other.includes(place)) }
  }

  for mine in @regions {
    for theirs in other.regions {
      if mine.shared_place(theirs) is some(place) { return place }
    }
  }

  none
}

// Returns a place that two of its regions cover, if there is one.
pub fn Area.place_covered_twice(self) -> Territory? {
  claim (result is none) == @has_each_once()
  claim if result is some(place) {
    any j in 0..@regions.size {
      any i in 0..j { @regions[i].includes(place) and @regions[j].includes(place) }
    }
  }

  for j, later in @regions {
    for i in 0..j {
      if @regions[i].shared_place(later) is some(place) { return place }
    }
  }

  none
}

// Returns a place that this area covers and `outer` doesn't, if there is one. Going down from the
// world, the first such place is where one of these regions begins, or one of outer's holes.
pub fn Area.place_outside(self, outer: Area) -> Territory? {
  claim if result is some(place) { @includes(place) and not outer.includes(place) }
  claim if result is none {
    every place: Territory {
      if @includes(place) { outer.includes(place) }
    }
  }

  for mine in @regions {
    if mine.covers(mine.territory) and not outer.covers(mine.territory) { return mine.territory }
  }

  for theirs in outer.regions {
    for hole in theirs.except {
      if @covers(hole) and not outer.covers(hole) { return hole }
    }
  }

  prove every place: Territory {
    if @includes(place) { outer.includes(place) }
  } by {
    borders_decide(self, outer, place)
  }

  none
}

// Any other place is inside `outer` because its parent is.
proof fn borders_decide(inner: Area, outer: Area, place: Territory) {
  require every mine in inner.regions {
    if mine.includes(mine.territory) { outer.includes(mine.territory) }
  }

  require every theirs in outer.regions {
    every hole in theirs.except {
      if inner.includes(hole) { outer.includes(hole) }
    }
  }

  claim if inner.includes(place) { outer.includes(place) }
  decreases place.path.size

  if place.path.size > 0 {
    borders_decide(inner, outer, Territory { path: place.path[..place.path.size - 1] })
  }
}
