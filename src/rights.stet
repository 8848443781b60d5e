// The rights in a title that a deal covers, and whether two deals' rights overlap.
import time { Date }
import ./names { Name }
import ./territories { Area, Region, Territory }

// This is how a request says `Languages.all`, so no language has this name. In a Use, it stands for
// the languages that haven't been defined yet.
pub const all_languages_name = "all"

pub type Language = Name where it != all_languages_name

// `all` and `all_but` include the languages that are defined later.
pub type Languages = all | only(List<Name>) | all_but(List<Language>)

// Both days are included.
pub data Term { first: Date, last: Date } where first <= last

pub data Rights { area: Area, languages: Languages, term: Term }

// What a first refusal is on. It covers every day.
pub data Scope { area: Area, languages: Languages }

pub const whole_title = Scope {
  area: Area { regions: [Region { territory: Territory { path: [] }, except: [] }] },
  languages: :all,
}

// The smallest thing that can be sold: one place and one language, for one day.
pub data Use { place: Territory, language: Name, day: Date }

// This is what rights mean. The claims about overlaps all rest on it.
pub spec fn Rights.cover(self, use: Use) -> Bool {
  @area.includes(use.place)
    and @languages.include(use.language)
    and @term.first <= use.day <= @term.last
}

spec fn Languages.include(self, language: Name) -> Bool {
  match self {
    :all => true
    :only(names) => any name in names { name == language }
    :all_but(names) => every name in names { name != language }
  }
}

pub spec fn Languages.have_each_once(self) -> Bool {
  match self {
    :all => true
    :only(names) => names.all_distinct(name => name)
    :all_but(names) => names.all_distinct(name => name)
  }
}

pub spec fn Rights.overlap(self, other: Rights) -> Bool {
  any use: Use { @cover(use) and other.cover(use) }
}

// `all` is more than any list of languages, however long, and whatever is left out of it.
pub spec fn Rights.lie_inside(self, outer: Rights) -> Bool {
  (every use: Use {
    if @cover(use) { outer.cover(use) }
  }) and (@languages is :only(_) or outer.languages is not :only(_))
}

pub fn Languages.has(self, language: Name) -> Bool {
  claim result == @include(language)

  match self {
    :all => true
    :only(names) => names.has(language)
    :all_but(names) => not names.any(name => name == language)
  }
}

fn Languages.shared_language(self, other: Languages) -> Name? {
  claim if result is some(language) { @include(language) and other.include(language) }
  claim if result is none {
    every language: Name { not (@include(language) and other.include(language)) }
  }

  match (self, other) {
    (:only(names), _) => names.first_where(name => other.has(name))
    (_, :only(names)) => names.first_where(name => @has(name))
    (:all | :all_but(_), :all | :all_but(_)) => all_languages_name
  }
}

// Returns a use that both cover, if there is one.
pub fn Rights.shared_use(self, other: Rights) -> Use? {
  // **Overlap.** It takes territory, language and term all at once, and none is missed.
  claim if result is some(use) { @cover(use) and other.cover(use) }
  claim (result is not none) == @overlap(other)

  day = if @term.first < other.term.first { other.term.first } else { @term.first }
  if day > @term.last or day > other.term.last { return none }
  language = try @languages.shared_language(other.languages)
  Use { place: try @area.shared_place(other.area), language, day }
}

fn Languages.are_among(self, outer: Languages) -> Bool {
  match (self, outer) {
    (:only(names), _) => names.all(name => outer.has(name))
    (_, :only(_)) => false
    (_, :all) => true
    (_, :all_but(names)) => not names.any(name => @has(name))
  }
}

pub fn Rights.are_inside(self, outer: Rights) -> Bool {
  // **Inside.** It goes by what's covered, however that's written.
  claim if result { @lie_inside(outer) }
  claim if @overlap(outer) and @lie_inside(outer) { result }

  // Start from a use that both cover, and vary one part of it at a time.
  prove if @shared_use(outer) is some(use) and @lie_inside(outer) {
    outer.cover(Use { ..use, day: @term.first })
      and outer.cover(Use { ..use, day: @term.last })
      and (every language: Name {
        if @languages.include(language) { outer.cover(Use { ..use, language }) }
      })
      and (every place: Territory {
        if @area.includes(place) { outer.cover(Use { ..use, place }) }
      })
  }

  outer.term.first <= @term.first
    and @term.last <= outer.term.last
    and @languages.are_among(outer.languages)
    and @area.place_outside(outer.area) is none
}

// ## Scopes

pub spec fn Scope.covers(self, use: Use) -> Bool {
  @area.includes(use.place) and @languages.include(use.language)
}

pub spec fn Rights.touch(self, scope: Scope) -> Bool {
  opaque
  any use: Use { @cover(use) and scope.covers(use) }
}

// As in `lie_inside`, no list holds all languages, or all but some.
pub spec fn Rights.lie_within(self, scope: Scope) -> Bool {
  opaque
  (every use: Use {
    if @cover(use) { scope.covers(use) }
  }) and (@languages is :only(_) or scope.languages is not :only(_))
}

// How much of some rights a scope covers.
pub type Coverage = nothing | part | whole

pub fn Scope.coverage(self, wanted: Rights) -> Coverage {
  // **Touching.** It takes a territory and a language at once, and goes by what's covered.
  claim (result is not :nothing) == wanted.touch(self)
  claim (result is :whole) == (wanted.touch(self) and wanted.lie_within(self))

  // A scope covers every day, so it's compared on the days that are wanted.
  scoped = Rights { area: @area, languages: @languages, term: wanted.term }
  if wanted.shared_use(scoped) is none { return :nothing }
  if wanted.are_inside(scoped) { :whole } else { :part }
}
