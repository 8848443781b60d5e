// How terms are written on the wire, in both directions:
//
//     exclusive europe-france-spain,usa en,fr 2027-01-01 2031-12-31 50000
import time { Date }
import ./catalog { Catalog }
import ./names { Id, Name }
import ./rejection { Rejection }
import ./rights { Language, Languages, Rights, Scope, Term, all_languages_name }
import ./terms { Kind, Period, Price, Terms }
import ./territories { Area, Region }

pub const terms_usage = "kind territories languages first-day last-day price"

// Comparing two areas takes time in proportion to the product of their sizes.
const max_area_names = 256

const number_chars = ascii_set("0123456789.")

// ## Reading

pub fn parse_name(word: Str) -> Name {
  Name.of(word) else fail Rejection.malformed("a name of 1 to 64 of a-z, 0-9 and _")
}

pub fn parse_id(word: Str) -> Id {
  Id(word.parse_digits(10) else fail Rejection.malformed("an id in digits"))
}

pub fn parse_period(word: Str) -> Period {
  if time.parse_duration(word) is some(length) {
    if gives_years_and_minutes(word) {
      fail Rejection.malformed("months written in days, since m is minutes")
    }

    if Period.of(length) is some(period) { return period }
  }

  fail Rejection.malformed("a period such as 48h or 30d, from 1s to 100y")
}

fn gives_years_and_minutes(period: Str) -> Bool {
  units = period.split_in(number_chars)
  units.has("y") and units.any(unit => unit == "m" or unit.starts_with("min"))
}

pub fn parse_terms(words: [Str], known: Catalog) -> Terms {
  [kind, area, languages, first, last, price] = words else fail Rejection.malformed(terms_usage)
  Terms {
    kind: parse_kind(kind),
    rights: Rights {
      area: parse_area(area, known),
      languages: parse_languages(languages, known),
      term: parse_term(first, last),
    },
    price: parse_price(price),
  }
}

pub fn parse_scope(area: Str, languages: Str, known: Catalog) -> Scope {
  Scope { area: parse_area(area, known), languages: parse_languages(languages, known) }
}

fn parse_kind(word: Str) -> Kind {
  match word.cut(':') {
    ("exclusive", none) => :exclusive
    ("nonexclusive", none) => :nonexclusive
    ("option", some(length)) => :option(parse_period(length))
    else => fail Rejection.malformed("exclusive, nonexclusive or option:period")
  }
}

fn parse_area(word: Str, known: Catalog) -> Area {
  if word.count(",") + word.count("-") >= max_area_names {
    fail Rejection.limit("a deal names {max_area_names} territories")
  }

  area = Area { regions: word.split(',').list().map(region => parse_region(region, known)) }

  // `europe-france,spain` is likely meant to leave Spain out.
  if area.place_covered_twice() is some(place) {
    fail Rejection.malformed(
      "each territory once, but {place.name()} is covered twice; - leaves one out"
    )
  }

  area
}

fn parse_region(word: Str, known: Catalog) -> Region {
  named = word.split('-').list().map(name => known.territory(parse_name(name)))
  territory = named[0]
  except = copy named[1..]

  // Leaving out anything else would leave out nothing or everything, which must be a slip.
  for hole in except {
    if hole == territory or not territory.contains(hole) {
      fail Rejection.malformed("a territory inside {territory.name()}, and not {hole.name()}")
    }
  }

  Region { territory, except }
}

fn parse_languages(word: Str, known: Catalog) -> Languages {
  if word == all_languages_name { return :all }
  if word.strip_prefix("{all_languages_name}-") is some(left_out) {
    if left_out.has(',') {
      fail Rejection.malformed("all-language-language, with no commas")
    }

    return :all_but(parse_language_list(left_out.split('-').list(), known))
  }

  :only(parse_language_list(word.split(',').list(), known))
}

fn parse_language_list(words: [Str], known: Catalog) -> List<Language> {
  listed = words.map(word => known.language(parse_name(word)))
  if Set.of(listed).size < listed.size { fail Rejection.malformed("each language once") }
  listed
}

fn parse_term(first_word: Str, last_word: Str) -> Term {
  first = parse_date(first_word)
  last = parse_date(last_word)
  if last < first {
    fail Rejection.malformed("a term that doesn't end before it starts")
  }

  Term { first, last }
}

fn parse_date(word: Str) -> Date {
  Date.parse(word) else fail Rejection.malformed("a date such as 2027-12-31")
}

fn parse_price(word: Str) -> Price {
  word.parse_digits(10) else fail Rejection.malformed("a price in digits")
}

// ## Writing

pub fn format_terms(given: Terms) -> Text {
  Rights { area, languages, term, .. } = given.rights
  scope = "{format_area(area)} {format_languages(languages)}"
  "{format_kind(given.kind)} {scope} {term.first} {term.last} {given.price}"
}

pub fn format_scope(scope: Scope, separator: Str) -> Text {
  "{format_area(scope.area)}{separator}{format_languages(scope.languages)}"
}

pub fn format_period(period: Period) -> Text {
  days = period.seconds() / 86_400
  if period == 24h * days { "{days}d" } else { time.format_duration(period) }
}

fn format_kind(kind: Kind) -> Text {
  match kind {
    :exclusive => "exclusive"
    :nonexclusive => "nonexclusive"
    :option(length) => "option:{format_period(length)}"
  }
}

fn format_area(area: Area) -> Text { area.regions.map(region => format_region(region)).join(",") }

fn format_region(region: Region) -> Text {
  region.territory.name() + region.except.map(hole => "-{hole.name()}").join("")
}

fn format_languages(languages: Languages) -> Text {
  match languages {
    :all => all_languages_name
    :only(listed) => listed.join(",")
    :all_but(left_out) => "{all_languages_name}-{left_out.join("-")}"
  }
}
