// Parses a line into a request. README.md lists the commands.
import ./catalog { Catalog }
import ./names { Id, Name }
import ./negotiation { Bid, Response }
import ./refusals { Holder }
import ./rejection { Rejection }
import ./rights { whole_title }
import ./syntax { parse_id, parse_name, parse_period, parse_scope, parse_terms, terms_usage }
import ./terms { Period }
import ./territories { Territory }

pub type Request = query(Query) | command(Command)

// A listing starts after the given key, or from the top if there isn't one.
pub type Query =
  | titles(after: Text)
  | languages(after: Text)
  | territories(after: Text)
  | holders(title: Name)
  | offers(after: Id)
  | deals(after: Id)
  | show(Id)

pub type Command =
  | add_title(Name)
  | add_language(Name)
  | add_territory(name: Name, parent: Territory)
  | set_holders(title: Name, holders: List<Holder>)
  | offer(title: Name, publisher: Name, bid: Bid)
  | counter(offer: Id, bid: Bid)
  | accept(offer: Id)
  | decline(offer: Id)
  | withdraw(offer: Id)
  | amend(deal: Id, bid: Bid)
  | respond(deal: Id, response: Response)
  | extend(deal: Id, period: Period)

pub fn Command.is_for_agents(self) -> Bool {
  match self {
    :add_title(_) | :add_language(_) | :add_territory(_, _) | :set_holders(_, _) => true
    :extend(_, _) => true
    :offer(_, _, _) | :counter(_, _) | :accept(_) | :decline(_) | :withdraw(_) => false
    :amend(_, _) | :respond(_, _) => false
  }
}

spec fn Command.has_each_once(self) -> Bool {
  match self {
    :offer(_, _, bid) | :counter(_, bid) | :amend(_, bid) =>
      bid.terms.rights.area.has_each_once() and bid.terms.rights.languages.have_each_once()
    :set_holders(_, holders) => every holder in holders {
      holder.scope.area.has_each_once() and holder.scope.languages.have_each_once()
    }
    :add_title(_) | :add_language(_) | :add_territory(_, _) => true
    :accept(_) | :decline(_) | :withdraw(_) | :respond(_, _) | :extend(_, _) => true
  }
}

// A connection's first line. The client has already had its notices up to `last_notice`.
pub data Hello { token: Text, last_notice: Int }

pub fn parse_hello(line: Str) -> Hello? {
  match line.words().list()[..] {
    ["HELLO", token] => Hello { token, last_notice: 0 }
    ["HELLO", token, number] => Hello { token, last_notice: try number.parse_digits(10) }
    else => none
  }
}

// Names are looked up as they're read. The catalog only grows, so what's found in it here still
// holds when the command runs. `publishers` are those that the caller may name.
pub fn parse(line: Str, known: Catalog, publishers: [Text]) -> Request {
  // **Holders.** No other request is read as one to set them.
  claim if succeeds and result is :command(:set_holders(_, _)) {
    line.words().list().first() == "REFUSAL"
  }

  // **Each once.** No offer or scope covers a territory or names a language twice.
  claim if succeeds and result is :command(command) { command.has_each_once() }

  words = line.words().list()
  match words[..] {
    ["TITLE", name] => :command(:add_title(parse_name(name)))
    ["LANGUAGE", name] => :command(:add_language(parse_name(name)))
    ["TERRITORY", name, parent] =>
      :command(:add_territory(parse_name(name), known.territory(parse_name(parent))))
    ["REFUSAL", title, "none"] => :command(:set_holders(known.title(parse_name(title)), []))
    ["REFUSAL", title, _, ..] => {
      holders = words[2..].map(word => parse_holder(word, known, publishers))
      :command(:set_holders(known.title(parse_name(title)), holders))
    }
    ["OFFER", title, publisher, _, ..] => :command(
      :offer(
        known.title(parse_name(title)),
        parse_publisher(publisher, publishers),
        parse_bid(words[3..], known),
      )
    )
    ["COUNTER", id, _, ..] => :command(:counter(parse_id(id), parse_bid(words[2..], known)))
    ["ACCEPT", id] => :command(:accept(parse_id(id)))
    ["DECLINE", id] => :command(:decline(parse_id(id)))
    ["WITHDRAW", id] => :command(:withdraw(parse_id(id)))
    ["AMEND", id, _, ..] => :command(:amend(parse_id(id), parse_bid(words[2..], known)))
    ["MATCH", id] => :command(:respond(parse_id(id), :match_terms))
    ["PASS", id] => :command(:respond(parse_id(id), :pass))
    ["RELEASE", id] => :command(:respond(parse_id(id), :release))
    ["EXTEND", id, period] => :command(:extend(parse_id(id), parse_period(period)))
    ["TITLES"] => :query(:titles(""))
    ["TITLES", after] => :query(:titles(after))
    ["LANGUAGES"] => :query(:languages(""))
    ["LANGUAGES", after] => :query(:languages(after))
    ["TERRITORIES"] => :query(:territories(""))
    ["TERRITORIES", after] => :query(:territories(after))
    ["HOLDERS", title] => :query(:holders(known.title(parse_name(title))))
    ["OFFERS"] => :query(:offers(Id(0)))
    ["OFFERS", after] => :query(:offers(parse_id(after)))
    ["DEALS"] => :query(:deals(Id(0)))
    ["DEALS", after] => :query(:deals(parse_id(after)))
    ["SHOW", id] => :query(:show(parse_id(id)))
    [word, ..] if usage(word) is some(arguments) => fail Rejection.malformed("{word} {arguments}")
    else => fail Rejection.unknown
  }
}

fn usage(command: Str) -> Text? {
  match command {
    "TITLE" | "LANGUAGE" => "name"
    "TERRITORY" => "name parent"
    "REFUSAL" => "title publisher:period ..., or REFUSAL title none"
    "HOLDERS" => "title"
    "OFFER" => "title publisher open-for {terms_usage}"
    "COUNTER" | "AMEND" => "id open-for {terms_usage}"
    "ACCEPT" | "DECLINE" | "WITHDRAW" | "MATCH" | "PASS" | "RELEASE" | "SHOW" => "id"
    "EXTEND" => "id period"
    "TITLES" | "LANGUAGES" | "TERRITORIES" | "OFFERS" | "DEALS" => "[after]"
    else => none
  }
}

fn parse_bid(words: [Str], known: Catalog) -> Bid {
  require not words.is_empty()

  Bid { open_for: parse_period(words[0]), terms: parse_terms(words[1..], known) }
}

fn parse_holder(word: Str, known: Catalog, publishers: [Text]) -> Holder {
  parts = word.split(':').list()
  [name, window, ..] = parts[..] else fail Rejection.malformed("publisher:period")
  Holder {
    name: parse_publisher(name, publishers),
    window: parse_period(window),
    scope: match parts[2..] {
      [] => whole_title
      [area, languages] => parse_scope(area, languages, known)
      else => fail Rejection.malformed("publisher:period:territories:languages")
    },
  }
}

fn parse_publisher(word: Str, publishers: [Text]) -> Name {
  name = parse_name(word)
  if publishers.has(name) { name } else { fail Rejection.missing("publisher {name}") }
}
