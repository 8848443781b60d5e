// Parses a line into a request. README.md lists the commands.
import ./catalog { Catalog }
import ./names { Name }
import ./rejection { Rejection }
import ./syntax { parse_name }
import ./territories { Territory }

pub type Request = query(Query) | command(Command)

// A listing starts after the given key, or from the top if there isn't one.
pub type Query = titles(after: Text) | languages(after: Text) | territories(after: Text)

pub type Command =
  | add_title(Name)
  | add_language(Name)
  | add_territory(name: Name, parent: Territory)

// Names are looked up as they're read. The catalog only grows, so what's found in it here still
// holds when the command runs.
pub fn parse(line: Str, known: Catalog) -> Request {
  match line.words().list()[..] {
    ["TITLE", name] => :command(:add_title(parse_name(name)))
    ["LANGUAGE", name] => :command(:add_language(parse_name(name)))
    ["TERRITORY", name, parent] =>
      :command(:add_territory(parse_name(name), known.territory(parse_name(parent))))
    ["TITLES"] => :query(:titles(""))
    ["TITLES", after] => :query(:titles(after))
    ["LANGUAGES"] => :query(:languages(""))
    ["LANGUAGES", after] => :query(:languages(after))
    ["TERRITORIES"] => :query(:territories(""))
    ["TERRITORIES", after] => :query(:territories(after))
    [word, ..] if usage(word) is some(arguments) => fail Rejection.malformed("{word} {arguments}")
    else => fail Rejection.unknown
  }
}

table usage(command: Str) -> Str? {
  "TITLE" or "LANGUAGE"                    => "name"
  "TERRITORY"                              => "name parent"
  "TITLES" or "LANGUAGES" or "TERRITORIES" => "[after]"
  else                                     => none
}
