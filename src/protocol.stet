// Parses a line into a request. README.md lists the commands.
import ./names { Name }
import ./rejection { Rejection }

pub type Request = query(Query) | command(Command)

// A listing starts after the given name, or from the top if that's empty.
pub type Query = titles(after: Text)

pub type Command = add_title(Name)

pub fn parse(line: Str) -> Request {
  match line.words().list()[..] {
    ["TITLE", name] => :command(:add_title(parse_name(name)))
    ["TITLES"] => :query(:titles(""))
    ["TITLES", after] => :query(:titles(after))
    [word, ..] if usage(word) is some(arguments) => fail Rejection.malformed("{word} {arguments}")
    else => fail Rejection.unknown
  }
}

table usage(command: Str) -> Str? {
  "TITLE"  => "name"
  "TITLES" => "[after]"
  else     => none
}

fn parse_name(word: Str) -> Name {
  Name.of(word) else fail Rejection.malformed("a name of 1 to 64 of a-z, 0-9 and _")
}
