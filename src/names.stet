// Names, and the parties to a negotiation.

// The name of a title, a territory, a language or a publisher. There's one way to spell each, so
// two names are the same thing only if they're equal.
pub type Name = Text where is_name(it)

fn is_name(text: Str) -> Bool {
  1 <= text.size <= 64 and text.bytes.all(c => c is 'a'..='z' | '0'..='9' | '_')
}

// Every agent acts for the agency, so one can finish what another began.
pub type Party = agency | publisher(Name)

// What a party's rows are stored under. No publisher's name can be the agency's key.
pub fn Party.key(self) -> Text {
  if self is :publisher(name) { name } else { "*" }
}

// Offers are numbered from 1.
pub type Id = distinct Int
