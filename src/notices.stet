// What each party has been told, numbered from 1. A notice is saved in the change that causes it,
// so a party that's offline or cut off reads it when it comes back.
import server/store
import ./names { Party }

data Notice { line: Text }

pub type Notices { rows: store.Table<(Text, Int), Notice> = store.Table() }
pub Notices is store.Tables

pub fn Notices.new() -> Notices { Notices {} }

pub fn Notices.count(self, party: Party) -> Int { @rows.count_under(party.key()) }

pub fn Notices.tell(edit self, party: Party, line: Str) {
  claim @extends(old self) and @has_told(party, line)

  // Nobody else can read it.
  claim every other: Party, number: Int {
    other == party or @line(other, number) == (old self).line(other, number)
  }

  @rows.insert((party.key(), @count(party) + 1), Notice { line })
}

pub fn Notices.get(self, party: Party, number: Int) -> Text? {
  claim result == @line(party, number)

  @rows.get((party.key(), number)).map(notice => notice.line)
}

pub fn Notices.only_adds_to(self, before: Notices) -> Bool {
  @rows.all_old_rows(before.rows, _ => false)
}

// ## What the claims mean

pub spec fn Notices.line(self, party: Party, number: Int) -> Text? {
  @rows.row((party.key(), number))?.line
}

pub spec fn Notices.has_told(self, party: Party, line: Str) -> Bool {
  any number: Int { @line(party, number) == line }
}

pub spec fn Notices.extends(self, was: Notices) -> Bool {
  every key: (Text, Int) {
    was.rows.row(key) is none or @rows.row(key) == was.rows.row(key)
  }
}
