// What each party has been told, numbered from 1. A notice is saved in the change that causes it,
// so a party that's offline or cut off reads it when it comes back.
import server/store
import ./names { Party }

data Notice { line: Text }

pub type Notices { rows: store.Table<(Text, Int), Notice> = store.Table() }
pub Notices is store.Tables

pub fn Notices.new() -> Notices { Notices {} }

pub fn Notices.count(self, party: Party) -> Int { @rows.count_under(party.key()) }

pub fn Notices.tell(edit self, party: Party, line: Str) {
  @rows.insert((party.key(), @count(party) + 1), Notice { line })
}

pub fn Notices.get(self, party: Party, number: Int) -> Text? {
  @rows.get((party.key(), number)).map(notice => notice.line)
}
