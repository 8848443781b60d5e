// Who holds first refusal on each title.
import server/store
import ./names { Name }
import ./rejection { Rejection }
import ./rights { Scope, whole_title }
import ./terms { Period }

// `window` is how long the holder has to match a deal, from when it's asked.
pub data Holder { name: Name, window: Period, scope: Scope = whole_title }

data Ranking { holders: List<Holder> }

pub type Refusals { by_title: store.Table<Name, Ranking> = store.Table() }
pub Refusals is store.Tables

pub fn Refusals.new() -> Refusals { Refusals {} }

// The holder with the highest priority comes first.
pub spec fn Refusals.ranking(self, title: Name) -> [Holder] {
  if @by_title.row(title) is some(saved) { saved.holders } else { [] }
}

pub fn Refusals.holders(self, title: Name) -> List<Holder> {
  claim result == @ranking(title)

  @by_title.get(title)?.holders else []
}

pub fn Refusals.set(edit self, title: Name, holders: List<Holder>) {
  // **Ranking.** It's kept just as the agency gave it, and no other title's changes.
  claim if succeeds { @ranking(title) == holders }
  claim every other: Name {
    other == title or @ranking(other) == (old self).ranking(other)
  }

  if Set.of(holders.map(holder => holder.name)).size < holders.size {
    fail Rejection.malformed("each holder once")
  }

  @by_title.put(title, Ranking { holders })
}
