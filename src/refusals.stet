// Who holds first refusal on each title.
import server/store
import ./names { Name }
import ./rejection { Rejection }
import ./terms { Period }

// `window` is how long the holder has to match a deal, from when it's asked.
pub data Holder { name: Name, window: Period }

data Ranking { holders: List<Holder> }

pub type Refusals { by_title: store.Table<Name, Ranking> = store.Table() }
pub Refusals is store.Tables

pub fn Refusals.new() -> Refusals { Refusals {} }

// The holder with the highest priority comes first.
pub fn Refusals.holders(self, title: Name) -> List<Holder> { @by_title.get(title)?.holders else [] }

pub fn Refusals.set(edit self, title: Name, holders: List<Holder>) {
  if Set.of(holders.map(holder => holder.name)).size < holders.size {
    fail Rejection.malformed("each holder once")
  }

  @by_title.put(title, Ranking { holders })
}
