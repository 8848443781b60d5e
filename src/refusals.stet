// Who holds first refusal on each title, and which of them are asked about a deal.
import server/store
import ./names { Name }
import ./rejection { Rejection }
import ./rights { Rights, Scope, whole_title }
import ./terms { Period }

// `window` is how long the holder has to match a deal, from when it's asked.
pub data Holder { name: Name, window: Period, scope: Scope = whole_title }

data Ranking { holders: List<Holder> }

pub type Refusals { by_title: store.Table<Name, Ranking> = store.Table() }
pub Refusals is store.Tables

pub fn Refusals.new() -> Refusals { Refusals {} }

// The holder with the highest priority comes first.
pub spec fn Refusals.ranking(self, title: Name) -> [Holder] {
  if @by_title.row(title) is some(saved) { saved.holders } else { [] }
}

pub fn Refusals.holders(self, title: Name) -> List<Holder> {
  claim result == @ranking(title)

  @by_title.get(title)?.holders else []
}

pub fn Refusals.set(edit self, title: Name, holders: List<Holder>) {
  // **Ranking.** It's kept just as the agency gave it, and no other title's changes.
  claim if succeeds { @ranking(title) == holders }
  claim every other: Name {
    other == title or @ranking(other) == (old self).ranking(other)
  }

  if Set.of(holders.map(holder => holder.name)).size < holders.size {
    fail Rejection.malformed("each holder once")
  }

  @by_title.put(title, Ranking { holders })
}

// ## Who is asked

// All that a deal keeps of a holder. A scope can be large, and matters only when a deal is agreed.
pub data Turn { name: Name, window: Period }

// Returns a turn for each holder to ask, in order of priority.
pub fn turns_for(ranking: [Holder], buyer: Name, wanted: Rights) -> List<Turn> {
  claim result == line_up(ranking, buyer, wanted)

  var turns = List<Turn>()
  for holder in ranking {
    coverage = holder.scope.coverage(wanted)
    if holder.name == buyer and coverage is :whole { break }
    if holder.name != buyer and coverage is not :nothing {
      turns.push(Turn { name: holder.name, window: holder.window })
    }
  }

  turns
}

// ## What the claims mean

// The deal touches that holder's scope, and the buyer doesn't outrank it on all of the deal.
pub spec fn is_asked(ranking: [Holder], rank: Int, buyer: Name, wanted: Rights) -> Bool {
  ranking.get(rank) is some(holder)
    and holder.name != buyer
    and wanted.touch(holder.scope)
    and every ahead in 0..rank {
      not (ranking[ahead].name == buyer and wanted.lie_within(ranking[ahead].scope))
    }
}

pub spec fn line_up(ranking: [Holder], buyer: Name, wanted: Rights) -> [Turn] {
  last = ranking.last() else return []
  ahead = line_up(ranking[..ranking.size - 1], buyer, wanted)
  if not is_asked(ranking, ranking.size - 1, buyer, wanted) { return ahead }
  ahead + [Turn { name: last.name, window: last.window }]
}
