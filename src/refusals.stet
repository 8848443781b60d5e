// Who holds first refusal on each title, and which of them are asked about a deal. "Refusal" means
// only that. A request that's turned down gets a Rejection.
import server/store
import ./names { Name }
import ./rejection { Rejection }
import ./rights { Rights, Scope, Use, whole_title }
import ./terms { Period }

// `window` is how long the holder has to match a deal, from when it's asked.
pub data Holder { name: Name, window: Period, scope: Scope = whole_title }

data Ranking { holders: List<Holder> }

pub type Refusals { by_title: store.Table<Name, Ranking> = store.Table() }
pub Refusals is store.Tables

pub fn Refusals.new() -> Refusals { Refusals {} }

// The holder with the highest priority comes first.
pub spec fn Refusals.ranking(self, title: Name) -> [Holder] {
  if @by_title.row(title) is some(saved) { saved.holders } else { [] }
}

pub fn Refusals.holders(self, title: Name) -> List<Holder> {
  claim result == @ranking(title)

  @by_title.get(title)?.holders else []
}

pub fn Refusals.set(edit self, title: Name, holders: List<Holder>) {
  // **Ranking.** It's kept just as the agency gave it, and no other title's changes.
  claim if succeeds { @ranking(title) == holders }
  claim every other: Name {
    other == title or @ranking(other) == (old self).ranking(other)
  }

  if Set.of(holders.map(holder => holder.name)).size < holders.size {
    fail Rejection.malformed("each holder once")
  }

  @by_title.put(title, Ranking { holders })
}

// ## Who is asked

// All that a deal keeps of a holder. A scope can be large, and matters only when a deal is agreed.
pub data Turn { name: Name, window: Period }

// Returns a turn for each holder to ask, in order of priority.
pub fn turns_for(ranking: [Holder], buyer: Name, wanted: Rights) -> List<Turn> {
  claim result == line_up(ranking, buyer, wanted)

  var turns = List<Turn>()
  for holder in ranking {
    coverage = holder.scope.coverage(wanted)
    if holder.name == buyer and coverage is :whole { break }
    if holder.name != buyer and coverage is not :nothing {
      turns.push(Turn { name: holder.name, window: holder.window })
    }
  }

  turns
}

// A match takes the whole deal at one price, so a deal can't lie across the edge of a scope that
// decides who gets it. Returns the highest-ranked one that it does.
pub fn crossed_scope(ranking: [Holder], buyer: Name, wanted: Rights) -> Scope? {
  claim (result is not none) == crosses_edge(ranking, buyer, wanted)
  claim if result is some(scope) { is_first_crossed(ranking, scope, buyer, wanted) }
  claim if result is not none { line_up(ranking, buyer, wanted).size > 0 }

  for rank, holder in ranking {
    invariant every ahead in 0..rank { not is_crossed(ranking, ahead, buyer, wanted) }
    invariant not keeps_out(ranking[..rank], buyer, wanted)

    coverage = holder.scope.coverage(wanted)
    if holder.name == buyer and coverage is :whole { break }
    if coverage is not :part { continue }
    if holder.name != buyer or not turns_for(ranking[rank + 1..], buyer, wanted).is_empty() {
      return holder.scope
    }
  }

  none
}

// ## What the claims mean

// The buyer is one of those holders, and has first refusal on all of the deal.
spec fn keeps_out(ahead: [Holder], buyer: Name, wanted: Rights) -> Bool {
  any holder in ahead {
    holder.name == buyer and wanted.touch(holder.scope) and wanted.lie_within(holder.scope)
  }
}

spec fn is_asked(ranking: [Holder], rank: Int, buyer: Name, wanted: Rights) -> Bool {
  ranking.get(rank) is some(holder)
    and holder.name != buyer
    and wanted.touch(holder.scope)
    and not keeps_out(ranking[..rank], buyer, wanted)
}

pub spec fn line_up(ranking: [Holder], buyer: Name, wanted: Rights) -> [Turn] {
  claim (result.size > 0) == any rank in 0..ranking.size { is_asked(ranking, rank, buyer, wanted) }

  last = ranking.last() else return []
  ahead = line_up(ranking[..ranking.size - 1], buyer, wanted)
  if not is_asked(ranking, ranking.size - 1, buyer, wanted) { return ahead }
  ahead + [Turn { name: last.name, window: last.window }]
}

// The deal is only partly in that scope. Its holder is asked, or is the buyer and outranks one who
// is.
spec fn is_crossed(ranking: [Holder], rank: Int, buyer: Name, wanted: Rights) -> Bool {
  ranking.get(rank) is some(holder)
    and wanted.touch(holder.scope)
    and not wanted.lie_within(holder.scope)
    and if holder.name == buyer {
      any behind in rank + 1..ranking.size { is_asked(ranking, behind, buyer, wanted) }
    } else {
      is_asked(ranking, rank, buyer, wanted)
    }
}

pub spec fn crosses_edge(ranking: [Holder], buyer: Name, wanted: Rights) -> Bool {
  opaque
  any rank in 0..ranking.size { is_crossed(ranking, rank, buyer, wanted) }
}

pub spec fn is_first_crossed(ranking: [Holder], scope: Scope, buyer: Name, wanted: Rights) -> Bool {
  opaque
  any rank in 0..ranking.size {
    ranking[rank].scope == scope
      and is_crossed(ranking, rank, buyer, wanted)
      and every ahead in 0..rank { not is_crossed(ranking, ahead, buyer, wanted) }
  }
}

// ## What a holder can count on
// These go by each right in a deal, and not by the rules above. State.rules proves that a new deal
// gets `line_up`, and that it crosses no edge unless nobody can match it.

// Who has first refusal on one use, in order, as far as the buyer if it's one of them.
spec fn entitled_to(use: Use, ranking: [Holder], buyer: Name) -> [Turn] {
  last = ranking.last() else return []
  ahead = entitled_to(use, ranking[..ranking.size - 1], buyer)
  if not last.scope.covers(use) or holds(ranking, buyer, use) { return ahead }
  ahead + [Turn { name: last.name, window: last.window }]
}

spec fn holds(ranking: [Holder], name: Name, use: Use) -> Bool {
  any holder in ranking { holder.name == name and holder.scope.covers(use) }
}

// **Bundling changes nothing.** Each right in a deal is put to just those who are entitled to it,
// in their order.
pub proof fn each_use_goes_to_its_holders(
  ranking: [Holder],
  buyer: Name,
  wanted: Rights,
  use: Use,
) {
  require wanted.cover(use) and not crosses_edge(ranking, buyer, wanted)

  claim line_up(ranking, buyer, wanted) == entitled_to(use, ranking, buyer)
  decreases ranking.size

  if ranking.size > 0 {
    each_use_goes_to_its_holders(ranking[..ranking.size - 1], buyer, wanted, use)
  }
}

// **Nobody is passed over,** even by a deal that crosses an edge under its buyer's option.
pub proof fn asks_whoever_is_entitled(ranking: [Holder], buyer: Name, wanted: Rights, use: Use) {
  require wanted.cover(use)

  claim every turn in entitled_to(use, ranking, buyer) { line_up(ranking, buyer, wanted).has(turn) }
}

// **Only my scope.** A holder hears only of a deal that touches its scope, and one that it can
// match has nothing outside it.
pub proof fn asks_only_in_scope(ranking: [Holder], buyer: Name, wanted: Rights) {
  claim every turn in line_up(ranking, buyer, wanted) {
    any use: Use { wanted.cover(use) and holds(ranking, turn.name, use) }
  }

  claim every turn in line_up(ranking, buyer, wanted) {
    crosses_edge(ranking, buyer, wanted) or every use: Use {
      if wanted.cover(use) { holds(ranking, turn.name, use) }
    }
  }

  each_turn_is_asked(ranking, buyer, wanted)
}

proof fn each_turn_is_asked(ranking: [Holder], buyer: Name, wanted: Rights) {
  claim every turn in line_up(ranking, buyer, wanted) {
    any rank in 0..ranking.size {
      ranking[rank].name == turn.name and is_asked(ranking, rank, buyer, wanted)
    }
  }
}
