// Every deal that was ever agreed. Only this module can write one, and it refuses any that
// conflicts with another.
import server/store
import ./deals { Deal }
import ./names { Id, Party }
import ./rejection { Rejection }
import ./rights { Use }

pub data DealIndexes { binding_on: store.Index<Text>, listed_for: store.Index<Text> }

pub DealIndexes is store.Indexes<Id, Deal> {
  fn add_keys(edit self, _id: Id, deal: Deal) {
    @binding_on.add(deal.title)
    @listed_for.add(Party.agency.key())
    @listed_for.add(Party.publisher(deal.buyer).key())
  }
}

pub type Register {
  pub readonly rows: store.Table<Id, Deal, store.InMemory, DealIndexes> = store.Table(),
}

pub Register is store.Tables

pub fn Register.new() -> Register { Register {} }

// ## Conflicts

spec fn blocks(existing: Deal, newcomer: Deal) -> Bool {
  existing.title == newcomer.title
    and existing.terms.rights.overlap(newcomer.terms.rights)
    and not existing.makes_room_for(newcomer)
}

// Of any two deals, one could have followed the other. State.rules proves that this always holds.
pub spec fn Register.is_sound(self) -> Bool {
  every a: Id, b: Id {
    if a != b and @rows.row(a) is some(first) and @rows.row(b) is some(second) {
      not blocks(first, second) or not blocks(second, first)
    }
  }
}

pub proof fn starts_sound() { claim Register.new().is_sound() }

// **Exclusive means exclusive.** Nothing that an exclusive grant covers is in another grant.
pub proof fn nothing_is_sold_twice(register: Register, a: Id, b: Id, use: Use) {
  require register.is_sound() and a != b

  claim if register.rows.row(a) is some(mine) and register.rows.row(b) is some(other) {
    if mine.terms.kind is :exclusive and mine.title == other.title {
      not (mine.terms.rights.cover(use) and other.terms.rights.cover(use))
    }
  }
}

fn Register.check_room_for(self, id: Id, newcomer: Deal) {
  // **Conflicts.** A deal is refused exactly when another one blocks it.
  claim succeeds == every other: Id {
    if other != id and @rows.row(other) is some(existing) { not blocks(existing, newcomer) }
  }

  for row in @rows.all_with_key(it => it.binding_on, newcomer.title) {
    existing = row.value()
    if row.key() == id or existing.makes_room_for(newcomer) { continue }
    if existing.terms.rights.shared_use(newcomer.terms.rights) is some(use) {
      fail Rejection.conflict(row.key(), use)
    }
  }
}

// ## Changes

pub fn Register.add(edit self, id: Id, deal: Deal) {
  claim if (old self).is_sound() { @is_sound() }

  @check_room_for(id, deal)
  @rows.insert(id, deal)
}
