// One agreed deal. Its id is that of the offer that was accepted.
import server/store
import ./names { Name }
import ./terms { Terms }

pub type Deal { pub readonly title: Name, pub readonly buyer: Name, pub readonly terms: Terms }

pub Deal is store.Row, Equal

pub fn Deal.new(title: Name, buyer: Name, agreed: Terms) -> Deal {
  Deal { title, buyer, terms: agreed }
}

// Returns whether `newcomer` may have rights that this deal has too.
pub fn Deal.makes_room_for(self, newcomer: Deal) -> Bool {
  @terms.kind is :nonexclusive and newcomer.terms.kind is :nonexclusive
}
