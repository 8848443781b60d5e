// What the two sides bargain over.
import ./rights { Rights }

pub type Kind = exclusive | nonexclusive

// A whole number, in whatever unit the agency works in. The server only passes it on.
pub type Price = Int where it >= 0

pub data Terms { kind: Kind, rights: Rights, price: Price }
