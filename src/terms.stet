// What the two sides bargain over.
import ./rights { Rights }

// An option's time starts when it goes to its buyer.
pub type Kind = exclusive | nonexclusive | option(length: Period)

// A whole number, in whatever unit the agency works in. The server only passes it on.
pub type Price = Int where it >= 0

pub data Terms { kind: Kind, rights: Rights, price: Price }

// No deadline is set more than 100 years ahead, which keeps every one printable.
pub const max_period = 876_000h

// How long something stays open.
pub type Period = Duration where 1s <= it <= max_period
