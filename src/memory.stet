// What happens as memory fills up: when it counts as full, and which writes still go through.
//
// Once the store itself is full, it takes only very small changes, even with `allow_when_full`. So
// ordinary writes stop sooner, which leaves room for urgent ones, even on the largest deals.
import error
import server/config
import ./deals { Deal }
import ./names { Id, Name, Party }
import ./offers { Subject }
import ./protocol { Command }
import ./register { all_deals }
import ./state { State }
import ./terms { Terms }
import ./views

// ## Which writes still go through

// A holder's time and an option's both run on while memory is full. So a command is urgent if it
// answers about a deal, extends an option, or is a step toward a grant inside a live one.
pub fn is_urgent(state: State, party: Party, command: Command, now: Moment) -> Bool {
  match command {
    :respond(_, _) | :extend(_, _) => true
    // If a publisher's own offers counted, it could use up the room that's kept for these.
    :offer(title, publisher, bid) =>
      party is :agency and uses_option(state, title, publisher, bid.terms, now)
    :accept(id) => {
      offer = state.offers.rows.get(id) else return false
      Subject { title, publisher, .. } = offer.subject
      offer.recipient() == party and uses_option(state, title, publisher, offer.terms, now)
    }
    :add_title(_) | :add_language(_) | :add_territory(_, _) | :set_holders(_, _) => false
    :counter(_, _) | :decline(_) | :withdraw(_) | :amend(_, _) => false
  }
}

// Returns whether those terms are a grant inside one of the buyer's live options.
fn uses_option(state: State, title: Name, buyer: Name, wanted: Terms, now: Moment) -> Bool {
  wanted.kind is not :option(_)
    and state.register.option_around(buyer, title, wanted.rights, now) is not none
}

const insufficient_storage = 507

// What any other write fails with. Like a full disk, it's logged and the caller gets `ERR down`.
pub fn no_room() -> error.Error { error.new(insufficient_storage, "memory is full") }

// ## When memory is full

// The store counts the program's code as memory in use, and `has_memory_for_growth` doesn't.
const code_size = 6 << 20

// Buffers come and go, so full memory stays full until this much is free again.
const slack = 2 << 20

// It's a port so that every connection shares the one gauge.
pub shared port Memory = Gauge { is_full }
default Memory = Gauge {}

pub type Gauge { was_full: Bool = false }

fn Gauge.is_full(edit self, owed: Int) -> Bool {
  needed = code_size + owed + if @was_full { slack } else { 0 }
  @was_full = not config.has_memory_for_growth(needed)
  @was_full
}

pub fn is_full(state: State) -> Bool { Memory.is_full(bytes_owed(state)) }

// ## The room that's owed
// Open offers and running deals have notices yet to come, which can't wait until there's memory.

// An offer that closes is told to its two sides, in a line that has just its id and its status.
const notices_per_closed_offer = 2
const closed_offer_notice_bytes = 128

// The end of a turn is told to three parties at most, and the end of an option to two.
const notices_per_turn = 3
const notices_per_option = 2

// A stored notice takes up to twice the size of its text, and this much besides.
const notice_overhead_bytes = 200

// Roughly the bytes of all the notices to come.
fn bytes_owed(state: State) -> Int {
  for_offers = state.offers.open_count() * notices_per_closed_offer * closed_offer_notice_bytes
  for_deals = state.register.rows.sum_by(it => it.bytes_owed, all_deals)
  for_offers + for_deals
}

// One deal's share, which the register keeps a total of. Its notices are all about as long as the
// agency's line for it, and that may be anything from 80 bytes to 4 KB, so the line is measured.
pub fn bytes_owed_for(id: Id, deal: Deal) -> Int {
  notices_to_come = match deal.stage {
    :asking(_) => notices_per_turn * (deal.holders.size - deal.turns_over) + notices_per_option
    :reserved(_) => notices_per_option
    :granted | :lapsed | :released | :replaced => return 0
  }

  notices_to_come * (2 * views.deal_line(id, deal, :agency).size + notice_overhead_bytes)
}
