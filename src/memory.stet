// Decides when memory is full. Once the store itself is, it takes only very small changes, even
// with `allow_when_full`. So ordinary writes stop sooner, which leaves room for the largest deals.
import server/config
import ./state { State }

// The store counts the program's code as memory in use, and `has_memory_for_growth` doesn't.
const code_size = 6 << 20

// Buffers come and go, so full memory stays full until this much is free again.
const slack = 2 << 20

pub shared port Gauge = Reading { was_full, record }
default Gauge = Reading {}

pub type Reading { is_full: Bool = false }

fn Reading.was_full(self) -> Bool { @is_full }
fn Reading.record(edit self, is_full: Bool) { @is_full = is_full }

pub fn is_full(state: State) -> Bool {
  needed = code_size + state.bytes_owed() + if Gauge.was_full() { slack } else { 0 }
  has_room = config.has_memory_for_growth(needed)
  Gauge.record(not has_room)
  not has_room
}
