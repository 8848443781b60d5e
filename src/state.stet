// The stored data, and the rules that every change to it follows.
import server/saved_state
import server/store
import ./catalog { Catalog }
import ./notices { Notices }
import ./offers { Offers }
import ./refusals { Refusals }
import ./register { Register }

pub data State {
  catalog: Catalog = Catalog.new(),
  refusals: Refusals = Refusals.new(),
  offers: Offers = Offers.new(),
  register: Register = Register.new(),
  notices: Notices = Notices.new(),
}

pub State is store.Tables

pub const database = saved_state.Database<State>.new()

pub State is saved_state.Stored {
  // This runs after every change, and nothing is saved if a rule is broken.
  fn rules(before: State, after: State, edit tx: saved_state.Tx) {
    only_open_offers =
      after.offers.rows.all_old_rows(before.offers.rows, offer => offer.status is :open)
    kept_offers = tx.keeps_rule("a closed offer never changes", only_open_offers)
    proved require kept_offers

    grants_are_final =
      after.register.rows.all_old_rows(before.register.rows, deal => deal.stage is not :granted)
    tx.guard_rule("a grant never changes", grants_are_final)

    // **No conflicts.** Whatever the change, no two deals conflict after it.
    if not tx.skips_proof {
      proved require if before.register.is_sound() { after.register.is_sound() }
    }
  }
}
