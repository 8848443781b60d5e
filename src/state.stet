// The stored data, and the rules that every change to it follows.
import server/saved_state
import server/store
import ./catalog { Catalog }
import ./notices { Notices }
import ./offers { Offers }

pub data State {
  catalog: Catalog = Catalog.new(),
  offers: Offers = Offers.new(),
  notices: Notices = Notices.new(),
}

pub State is store.Tables

pub const database = saved_state.Database<State>.new()

pub State is saved_state.Stored {
  // This runs after every change, and nothing is saved if a rule is broken.
  fn rules(before: State, after: State, edit tx: saved_state.Tx) {
    only_open_offers =
      after.offers.rows.all_old_rows(before.offers.rows, offer => offer.status is :open)
    kept_offers = tx.keeps_rule("a closed offer never changes", only_open_offers)
    proved require kept_offers
  }
}
