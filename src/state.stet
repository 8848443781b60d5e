// The stored data, and the rules that every change to it follows.
import server/saved_state
import server/store
import ./catalog { Catalog }
import ./names { Id }
import ./notices { Notices }
import ./offers { Offer, Offers }
import ./refusals { Refusals, crosses_edge }
import ./register { Register }

pub data State {
  catalog: Catalog = Catalog.new(),
  refusals: Refusals = Refusals.new(),
  offers: Offers = Offers.new(),
  register: Register = Register.new(),
  notices: Notices = Notices.new(),
}

pub State is store.Tables

pub const database = saved_state.Database<State>.new()

// An amendment is on the title of the deal that it changes, and between the same parties.
pub spec fn State.has_true_amendments(self) -> Bool {
  every id: Id {
    if @offers.rows.row(id) is some(offer) and offer.subject.amends is some(amended) {
      @register.rows.row(amended) is some(deal)
        and deal.title == offer.subject.title
        and deal.buyer == offer.subject.publisher
    }
  }
}

pub proof fn starts_with_true_amendments() { claim State {}.has_true_amendments() }

pub State is saved_state.Stored {
  // This runs after every change, and nothing is saved if a rule is broken.
  fn rules(before: State, after: State, edit tx: saved_state.Tx) {
    only_open_offers =
      after.offers.rows.all_old_rows(before.offers.rows, offer => offer.status is :open)
    kept_offers = tx.keeps_rule("a closed offer never changes", only_open_offers)
    proved require kept_offers

    grants_are_final =
      after.register.rows.all_old_rows(before.register.rows, deal => deal.stage is not :granted)
    kept_grants = tx.keeps_rule("a grant never changes", grants_are_final)
    proved require kept_grants

    kept_notices =
      tx.keeps_rule("a notice never changes", after.notices.only_adds_to(before.notices))
    proved require kept_notices

    if not tx.skips_proof {
      // **No conflicts.** Whatever the change, no two deals conflict after it.
      proved require if before.register.is_sound() { after.register.is_sound() }

      // **An id keeps its terms.** Nothing about an offer changes but its status.
      proved require every id: Id {
        if before.offers.rows.row(id) is some(offer) {
          after.offers.rows.row(id) is some(kept) and kept == Offer { ..offer, status: kept.status }
        }
      }

      // **Deals come from offers.** A new one is an open offer that was accepted in time, and its
      // holders are asked from the top.
      proved require every id: Id {
        if before.register.rows.row(id) is none and after.register.rows.row(id) is some(deal) {
          before.offers.rows.row(id) is some(offer)
            and offer.is_live(tx.now)
            and after.offers.rows.row(id)?.status == :accepted
            and deal.title == offer.subject.title
            and deal.buyer == offer.subject.publisher
            and deal.terms == offer.terms
            and deal.begins_round(before.refusals.ranking(deal.title), tx.now)
        }
      }

      // **Scopes.** A new deal lies across no edge that counts, unless nobody can match it.
      proved require every id: Id {
        if before.register.rows.row(id) is none and after.register.rows.row(id) is some(deal) {
          deal.is_under_option
            or not crosses_edge(before.refusals.ranking(deal.title), deal.buyer, deal.terms.rights)
        }
      }

      // **Amendments.** Nobody can replace someone else's deal.
      proved require if before.has_true_amendments() { after.has_true_amendments() }

      // **One step at a time.** No deal is removed, or moves in any other way.
      proved require every id: Id {
        if before.has_true_amendments() and before.register.rows.row(id) is some(earlier) {
          after.register.rows.row(id) is some(deal) and deal.follows(earlier, tx.now)
        }
      }

      // **A deal stays open to matching.** No option comes to be in a holder's way.
      proved require every id: Id {
        if before.register.is_sound() and after.register.is_held_back(id) {
          before.register.is_held_back(id)
        }
      }
    }
  }
}
