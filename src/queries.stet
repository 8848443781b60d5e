// The commands that only read.
import ./names { Id, Party }
import ./protocol { Query }
import ./rejection { Rejection }
import ./state { State }
import ./views

const page_size = 100

// Returns the reply, which is a count and then that many lines.
pub fn run(state: State, party: Party, query: Query) -> Text {
  format_listing(list(state, party, query))
}

fn format_listing(lines: [Text]) -> Text { (["OK {lines.size}"] + lines).join("\n") }

// Offers and deals are read in place, since copies of a page of the largest take tens of megabytes.
fn list(state: State, party: Party, query: Query) -> List<Text> {
  // **Listings.** Each line is of the caller's own offer, or of a deal as the caller may know it.
  claim if succeeds and query is :offers(_) | :show(_) {
    every line in result {
      any id: Id {
        state.offers.rows.row(id) is some(offer)
          and offer.is_known_to(party)
          and line == views.offer_line(id, offer)
      }
    }
  }

  claim if succeeds and query is :deals(_) {
    every line in result {
      any id: Id {
        state.register.rows.row(id) is some(deal)
          and deal.is_known_to(party)
          and line == views.deal_line(id, deal, party)
      }
    }
  }

  // Only agents see who holds first refusal, and a rival's offer looks like one that doesn't exist.
  claim match query {
    :holders(_) => succeeds == (party is :agency)
    :show(id) => succeeds == (state.offers.rows.row(id) is some(offer) and offer.is_known_to(party))
    else => succeeds
  }

  claim if query is :show(id) and fails reason { reason.is_missing("offer", id) }

  match query {
    :titles(after) => state.catalog.titles.all().after(after).limit(page_size).keys()
    :languages(after) => state.catalog.languages.all().after(after).limit(page_size).keys()
    :territories(after) => {
      page = state.catalog.territories.all().after(after).limit(page_size).values()
      page.map(territory => "{territory.name()} {territory.parent_name()}")
    }
    :holders(title) => {
      if party is not :agency { fail Rejection.forbidden }
      state.refusals.holders(title).map(holder => views.holder_line(holder))
    }
    :offers(after) => {
      open = state.offers.rows.all_with_key(it => it.open_for, party.key())
      page = open.after(after).limit(page_size)
      page.map(row => row.read(offer => views.offer_line(row.key(), offer)))
    }
    :deals(after) => {
      listed = state.register.rows.all_with_key(it => it.listed_for, party.key())
      page = listed.after(after).limit(page_size)
      page.map(row => row.read(deal => views.deal_line(row.key(), deal, party)))
    }
    :show(id) => [views.offer_line(id, state.offers.seen_by(party, id))]
  }
}
