// The commands that only read.
import ./names { Party }
import ./protocol { Query }
import ./rejection { Rejection }
import ./state { State }
import ./syntax { format_period }
import ./views

const page_size = 100

// Returns the reply, which is a count and then that many lines. Offers and deals are read in place,
// since copies of a page of the largest wouldn't fit in a connection's memory.
pub fn run(state: State, party: Party, query: Query) -> Text {
  lines: List<Text> = match query {
    :titles(after) => state.catalog.titles.all().after(after).limit(page_size).keys()
    :languages(after) => state.catalog.languages.all().after(after).limit(page_size).keys()
    :territories(after) => {
      page = state.catalog.territories.all().after(after).limit(page_size).values()
      page.map(territory => "{territory.name()} {territory.parent_name()}")
    }
    :holders(title) => {
      if party is not :agency { fail Rejection.forbidden }
      state.refusals.holders(title).map(holder => "{holder.name}:{format_period(holder.window)}")
    }
    :offers(after) => {
      open = state.offers.rows.all_with_key(it => it.open_for, party.key())
      page = open.after(after).limit(page_size)
      page.map(row => row.read(offer => views.offer_line(row.key(), offer)))
    }
    :deals(after) => {
      listed = state.register.rows.all_with_key(it => it.listed_for, party.key())
      page = listed.after(after).limit(page_size)
      page.map(row => row.read(deal => views.deal_line(row.key(), deal, party)))
    }
    :show(id) => [views.offer_line(id, state.offers.seen_by(party, id))]
  }

  (["OK {lines.size}"] + lines).join("\n")
}
