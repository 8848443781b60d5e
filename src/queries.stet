// The commands that only read.
import ./protocol { Query }
import ./state { State }

const page_size = 100

// Returns the reply, which is a count and then that many lines.
pub fn run(state: State, query: Query) -> Text {
  lines: List<Text> = match query {
    :titles(after) => state.catalog.titles.all().after(after).limit(page_size).keys()
    :languages(after) => state.catalog.languages.all().after(after).limit(page_size).keys()
    :territories(after) => {
      page = state.catalog.territories.all().after(after).limit(page_size).values()
      page.map(territory => "{territory.name()} {territory.parent_name()}")
    }
  }

  (["OK {lines.size}"] + lines).join("\n")
}
