import ./desk { Desk, term }
import ./negotiation { Bid }
import ./rights { Rights }
import ./syntax
import ./terms { Kind, Terms }
import ./territories { Area }

// Saves Ash's offer as an earlier release did, which let its parts overlap.
fn Desk.offer_with_repeats(edit self, kind: Kind, parts: [Str], languages: List<Name>) {
  each_part = parts.map(part => {
    syntax.parse_terms("exclusive {part} all {term} 900".words().list(), @state.catalog).rights
  })

  area = Area { regions: each_part.flat_map(part => part.area.regions) }
  wanted = Rights { area, languages: :only(languages), term: each_part[0].term }
  bid = Bid { terms: Terms { kind, rights: wanted, price: 900 }, open_for: 1h }
  _ = run(edit @state, :publisher("ash"), :offer("dune", "ash", bid), @now)
}

test "what was saved in a form that's now refused keeps its meaning, and can still be accepted" {
  var desk = Desk.new()
  desk.offer_with_repeats(:exclusive, ["europe-france", "spain"], ["en", "en"])
  desk.must("agent", "ACCEPT 1")
  desk.offer_with_repeats(:option(8760h + 6m), ["usa", "usa"], ["en"])

  expect desk.send("ash", "DEALS")
    == "OK 1\ndeal 1 granted ash - dune exclusive europe-france,spain en,en {term} 900"
  expect desk.send("ash", "OFFERS").ends_with(" new dune option:8760h6m0s usa,usa en {term} 900")
  expect desk.agree("birch", "exclusive spain en {term} 900")
    == "ERR conflict deal 1 is granted and covers spain in en on 2028-01-01"
  expect desk.send("agent", "ACCEPT 2") == "OK"
}
