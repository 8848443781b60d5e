// Plays random negotiations against a model that's written from SPEC.md, README.md and NOTES.md.
// The model lists every cell that a deal covers, and shares no code with the server.
import random
import time
import ./desk { Desk }

// "europe" and "world" in a list of places are what's left of them outside the smaller territories.
const areas: [(Str, Str)] = [
  ("france", "france"),
  ("spain", "spain"),
  ("usa", "usa"),
  ("europe", "europe france spain italy"),
  ("europe-france-spain", "europe italy"),
  ("world-europe,france", "world usa france"),
]

// "later" is a language that hasn't been defined yet.
const language_sets: [(Str, Str)] = [
  ("en", "en"),
  ("fr", "fr"),
  ("es,fr", "es fr"),
  ("all", "en fr es later"),
  ("all-en", "fr es later"),
  ("all-es-fr", "en later"),
]

const kinds: [Str] = ["exclusive", "exclusive", "nonexclusive", "option:1d"]
const firms: [Str] = ["ash", "birch", "cedar"]
const option_hours = 24
const offer_hours = 6
const window_hours = 4
const extra_hours = 5

data Paper { words: Text, kind: Text, cells: Set<Text> }

// `scope` is written as in a reply, and `cells` has it on every day that a paper may cover.
data ModelHolder { name: Text, scope: Text, cells: Set<Text> }

data ModelOffer {
  firm: Text,
  recipient: Text,
  paper: Paper,
  ends: Int,
  amends: Int?,
  is_open: Bool = true,
}

// `line` is who may still get it, in order. It's `asking` while there's a holder ahead of the
// buyer.
data ModelDeal {
  buyer: Text,
  paper: Paper,
  line: List<Text>,
  can_be_matched: Bool,
  status: Text = "",
  ends: Int = 0,
}

data Model {
  hour: Int = 0,
  holders: List<ModelHolder> = [],
  offers: List<ModelOffer> = [],
  deals: Map<Int, ModelDeal> = Map(),
}

fn pick(edit rng: random.Rng, words: [Str]) -> Text { words[rng.below(words.size)] }

fn cells_of(places: Str, tongues: Str, first: Int, last: Int) -> Set<Text> {
  var cells = Set<Text>()
  for place in places.words() {
    for tongue in tongues.words() {
      for day in first..=last { cells.add("{place} {tongue} {day}") }
    }
  }

  cells
}

fn random_paper(edit rng: random.Rng, of_kinds: [Str]) -> Paper {
  kind = pick(edit rng, of_kinds)
  (area, places) = areas[rng.below(areas.size)]
  (languages, tongues) = language_sets[rng.below(language_sets.size)]
  first = 1 + rng.below(4)
  last = first + rng.below(2)
  cells = cells_of(places, tongues, first, last)
  Paper { words: "{kind} {area} {languages} 2027-01-0{first} 2027-01-0{last} 5", kind, cells }
}

// A third of them have the whole title.
fn random_holder(edit rng: random.Rng, name: Str) -> ModelHolder {
  var area = ("world", "world usa europe france spain italy"), languages = ("all", "en fr es later")
  if rng.below(3) > 0 {
    area = areas[rng.below(areas.size)]
    languages = language_sets[rng.below(language_sets.size)]
  }

  ModelHolder { name, scope: "{area.0} {languages.0}", cells: cells_of(area.1, languages.1, 1, 5) }
}

fn ModelDeal.start_turn(edit self, hour: Int) {
  is_asking = @line.size > 1
  @status = if is_asking {
    "asking"
  } else if @paper.kind == "option:1d" {
    "reserved"
  } else {
    "granted"
  }

  @ends = hour + if is_asking { window_hours } else { option_hours }
}

fn ModelDeal.end_turn(edit self, hour: Int) {
  _ = @line.remove(0)
  @start_turn(hour)
}

fn Model.is_free(self, firm: Str, paper: Paper, ignored: Int?) -> Bool {
  @deals.all((id, deal) => {
    ignored == id
      or deal.status is "lapsed" | "released" | "replaced"
      or not deal.paper.cells.has_any(paper.cells)
      or (deal.paper.kind == "nonexclusive" and paper.kind == "nonexclusive")
      or (deal.status == "reserved" and deal.line[0] == firm)
  })
}

fn Model.options_of(self, firm: Str) -> List<ModelDeal> {
  @deals.values().filter(deal => deal.status == "reserved" and deal.line[0] == firm)
}

fn Model.is_inside_option(self, firm: Str, paper: Paper) -> Bool {
  @options_of(firm).any(option => option.paper.cells.has_all(paper.cells))
}

fn Model.reaches_beyond_option(self, firm: Str, paper: Paper) -> Bool {
  @options_of(firm).any(option => option.paper.cells.has_any(paper.cells))
    and not @is_inside_option(firm, paper)
}

fn Model.to_ask(self, firm: Str, paper: Paper) -> List<Text> {
  var names = List<Text>()
  for holder in @holders {
    if holder.name == firm and holder.cells.has_all(paper.cells) { break }
    if holder.name != firm and holder.cells.has_any(paper.cells) { names.push(holder.name) }
  }

  names
}

// Returns the scope that the paper has to be split on, if there is one.
fn Model.edge(self, firm: Str, paper: Paper) -> Text? {
  asked = @to_ask(firm, paper)
  for rank, holder in @holders {
    is_ahead_of_one = @holders[rank + 1..].any(behind => asked.has(behind.name))
    counts = asked.has(holder.name) or (holder.name == firm and is_ahead_of_one)
    if counts and holder.cells.has_any(paper.cells) and not holder.cells.has_all(paper.cells) {
      return holder.scope
    }
  }

  none
}

fn Model.add_offer(edit self, who: Str, firm: Str, paper: Paper, amends: Int?) -> Bool {
  if who != "agent" and who != firm { return false }
  recipient = if who == "agent" { firm } else { "agent" }
  @offers.push(ModelOffer { firm, recipient, paper, ends: @hour + offer_hours, amends })
  true
}

fn Model.answerable(self, who: Str, id: Int) -> ModelOffer? {
  offer = try @offers.get(id - 1)
  if offer.is_open and @hour < offer.ends and offer.recipient == who { offer } else { none }
}

fn Model.counter(edit self, who: Str, id: Int, paper: Paper) -> Bool {
  offer = @answerable(who, id) else return false
  @offers[id - 1].is_open = false
  @add_offer(who, offer.firm, paper, offer.amends)
}

fn Model.amend(edit self, who: Str, id: Int, paper: Paper) -> Bool {
  deal = @deals.get(id) else return false
  deal.status == "asking" and @add_offer(who, deal.buyer, paper, id)
}

fn Model.accept(edit self, who: Str, id: Int) -> Bool {
  offer = @answerable(who, id) else return false
  if not @is_free(offer.firm, offer.paper, offer.amends) { return false }
  asked = @to_ask(offer.firm, offer.paper)
  has_holder_to_ask = not asked.is_empty()
  if has_holder_to_ask and @reaches_beyond_option(offer.firm, offer.paper) { return false }
  is_inside_option = @is_inside_option(offer.firm, offer.paper)
  if has_holder_to_ask and is_inside_option and offer.paper.kind == "option:1d" { return false }
  if not is_inside_option and @edge(offer.firm, offer.paper) is not none { return false }
  if offer.amends is some(amended) {
    edit earlier = @deals.get(amended) else panic("no such deal")
    if earlier.status != "asking" { return false }
    earlier.status = "replaced"
  }

  can_be_matched = not is_inside_option
  var deal = ModelDeal { buyer: offer.firm, paper: offer.paper, line: asked, can_be_matched }
  deal.line.push(offer.firm)
  deal.start_turn(@hour)
  @deals[id] = deal
  @offers[id - 1].is_open = false
  true
}

fn Model.respond(edit self, verb: Str, who: Str, id: Int) -> Bool {
  var deal = @deals.get(id) else return false
  if deal.line[0] != who { return false }
  match (verb, deal.status[..]) {
    ("PASS", "asking") => deal.end_turn(@hour)
    ("MATCH", "asking") if deal.can_be_matched => {
      deal.line.truncate(1)
      deal.start_turn(@hour)
    }
    ("RELEASE", "reserved") => deal.status = "released"
    else => return false
  }

  @deals[id] = deal
  true
}

fn Model.extend(edit self, who: Str, id: Int) -> Bool {
  var deal = @deals.get(id) else return false
  if who != "agent" or deal.status != "reserved" { return false }
  if not @to_ask(deal.line[0], deal.paper).is_empty() { return false }
  deal.ends += extra_hours
  @deals[id] = deal
  true
}

fn Model.wait(edit self, hours: Int) {
  @hour += hours
  for id in @deals.keys() {
    edit deal = @deals.get(id) else continue
    if deal.ends > @hour { continue }
    if deal.status == "reserved" { deal.status = "lapsed" }
    if deal.status == "asking" { deal.end_turn(@hour) }
  }
}

// Makes one move in both, and returns its verb if it was allowed. Most moves are about a recent id.
fn play_move(edit rng: random.Rng, edit model: Model, edit real: Desk) -> Text? {
  verb = pick(edit rng, [
    "OFFER", "OFFER", "COUNTER", "ACCEPT", "ACCEPT", "ACCEPT",
    "AMEND", "MATCH", "PASS", "PASS", "RELEASE", "EXTEND",
  ])
  who = pick(edit rng, ["agent", "ash", "birch", "cedar"])
  firm = pick(edit rng, firms)
  var paper = random_paper(edit rng, kinds)

  // Chance alone seldom has a firm bid for just what it has reserved.
  if model.options_of(firm).last() is some(option) and rng.below(2) == 0 {
    words = option.paper.words.replace(option.paper.kind, paper.kind)
    paper = Paper { words, kind: paper.kind, cells: option.paper.cells }
  }

  bid = "{offer_hours}h {paper.words}"
  offer = max(model.offers.size - rng.below(3), 0)
  deal = model.deals.keys().get(model.deals.size - 1 - rng.below(3)) else 0

  (line, is_allowed) = match verb[..] {
    "OFFER" => ("OFFER dune {firm} {bid}", model.add_offer(who, firm, paper, none))
    "COUNTER" => ("COUNTER {offer} {bid}", model.counter(who, offer, paper))
    "ACCEPT" => ("ACCEPT {offer}", model.accept(who, offer))
    "AMEND" => ("AMEND {deal} {bid}", model.amend(who, deal, paper))
    "EXTEND" => ("EXTEND {deal} {extra_hours}h", model.extend(who, deal))
    else => ("{verb} {deal}", model.respond(verb, who, deal))
  }

  reply = real.send(who, line)
  expect (who, line, reply.starts_with("OK")) == (who, line, is_allowed)
  if who != "agent" and not is_allowed {
    expect firms.all(rival => not reply.contains(rival))

    // A deal's status in a rejection is the one in the last notice about it.
    about = if verb == "ACCEPT" {
      model.answerable(who, offer)?.amends
    } else if verb is "AMEND" | "RELEASE" {
      deal
    } else {
      none
    }

    if about is some(id) and reply.strip_prefix("ERR closed ") is some(status) {
      expect (line, real.heard(who, id).last()) == (line, some(status))
    }
  }

  if is_allowed {
    verb
  } else if reply.contains("partly inside") {
    "{verb} split"
  } else if reply.starts_with("ERR conflict") {
    "{verb} conflict"
  } else {
    none
  }
}

fn change_holders(edit rng: random.Rng, edit model: Model, edit real: Desk) {
  model.holders = firms.map(firm => random_holder(edit rng, firm))
  rng.shuffle(edit model.holders)
  model.holders.truncate(1 + rng.below(3))
  written = model.holders.map(it => "{it.name}:{window_hours}h:{it.scope.replace(" ", ":")}")
  real.must("agent", "REFUSAL dune {written.join(" ")}")
}

fn expect_same_deals(model: Model, edit real: Desk) {
  listed = real.send("agent", "DEALS")
  expect listed.lines().size == 1 + model.deals.size
  for id, deal in model.deals {
    firm = if deal.status == "replaced" { "-" } else { deal.line[0] }
    has_deadline = deal.status is "asking" | "reserved"
    deadline = if has_deadline { time.format_ms(Moment.epoch() + 1h * deal.ends) } else { "-" }
    expect listed.contains("deal {id} {deal.status} {firm} {deadline} ")

    // Whoever is being asked, or has got the deal, has been told so.
    if deal.status != "replaced" { expect real.heard(firm, id).last() == deal.status }
  }
}

fn expect_no_leaks(real: Desk, firm: Str) {
  for number in 1..=real.state.notices.count(desk.party(firm)) {
    notice = real.state.notices.get(desk.party(firm), number) else panic("a notice is missing")
    expect firms.all(rival => rival == firm or not notice.contains(rival))
  }
}

test "random negotiations go as the model says" {
  set_time_limit(120s)
  var seen = Set<Text>()
  for seed in 0..40 {
    var rng = random.new(seed), model = Model {}, real = Desk.new()
    for move in 0..400 {
      if move % 100 == 30 { change_holders(edit rng, edit model, edit real) }
      if rng.below(25) == 0 {
        hours = 1 + rng.below(6)
        model.wait(hours)
        real.now += 1h * hours
        for id, _ in model.deals { meet_deadline(edit real.state, Id(id), real.now) }
        expect_same_deals(model, edit real)
      }

      if play_move(edit rng, edit model, edit real) is some(outcome) {
        seen.add(outcome)
        expect_same_deals(model, edit real)
      }
    }

    for firm in firms { expect_no_leaks(real, firm) }
    for _, deal in model.deals { seen.add(deal.status) }
  }

  // The games reached every move and every stage.
  expect seen.keys().sorted().join(",")
    == "ACCEPT,ACCEPT conflict,ACCEPT split,AMEND,COUNTER,EXTEND,EXTEND conflict,MATCH,"
      + "MATCH conflict,OFFER,PASS,RELEASE,asking,granted,lapsed,released,replaced,reserved"
}

// This goes by each right in a deal that Ash got, and not by the rule for who is asked.
fn expect_nobody_wronged(holders: [ModelHolder], paper: Paper, asked: [Text]) {
  for cell in paper.cells {
    entitled = holders.filter(holder => holder.cells.has(cell)).map(holder => holder.name)
    expect asked == entitled[..(entitled.find("ash") else entitled.size)]
  }
}

test "whatever the scopes, a deal is split, or each right in it is put to just its own holders" {
  set_time_limit(120s)
  var rng = random.new(1), seen = Set<Text>()
  for _ in 0..3000 {
    var model = Model {}, real = Desk.new()
    change_holders(edit rng, edit model, edit real)
    paper = random_paper(edit rng, kinds)
    drawn = (real.send("agent", "HOLDERS dune"), paper.words)
    reply = real.agree("ash", paper.words)
    asked = real.pass_in_turn(1)

    if model.edge("ash", paper) is some(scope) {
      expected = "ERR conflict the offer lies partly inside a first refusal on {scope}; "
        + "offer for that part separately"
      expect (drawn, reply, asked) == (drawn, expected, [])
      seen.add("split")
    } else {
      expect (drawn, reply, asked) == (drawn, "OK", model.to_ask("ash", paper))
      expect_nobody_wronged(model.holders, paper, asked)
      seen.add("{asked.size}")
    }
  }

  expect seen.keys().sorted().join(",") == "0,1,2,split"
}

// What becomes of the option: it ends before the deal is accepted, or after, or not at all.
type Ending = released_first | lapsed_first | released_later | lapsed_later | still_live

// Ash has an option, and tries for the deal. Returns what comes of that when Birch tries to match.
fn bid_beside_option(option: Paper, deal: Paper, is_amendment: Bool, ending: Ending) -> Text {
  var real = Desk.new()
  real.must("agent", "REFUSAL dune birch:2d")
  expect real.agree("ash", option.words) == "OK"
  real.must("birch", "PASS 1")
  expect real.agree("ash", "exclusive usa en 2040-01-01 2040-12-31 5") == "OK"
  real.must("ash", "{if is_amendment { "AMEND 2" } else { "OFFER dune ash" }} 2d {deal.words}")

  if ending is :released_first { real.must("ash", "RELEASE 1") }
  if ending is :lapsed_first { real.now += 1h * option_hours }
  if real.send("agent", "ACCEPT 3") != "OK" { return "refused" }
  if ending is :released_later { real.must("ash", "RELEASE 1") }
  if ending is :lapsed_later { real.now += 1h * option_hours }

  if real.send("birch", "MATCH 3") == "OK" { return "matched" }
  real.must("birch", "PASS 3")
  "bought"
}

test "an option keeps a holder from a grant that's agreed inside it in time, and from nothing else" {
  set_time_limit(120s)
  var rng = random.new(1), seen = Set<Text>()
  for round in 0..1000 {
    option = random_paper(edit rng, ["option:1d"])
    deal = random_paper(edit rng, kinds)
    for ending in Ending.all {
      expected = if ending is :released_first | :lapsed_first {
        "matched"
      } else if option.cells.has_all(deal.cells) and deal.kind != "option:1d" {
        "bought"
      } else if option.cells.has_any(deal.cells) {
        "refused"  // Whichever of them got it would wrong the other.
      } else {
        "matched"
      }

      outcome = bid_beside_option(option, deal, is_amendment: round % 2 == 0, ending)
      drawn = (option.words, deal.words, ending)
      expect (drawn, outcome) == (drawn, expected)
      seen.add(outcome)
    }
  }

  expect seen.size == 3
}
