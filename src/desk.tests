// Runs requests on a plain State, with no server.
import ./commands
import ./names { Name, Party }
import ./protocol
import ./queries
import ./state { State }

pub const publishers: List<Text> = ["ash", "birch", "cedar", "dale"]

// The first and last days of a deal, wherever a test isn't about them.
pub const term = "2028-01-01 2032-12-31"

// The languages and territories that the tests share.
pub const definitions: [Str] = [
  "LANGUAGE en",
  "LANGUAGE fr",
  "TERRITORY europe world",
  "TERRITORY usa world",
  "TERRITORY france europe",
  "TERRITORY spain europe",
  "TERRITORY uk europe",
  "TERRITORY scotland uk",
]

pub data Desk { state: State = State {}, now: Moment = Moment.epoch() }

// Returns a desk whose catalog has a little of everything.
pub fn Desk.new() -> Desk {
  var desk = Desk {}
  for line in definitions { desk.must("agent", line) }
  for line in ["TITLE dune", "TITLE emma", "LANGUAGE es", "TERRITORY italy europe"] {
    desk.must("agent", line)
  }

  desk
}

// Returns a desk where those publishers hold first refusal on dune.
pub fn Desk.with_holders(holders: Str = "birch:1h cedar:2h") -> Desk {
  var desk = Desk.new()
  desk.set_holders(holders)
  desk
}

// Returns a desk where Ash has a live option on dune, as deal 1. Each of the holders has passed.
pub fn Desk.with_option(holders: Str, period: Str = "90d", rights: Str = "uk en") -> Desk {
  var desk = Desk.with_holders(holders)
  expect desk.accept_from("ash", "option:{period} {rights} {term} 900") == "OK"
  if holders == "none" { return desk }
  for holder in holders.words() { desk.must(holder.cut(':').0, "PASS 1") }
  desk
}

pub fn party(who: Str) -> Party {
  if who == "agent" { :agency } else { :publisher(Name.of(who) else panic("not a name")) }
}

// Returns the reply. As in the store, a rejected command's edits are discarded.
pub fn Desk.send(edit self, who: Str, line: Str) -> Text {
  var draft = copy @state
  reply = carry_out(edit draft, party(who), line, @now) catch reason {
    return "ERR {reason.explain()}"
  }

  @state = draft
  reply
}

pub fn Desk.must(edit self, who: Str, line: Str) {
  reply = @send(who, line)
  expect reply.first_bytes(2) == "OK"
}

fn carry_out(edit draft: State, caller: Party, line: Str, now: Moment) -> Text {
  match protocol.parse(line, draft.catalog, publishers) {
    :query(query) => queries.run(draft, caller, query)
    :command(command) => commands.run(edit draft, caller, command, now)
  }
}

// Defines that many territories inside `parent`, and returns their names.
pub fn Desk.define_territories(edit self, count: Size, parent: Str) -> List<Text> {
  defined = List.filled_by(count, n => "x{n}")
  for name in defined { @must("agent", "TERRITORY {name} {parent}") }
  defined
}

pub fn Desk.set_holders(edit self, holders: Str) { @must("agent", "REFUSAL dune {holders}") }

// Has an agent make an offer to the buyer, who accepts it. Returns the reply to that.
pub fn Desk.agree(edit self, buyer: Str, terms: Str, title: Str = "dune") -> Text {
  @offer_and_accept("agent", buyer, "OFFER {title} {buyer} 100d {terms}")
}

// The same, but the buyer makes the offer and an agent accepts it.
pub fn Desk.accept_from(edit self, buyer: Str, terms: Str) -> Text {
  @offer_and_accept(buyer, "agent", "OFFER dune {buyer} 100d {terms}")
}

fn Desk.offer_and_accept(edit self, sender: Str, recipient: Str, offer: Str) -> Text {
  offered = @send(sender, offer)
  @send(recipient, "ACCEPT {offered.strip_prefix("OK ") else return offered}")
}

// Has each holder pass on a deal as it's asked, and returns who they were, in order.
pub fn Desk.pass_in_turn(edit self, deal: Int) -> List<Text> {
  var asked = List<Text>()
  while publishers.first_where(name => @heard(name, deal) == ["asking"]) is some(holder) {
    @must(holder, "PASS {deal}")
    asked.push(holder)
  }

  asked
}

pub fn Desk.notices(self, who: Str) -> List<Text> {
  List.filled_by(@state.notices.count(party(who)), at => {
    @state.notices.get(party(who), at + 1) else panic("a notice is missing")
  })
}

// Returns the status in each notice that a party has had about a deal.
pub fn Desk.heard(self, who: Str, deal: Int) -> List<Text> {
  var statuses = List<Text>()
  for line in @notices(who) {
    if line.strip_prefix("deal {deal} ") is some(rest) { statuses.push(rest.cut(' ').0) }
  }

  statuses
}
