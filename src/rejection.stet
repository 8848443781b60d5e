// Why a request was rejected. A rejected request changes nothing.
import ./names { Id }
import ./rights { Scope, Use }
import ./syntax { format_scope }
import ./territories { Territory }

pub type Rejection =
  | unknown  // There's no such command.
  | malformed(expected: Text)
  | missing(what: Text)  // There's no such thing, or it's someone else's.
  | exists
  | unmovable(Territory)  // It exists, under another parent than the one that was given.
  | forbidden
  | closed(status: Text)  // The offer or the deal is past that.
  | out_of_turn
  | conflict(deal: Id, stage: Text, shared: Use)
  | beyond_option(option: Id)  // The buyer's option would keep holders from more than it covers.
  | renewal(option: Id)  // It would keep holders from a new option, and so for longer.
  | skips_holder(option: Id)  // Extending it would do the same, and ask nobody.
  | across_edge(scope: Scope)  // The offer is partly inside a first refusal, and partly outside.
  | under_option(deal: Id)  // It was agreed inside its buyer's live option, so it can't be matched.
  | limit(rule: Text)

pub spec fn Rejection.is_missing(self, kind: Str, id: Id) -> Bool {
  self is :missing(what) and what == "{kind} {id}"
}

pub spec fn Rejection.is_closed(self, status: Str) -> Bool {
  self is :closed(word) and word == status
}

// Returns a word for programs, followed by an explanation for people.
pub fn Rejection.explain(self) -> Text {
  match self {
    :unknown => "unknown there's no such command"
    :malformed(expected) => "malformed expected {expected}"
    :missing(what) => "missing there's no {what}"
    :exists => "exists that name is taken"
    :unmovable(place) =>
      "exists {place.name()} stays directly inside {place.parent_name()} and can't be moved"
    :forbidden => "forbidden that isn't yours to do"
    :closed(status) => "closed {status}"
    :out_of_turn => "turn it isn't your turn"
    :conflict(id, stage, use) =>
      "conflict deal {id} is {stage} and covers {use.place.name()} in {use.language} on {use.day}"
    :beyond_option(id) =>
      "conflict deal {id} is the buyer's option and the offer reaches beyond it; "
        + "the buyer can offer for the rest separately or release the option"
    :renewal(id) => "conflict deal {id} is the buyer's option and the offer would renew it; "
      + "the buyer can release it first"
    :skips_holder(id) => "conflict deal {id} is subject to first refusal and an extension would "
      + "skip a holder; its publisher can release it and offer again"
    :across_edge(scope) =>
      "conflict the offer lies partly inside a first refusal on {format_scope(scope, " ")}; "
        + "offer for that part separately"
    :under_option(id) => "conflict deal {id} was agreed under its buyer's option"
    :limit(rule) => "limit {rule} at most"
  }
}
