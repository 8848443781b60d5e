// Proves that what a publisher is told doesn't depend on what it may not know. Nothing calls this
// code.
import ./commands
import ./deals { Deal }
import ./names { Id, Name, Party }
import ./negotiation { known_deal, offer_in }
import ./offers { Offer }
import ./protocol { Command }
import ./rejection { Rejection }
import ./state { State }
import ./views

// ## What a publisher may know

// The viewer may know a deal's title and terms, and its own part in it. It may know the stage only
// if the deal is with it. So the two may have any other buyer and any other holders.
spec fn look_alike(a: Deal, b: Deal, viewer: Name) -> Bool {
  a.title == b.title
    and a.terms == b.terms
    and (a.buyer == viewer) == (b.buyer == viewer)
    and a.is_with(viewer) == b.is_with(viewer)
    and if a.is_with(viewer) {
      a.stage == b.stage
    } else if a.buyer == viewer {
      (a.stage is :asking(_)) == (b.stage is :asking(_))
        and (a.stage is :replaced) == (b.stage is :replaced)
    } else {
      true
    }
}

// **Deals.** A notice is sent for nothing but that, and a line shows nothing else.
pub proof fn line_hides_rivals(id: Id, a: Deal, b: Deal, viewer: Name) {
  require look_alike(a, b, viewer)

  claim a.standing(:publisher(viewer)) == b.standing(:publisher(viewer))
  claim views.deal_line(id, a, :publisher(viewer)) == views.deal_line(id, b, :publisher(viewer))
}

// The viewer's own offers are the same in both, and the deals that it knows of look alike. Any
// other offer or deal may differ, or be missing from one.
spec fn worlds_look_alike(a: State, b: State, viewer: Name, now: Moment) -> Bool {
  party = Party.publisher(viewer)
  (every id: Id { own_offer(a, id, party) == own_offer(b, id, party) }) and every id: Id {
    match (known_deal(a, party, id), known_deal(b, party, id)) {
      (some(in_a), some(in_b)) => look_alike(in_a.as_of(now), in_b.as_of(now), viewer)
      (none, none) => true
      else => false
    }
  }
}

spec fn own_offer(state: State, id: Id, party: Party) -> Offer? {
  if offer_in(state, id) is some(offer) and offer.is_known_to(party) { offer } else { none }
}

// ## Rejections

fn rejection(edit state: State, viewer: Name, command: Command, now: Moment) -> Rejection? {
  _ = commands.run(edit state, :publisher(viewer), command, now) catch reason { return reason }
  none
}

// **Rejections.** A command that's refused in one world is refused in the same words in the other.
// - A conflict is left out. `commands.run` claims that it gives just a deal's id, its stage and a
//   use that the caller asked for, or else the id of the buyer's own option, or a scope that the
//   offer lies partly inside. To the holder in turn, it may instead say that the deal was agreed
//   under an option.
// - So is the quota, whose count of the publisher's own offers is only tested.
pub fn rejection_hides_rivals(
  edit a: State,
  edit b: State,
  viewer: Name,
  command: Command,
  now: Moment,
) -> ProofOnly<Bool> fails nothing {
  proved require worlds_look_alike(a, b, viewer, now)
    and a.has_true_amendments()
    and b.has_true_amendments()
  claim result

  in_a = rejection(edit a, viewer, command, now)
  in_b = rejection(edit b, viewer, command, now)
  prove if in_a is some(reason) {
    commands.explains(old a, reason, :publisher(viewer), command, now)
  }

  prove if in_b is some(reason) {
    commands.explains(old b, reason, :publisher(viewer), command, now)
  }

  proof_only(
    in_a == in_b
      or in_a is none
        | some(:conflict(_, _, _) | :beyond_option(_) | :renewal(_) | :across_edge(_))
        | some(:under_option(_) | :limit(_))
  )
}
