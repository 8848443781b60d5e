// The lines that describe an offer, a deal or a holder, in replies and in notices.
import time
import ./deals { Deal, Standing }
import ./names { Id, Party }
import ./offers { Offer }
import ./refusals { Holder }
import ./rights { whole_title }
import ./syntax { format_period, format_scope, format_terms }

pub fn offer_status(id: Id, offer: Offer) -> Text { "offer {id} {offer.status.name}" }

pub fn offer_line(id: Id, offer: Offer) -> Text {
  direction = if offer.is_from_agency { "to" } else { "from" }
  purpose = if offer.subject.amends is some(deal) { "amends:{deal}" } else { "new" }
  what = "{purpose} {offer.subject.title} {format_terms(offer.terms)}"
  "{offer_status(id, offer)} {direction} {offer.subject.publisher} {time.format_ms(offer.expires)} {what}"
}

pub fn deal_line(id: Id, deal: Deal, viewer: Party) -> Text {
  "deal {id} {format_standing(deal.standing(viewer))} {deal.title} {format_terms(deal.terms)}"
}

// Returns a status, a publisher and a deadline.
fn format_standing(standing: Standing) -> Text {
  :shown(stage, publisher) = standing else return "{standing.word()} - -"
  until = if stage is :asking(deadline) | :reserved(deadline) {
    time.format_ms(deadline)
  } else {
    "-"
  }

  "{stage.word()} {publisher} {until}"
}

pub fn holder_line(holder: Holder) -> Text {
  scope = if holder.scope == whole_title { "" } else { ":{format_scope(holder.scope, ":")}" }
  "{holder.name}:{format_period(holder.window)}{scope}"
}
