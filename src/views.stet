// The lines that describe an offer or a deal, in replies and in notices.
import time
import ./deals { Deal }
import ./names { Id }
import ./offers { Offer }
import ./syntax { format_terms }

pub fn offer_status(id: Id, offer: Offer) -> Text { "offer {id} {offer.status.name}" }

pub fn offer_line(id: Id, offer: Offer) -> Text {
  direction = if offer.is_from_agency { "to" } else { "from" }
  what = "{offer.subject.title} {format_terms(offer.terms)}"
  "{offer_status(id, offer)} {direction} {offer.subject.publisher} {time.format_ms(offer.expires)} {what}"
}

pub fn deal_line(id: Id, deal: Deal) -> Text {
  until = if deal.deadline() is some(deadline) { time.format_ms(deadline) } else { "-" }
  "deal {id} {deal.stage.word()} {deal.buyer} {until} {deal.title} {format_terms(deal.terms)}"
}
