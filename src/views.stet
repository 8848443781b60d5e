// The lines that describe an offer or a deal, in replies and in notices.
import time
import ./deals { Deal }
import ./names { Id }
import ./offers { Offer }
import ./syntax { format_terms }

pub fn offer_status(id: Id, offer: Offer) -> Text { "offer {id} {offer.status.name}" }

pub fn offer_line(id: Id, offer: Offer) -> Text {
  direction = if offer.is_from_agency { "to" } else { "from" }
  what = "{offer.subject.title} {format_terms(offer.terms)}"
  "{offer_status(id, offer)} {direction} {offer.subject.publisher} until {time.format_ms(offer.expires)} {what}"
}

pub fn deal_line(id: Id, deal: Deal) -> Text {
  "deal {id} granted {deal.buyer} {deal.title} {format_terms(deal.terms)}"
}
