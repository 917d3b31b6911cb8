// How an offer's status and its amount are put into words.
import ../../share/wording
import ../../src/offers { ShownOffer }
import ../../src/state { Status }

pub view StatusBadge(status: Status) {
  match status {
    :waiting => <span class="badge primary">"Waiting"</span>
    :accepted => <span class="badge success">"Accepted"</span>
    :declined => <span class="badge danger">"Declined"</span>
    :withdrawn => <span class="badge">"Withdrawn"</span>
  }
}

// If a price has changed while the offer waits, this goes by today's.
pub fn against_list(offer: ShownOffer) -> Text {
  (amount, today) = (offer.terms.amount, offer.warnings.list_price_today)
  list_price = today else offer.terms.plan.list_price()
  if amount == list_price {
    return if today is none { "The list price" } else { "Today's list price" }
  }

  side = if amount < list_price { "below" } else { "above" }
  list = if today is none { "list" } else { "today's list" }
  "{wording.pounds((amount - list_price).abs())} {side} {list}"
}
