// What the page makes of an offer: its status, what stops its sale, and which list price counts.
import ../../share/slates { Pounds }
import ../../share/status { Status }
import ../../share/wording
import ../../src/offers { ListedOffer, ShownOffer }

pub view StatusBadge(status: Status) {
  match status {
    :waiting => <span class="badge primary">"Waiting"</span>
    :accepted => <span class="badge success">"Accepted"</span>
    :declined => <span class="badge danger">"Declined"</span>
    :withdrawn => <span class="badge">"Withdrawn"</span>
  }
}

// A reason that a waiting offer can't be accepted.
pub table Stop    | label: Str {
  roofer_disabled | "Roofer disabled"
  short           | "Short of slates"
  colour_changed  | "Colour changed"
}

fn stops(
  status: Status,
  is_roofer_disabled: Bool,
  is_short: Bool,
  has_changed_colour: Bool,
) -> List<Stop> {
  if status is not :waiting { return [] }
  Stop.all.filter(stop => match stop {
    :roofer_disabled => is_roofer_disabled
    :short => is_short
    :colour_changed => has_changed_colour
  })
}

pub fn stops_of_listed(offer: ListedOffer, is_roofer_disabled: Bool) -> List<Stop> {
  stops(offer.status, is_roofer_disabled, offer.is_short, offer.has_changed_colour)
}

pub fn stops_of_shown(offer: ShownOffer, is_roofer_disabled: Bool) -> List<Stop> {
  (shortages, colours) = (offer.warnings.shortages, offer.warnings.colours)
  stops(offer.status, is_roofer_disabled, not shortages.is_empty(), not colours.is_empty())
}

// If a price has changed while the offer waits, this goes by today's.
pub fn list_price_that_counts(offer: ShownOffer) -> Pounds {
  offer.warnings.list_price_today else offer.terms.plan.list_price()
}

pub fn against_list(offer: ShownOffer) -> Text {
  (amount, list_price) = (offer.terms.amount, list_price_that_counts(offer))
  is_repriced = offer.warnings.list_price_today is not none
  if amount == list_price {
    return if is_repriced { "Today's list price" } else { "The list price" }
  }

  direction = if amount < list_price { "below" } else { "above" }
  list = if is_repriced { "today's list" } else { "list" }
  "{wording.pounds((amount - list_price).abs())} {direction} {list}"
}
