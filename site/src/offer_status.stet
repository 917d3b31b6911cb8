// How an offer's status and its amount are put into words.
import ../../share/slates { Pounds }
import ../../share/wording
import ../../src/state { Status }

pub view StatusBadge(status: Status) {
  match status {
    :waiting => <span class="badge primary">"Waiting"</span>
    :accepted => <span class="badge success">"Accepted"</span>
    :declined => <span class="badge danger">"Declined"</span>
    :withdrawn => <span class="badge">"Withdrawn"</span>
  }
}

pub fn against_list(amount: Pounds, list_price: Pounds) -> Text {
  if amount == list_price { return "The list price" }
  side = if amount < list_price { "below" } else { "above" }
  "{wording.pounds((amount - list_price).abs())} {side} list"
}
