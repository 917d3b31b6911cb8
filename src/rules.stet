// What every change to the saved data has to keep to. `State.rules` applies each of these, and
// state.tests breaks each on purpose. In `all_changes`, a row is none before it's added, and after
// it's removed.
import server/members { Members }
import server/private_rows { Private }
import server/store { Table }
import ../share/laying { Choice }
import ../share/plan { Plan }
import ../share/slates { Lot }
import ./quotas
import ./state { Offer, Roof, State }

// A plan names a lot by the number in its row, and a sale looks that number up as a key.
pub spec fn are_under_their_numbers(lots: Table<Int, Lot>) -> Bool {
  every number: Int {
    if lots.row(number) is some(lot) { lot.number == number }
  }
}

pub fn lots_keep_their_size(before: State, after: State) -> Bool {
  after.lots.all_changes(before.lots, (_, old_lot, new_lot) => {
    old_lot is none or new_lot?.slate == old_lot?.slate
  })
}

pub fn only_own_roofs(before: State, after: State, user_id: Str) -> Bool {
  after.roofs.all_changes(before.roofs, (key, _, roof) => {
    key.0 == user_id and (roof is none or roof?.owner == user_id)
  })
}

// A roof with any other picks couldn't be laid, and its roofer's whole list would fail to load.
pub fn picks_can_be_laid(before: State, after: State) -> Bool {
  after.roofs.all_new_values(
    before.roofs,
    roof => opened(roof).picks,
    picks => {
      picks.all(pick => after.lots.has(pick.lot) and picks.count(it => it.lot == pick.lot) == 1)
    },
  )
}

pub fn offered_roofs_stay(before: State, after: State) -> Bool {
  after.roofs.all_changes(before.roofs, (key, old_roof, _) => {
    old_roof is none or before.offers.count_by(it => it.standing, key.1) == 0
  })
}

// An offer begins by waiting, can only change while it's waiting, and is never removed.
pub fn offers_are_final(before: State, after: State) -> Bool {
  after.offers.all_changes(before.offers, (_, old_row, new_row) => {
    current = new_row else return false
    previous = old_row else return opened(current).status is :waiting
    opened(previous).status is :waiting
      and current.owner == previous.owner
      and opened(current).terms == opened(previous).terms
  })
}

// This lays the roof again, so whatever `laying.lay` claims is true of every plan that's sold.
pub fn new_offers_are_laid(before: State, after: State) -> Bool {
  after.offers.all_changes(before.offers, (_, old_row, new_row) => {
    if old_row is not none { return true }
    stored = new_row else return true
    terms = opened(stored).terms
    roof = opened(before.roofs.get((stored.owner, terms.roof_id)) else return false)
    terms.roof_name == roof.name
      and not terms.plan.loads.is_empty()
      and terms.plan == laying.lay(roof.slopes, choices_for(roof, before.lots), roof.spares_percent)
  })
}

// The roof's ticked lots, as they are on the board. The mutations mustn't call this, or a mistake
// here would be in both them and their rule.
pub fn choices_for(roof: Roof, lots: Table<Int, Lot>) -> List<Choice> {
  roof.picks.filter_map(pick => Choice { lot: try lots.get(pick.lot), row_limit: pick.row_limit })
}

pub fn each_side_acts_for_itself(
  before: State,
  after: State,
  user_id: Str,
  is_staff: Bool,
) -> Bool {
  after.offers.all_changes(before.offers, (_, _, new_row) => {
    current = new_row else return true
    is_own = current.owner == user_id
    match opened(current).status {
      :waiting => is_own and not is_staff
      :withdrawn => is_own
      :accepted | :declined => is_staff and not is_own
    }
  })
}

// A lot's count can't go below 0, so this also refuses a sale from a lot that's short.
pub fn sales_take_their_slates(before: State, after: State) -> Bool {
  after.offers.all_changes(before.offers, (_, _, new_row) => {
    offer = opened(new_row else return true)
    offer.status is not :accepted or are_taken(offer.terms.plan, before.lots, after.lots)
  })
}

// Whether each of the plan's lots has lost just the slates that the plan has from it, laid or
// spare.
pub fn are_taken(plan: Plan, before: Table<Int, Lot>, after: Table<Int, Lot>) -> Bool {
  plan.loads.all(load => {
    before.get(load.lot) is some(lot)
      and after.get(load.lot) is some(rest)
      and lot.count - rest.count == load.slates(plan.slopes)
  })
}

// A lot has to be that colour both before the sale and after it, so that one change can't repaint
// it and sell it. The size needs no such rule, since a lot's never changes.
pub fn sales_are_the_colour_offered(before: State, after: State) -> Bool {
  after.offers.all_changes(before.offers, (_, _, new_row) => {
    offer = opened(new_row else return true)
    offer.status is not :accepted or offer.terms.plan.loads.all(load => {
      before.lots.get(load.lot)?.colour == load.colour
        and after.lots.get(load.lot)?.colour == load.colour
    })
  })
}

// Earlier releases left a disabled roofer's offers waiting, so this is tested at the sale.
pub fn sales_are_to_enabled_accounts(before: State, after: State, accounts: Members) -> Bool {
  after.offers.all_changes(before.offers, (_, _, new_row) => {
    stored = new_row else return true
    opened(stored).status is not :accepted or accounts.get(stored.owner)?.disabled != true
  })
}

// Without this, one change could accept two offers for the same slates, and take them once.
pub fn sales_touch_nothing_else(before: State, after: State) -> Bool {
  after.offers.all_changes(before.offers, (id, _, new_row) => {
    offer = opened(new_row else return true)
    if offer.status is not :accepted { return true }
    after.offers.all_changes(before.offers, (changed, _, _) => changed == id)
      and after.lots.all_changes(before.lots, (number, _, _) => {
        offer.terms.plan.loads.any(load => load.lot == number)
      })
  })
}

// Making, withdrawing or declining an offer takes no slates, and gives none back.
pub fn only_sales_move_slates(before: State, after: State) -> Bool {
  after.offers.all_changes(before.offers, (_, _, new_row) => {
    opened(new_row else return true).status is :accepted
      or after.lots.all_changes(before.lots, (_, _, _) => false)
  })
}

// Only a new row is tested, so someone who is over a quota can still change and delete theirs.
pub fn new_roofs_have_room(before: State, after: State) -> Bool {
  after.roofs.all_changes(before.roofs, (key, old_roof, _) => {
    old_roof is not none or quotas.unbought_roofs(after, key.0) <= quotas.most_unbought_roofs
  })
}

// The quota goes by when each offer was made, so a new one has to have the true time.
pub fn new_offers_have_room(before: State, after: State, now: Moment) -> Bool {
  after.offers.all_changes(before.offers, (_, old_row, new_row) => {
    if old_row is not none { return true }
    stored = new_row else return true
    opened(stored).terms.made_at == now
      and quotas.daily_offers(before, stored.owner, now) < quotas.most_daily_offers
  })
}

// ## Only for proofs
// These read the offers themselves, and not their indexes, so they'd notice a mistake in those.

pub spec fn saved_offer(db: State, id: Str) -> Offer? { opened(try db.offers.row(id)) }

pub spec fn is_waiting_offer_of(db: State, roofer_id: Str, id: Str) -> Bool {
  db.offers.row(id)?.owner == roofer_id and saved_offer(db, id)?.status == :waiting
}

pub spec fn saved_roof(db: State, roofer_id: Str, id: Str) -> Roof? {
  stored = try db.roofs.row((roofer_id, id))
  if stored.owner == roofer_id { opened(stored) } else { none }
}

// The roof that this offer is for, if the offer is waiting or accepted. This doesn't ask
// `Status.stands`, so that a mistake there is noticed.
pub spec fn standing_roof(db: State, offer_id: Text) -> Text? {
  offer = try saved_offer(db, offer_id)
  if offer.status is :waiting | :accepted { offer.terms.roof_id } else { none }
}

pub spec fn has_no_offer_standing(db: State, roof_id: Str) -> Bool {
  every offer_id: Text { standing_roof(db, offer_id) != roof_id }
}

pub spec fn roofs_stay_while_offered(before: State, after: State) -> Bool {
  every offer_id: Text {
    every key: (Text, Text) {
      if standing_roof(before, offer_id) == key.1 and before.roofs.row(key) is some(roof) {
        after.roofs.row(key) == roof
      }
    }
  }
}

// An offer only comes to stand for a roof that has no other.
pub spec fn offers_stand_alone(before: State, after: State) -> Bool {
  every one: Text {
    if standing_roof(after, one) is some(roof_id) and standing_roof(before, one) != roof_id {
      every other: Text { other == one or standing_roof(after, other) != roof_id }
    }
  }
}

pub spec fn has_one_offer_per_roof(db: State) -> Bool {
  every one: Text {
    every other: Text {
      if standing_roof(db, one) is some(roof_id) and standing_roof(db, other) == roof_id {
        one == other
      }
    }
  }
}

pub proof fn no_roof_is_bought_twice(before: State, after: State) {
  claim if has_one_offer_per_roof(before) and offers_stand_alone(before, after) {
    has_one_offer_per_roof(after)
  }
}

// The rules have to read everyone's roofs and offers. A claim in main.stet keeps other code from
// doing so.
fn opened<T: Copy>(stored: Private<T>) -> T {
  stored.read(private_rows.read_as(stored.owner)) else panic("that's its owner")
}
