// Whether the yard has a plan's slates as they were offered for, and taking them when it's sold.
import calls
import ../share/plan { Load, Plan }
import ../share/slates { Lot, Pounds }
import ../share/wording
import ./rules
import ./state { State }

// How one of a plan's lots has changed since the plan was laid.
pub data Warning { key lot: Int, message: Text }

pub fn shortages(db: State, plan: Plan) -> List<Warning> {
  short = plan.loads.filter(load => db.slates_left(load.lot) < load.slates(plan.slopes))
  short.map(load => {
    left = wording.slate_count(db.slates_left(load.lot))
    needed = load.slates(plan.slopes).with_commas()
    Warning {
      lot: load.lot,
      message: "{wording.lot_with_name(load)} has {left} left, of the {needed} needed.",
    }
  })
}

pub fn colour_changes(db: State, plan: Plan) -> List<Warning> {
  claim result.is_empty() == every load in plan.loads {
    if db.lots.row(load.lot) is some(lot) { lot.colour == load.colour }
  }

  plan.loads.filter_map(load => {
    colour = try db.lots.read(load.lot, lot => lot.colour)
    if colour == load.colour { return none }
    Warning { lot: load.lot, message: wording.colour_change(load, load.colour, colour) }
  })
}

pub fn price_changes(db: State, plan: Plan) -> List<Warning> {
  claim every number: Int {
    result.any(warning => warning.lot == number) == plan.loads.any(load => {
      load.lot == number and db.lots.row(number) is some(lot) and lot.price != load.price
    })
  }

  plan.loads.filter_map(load => {
    price = try db.lots.read(load.lot, lot => lot.price)
    if price == load.price { return none }
    (was, now) = (wording.pounds(load.price), wording.pounds(price))
    Warning {
      lot: load.lot,
      message: "{wording.lot_with_name(load)} was {was} a slate, and is now {now}.",
    }
  })
}

// `list_price_today` is none unless a price has changed.
pub data Summary {
  is_short: Bool = false,
  has_changed_colour: Bool = false,
  list_price_today: Pounds? = none,
}

// A list of offers needs this for every plan, so it looks each lot up once, and writes no messages.
pub fn summary(db: State, plan: Plan) -> Summary {
  // Each of the plan's slates is counted once, at the price that its lot has now.
  claim result.list_price_today?.units
    == if are_prices_kept(db, plan.loads) { none } else { some(pence_today(db, plan, plan.loads)) }

  var is_short = false, has_changed_colour = false, has_changed_price = false
  var total: Pounds = 0.00
  for done, load in plan.loads {
    invariant has_changed_price != are_prices_kept(db, plan.loads[..done])
    invariant total.units == pence_today(db, plan, plan.loads[..done])

    (count, colour, price) = db.lots.read(load.lot, lot => (lot.count, lot.colour, lot.price))
      else panic("no lot is ever removed")
    slates = load.slates(plan.slopes)
    if count < slates { is_short = true }
    if colour != load.colour { has_changed_colour = true }
    if price != load.price { has_changed_price = true }
    total += price * slates
  }

  Summary {
    is_short,
    has_changed_colour,
    list_price_today: if has_changed_price { total } else { none },
  }
}

spec fn are_prices_kept(db: State, loads: [Load]) -> Bool {
  every load in loads { db.lots.row(load.lot)?.price == load.price }
}

spec fn pence_today(db: State, plan: Plan, loads: [Load]) -> Int {
  loads.sum(load => (db.lots.row(load.lot)?.price.units else 0) * load.slates(plan.slopes))
}

// Whether the yard has the slates for either plan, but not for both.
pub fn are_rivals(db: State, one: Plan, other: Plan) -> Bool {
  if not shortages(db, one).is_empty() or not shortages(db, other).is_empty() { return false }
  one.loads.any(load => {
    same_lot = other.loads.first_where(it => it.lot == load.lot) else return false
    load.slates(one.slopes) + same_lot.slates(other.slopes) > db.slates_left(load.lot)
  })
}

// Takes all of the plan's slates out of their lots, or else fails and takes none.
pub fn take_slates(edit db: State, plan: Plan) {
  claim never panics
  claim succeeds == every load in plan.loads {
    load.slates(plan.slopes) <= (old db).slates_left(load.lot)
      and (old db).lots.row(load.lot)?.colour == load.colour
  }

  claim if fails { identical(db, old db) }
  claim if succeeds {
    every load in plan.loads {
      db.slates_left(load.lot) == (old db).slates_left(load.lot) - load.slates(plan.slopes)
        and db.lots.row(load.lot)?.colour == load.colour
    }
  }

  // The rule about sales is proved from this, which says the same in its terms.
  claim if succeeds { rules.are_taken(plan, old db.lots, db.lots) }

  // Nothing else changes.
  claim identical(db.offers, old db.offers) and identical(db.roofs, old db.roofs)
  claim every number: Int {
    plan.loads.any(load => load.lot == number)
      or identical(db.lots.row(number), old db.lots.row(number))
  }

  reasons = shortages(db, plan) + colour_changes(db, plan)
  if not reasons.is_empty() {
    fail calls.invalid("Nothing was sold. {reasons.map(it => it.message).join(" ")}")
  }

  for done, load in plan.loads {
    invariant every taken in plan.loads[..done] {
      (old db).lots.row(taken.lot) is some(was)
        and db.lots.row(taken.lot) is some(rest)
        and rest.count == was.count - taken.slates(plan.slopes)
        and rest.colour == was.colour
    }

    invariant every number: Int {
      plan.loads[..done].any(taken => taken.lot == number)
        or identical(db.lots.row(number), old db.lots.row(number))
    }

    lot = db.lots.get(load.lot) else panic("it isn't short")
    db.put_lot(load.lot, Lot { ..lot, count: lot.count - load.slates(plan.slopes) })
  }
}
