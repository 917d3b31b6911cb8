// Whether the yard has a plan's slates as they were offered for, and taking them when it's sold.
import calls
import ../share/plan { Band, Plan }
import ../share/slates { Lot, Pounds }
import ../share/wording
import ./rules
import ./state { State }

// How one of a plan's lots has changed since the plan was laid.
pub data Warning { key lot: Int, message: Text }

pub fn shortages(db: State, plan: Plan) -> List<Warning> {
  short = plan.bands.filter(band => db.slates_left(band.lot) < band.slates(plan.roof))
  short.map(band => {
    left = wording.slate_count(db.slates_left(band.lot))
    needed = band.slates(plan.roof).with_commas()
    Warning {
      lot: band.lot,
      message: "Lot {band.lot} ({band.name}) has {left} left, of the {needed} needed.",
    }
  })
}

pub fn colour_changes(db: State, plan: Plan) -> List<Warning> {
  claim result.is_empty() == every band in plan.bands {
    if db.lots.row(band.lot) is some(lot) { lot.colour == band.colour }
  }

  plan.bands.filter_map(band => {
    colour = try db.lots.read(band.lot, lot => lot.colour)
    if colour == band.colour { return none }
    Warning {
      lot: band.lot,
      message: "Lot {band.lot} ({band.name}) was {band.colour.label}, and is now {colour.label}.",
    }
  })
}

pub fn price_changes(db: State, plan: Plan) -> List<Warning> {
  claim every number: Int {
    result.any(warning => warning.lot == number) == plan.bands.any(band => {
      band.lot == number and db.lots.row(number) is some(lot) and lot.price != band.price
    })
  }

  plan.bands.filter_map(band => {
    price = try db.lots.read(band.lot, lot => lot.price)
    if price == band.price { return none }
    (was, now) = (wording.pounds(band.price), wording.pounds(price))
    Warning {
      lot: band.lot,
      message: "Lot {band.lot} ({band.name}) was {was} a slate, and is now {now}.",
    }
  })
}

// `list_price_today` is none unless a price has changed.
pub data Summary {
  is_short: Bool = false,
  has_changed_colour: Bool = false,
  list_price_today: Pounds? = none,
}

// A list of offers needs this for every plan, so it looks each lot up once, and writes no messages.
pub fn summary(db: State, plan: Plan) -> Summary {
  // Each of the plan's slates is counted once, at the price that its lot has now.
  claim result.list_price_today?.units
    == if are_prices_kept(db, plan.bands) { none } else { some(pence_today(db, plan, plan.bands)) }

  var is_short = false, has_changed_colour = false, has_changed_price = false
  var total: Pounds = 0.00
  for done, band in plan.bands {
    invariant has_changed_price != are_prices_kept(db, plan.bands[..done])
    invariant total.units == pence_today(db, plan, plan.bands[..done])

    (count, colour, price) = db.lots.read(band.lot, lot => (lot.count, lot.colour, lot.price))
      else panic("no lot is ever removed")
    slates = band.slates(plan.roof)
    if count < slates { is_short = true }
    if colour != band.colour { has_changed_colour = true }
    if price != band.price { has_changed_price = true }
    total += price * slates
  }

  Summary {
    is_short,
    has_changed_colour,
    list_price_today: if has_changed_price { total } else { none },
  }
}

spec fn are_prices_kept(db: State, bands: [Band]) -> Bool {
  every band in bands { db.lots.row(band.lot)?.price == band.price }
}

spec fn pence_today(db: State, plan: Plan, bands: [Band]) -> Int {
  bands.sum(band => (db.lots.row(band.lot)?.price.units else 0) * band.slates(plan.roof))
}

// Whether the yard has the slates for either plan, but not for both.
pub fn are_rivals(db: State, one: Plan, other: Plan) -> Bool {
  if not shortages(db, one).is_empty() or not shortages(db, other).is_empty() { return false }
  one.bands.any(band => {
    same_lot = other.bands.first_where(it => it.lot == band.lot) else return false
    band.slates(one.roof) + same_lot.slates(other.roof) > db.slates_left(band.lot)
  })
}

// Takes all of the plan's slates out of their lots, or else fails and takes none.
pub fn take_slates(edit db: State, plan: Plan) {
  claim never panics
  claim succeeds == every band in plan.bands {
    band.slates(plan.roof) <= (old db).slates_left(band.lot)
      and (old db).lots.row(band.lot)?.colour == band.colour
  }

  claim if fails { identical(db, old db) }
  claim if succeeds {
    every band in plan.bands {
      db.slates_left(band.lot) == (old db).slates_left(band.lot) - band.slates(plan.roof)
        and db.lots.row(band.lot)?.colour == band.colour
    }
  }

  // The rule about sales is proved from this, which says the same in its terms.
  claim if succeeds { rules.are_taken(plan, old db.lots, db.lots) }

  // Nothing else changes.
  claim identical(db.offers, old db.offers) and identical(db.roofs, old db.roofs)
  claim every number: Int {
    plan.bands.any(band => band.lot == number)
      or identical(db.lots.row(number), old db.lots.row(number))
  }

  reasons = shortages(db, plan) + colour_changes(db, plan)
  if not reasons.is_empty() {
    fail calls.invalid("Nothing was sold. {reasons.map(it => it.message).join(" ")}")
  }

  for done, band in plan.bands {
    invariant every taken in plan.bands[..done] {
      (old db).lots.row(taken.lot) is some(was)
        and db.lots.row(taken.lot) is some(rest)
        and rest.count == was.count - taken.slates(plan.roof)
        and rest.colour == was.colour
    }

    invariant every number: Int {
      plan.bands[..done].any(taken => taken.lot == number)
        or identical(db.lots.row(number), old db.lots.row(number))
    }

    lot = db.lots.get(band.lot) else panic("it isn't short")
    db.put_lot(band.lot, Lot { ..lot, count: lot.count - band.slates(plan.roof) })
  }
}
