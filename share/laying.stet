// Lays a roofer's chosen lots on a roof. The page does this as they choose, and the server does it
// again when they make an offer.
import ./plan { Band, Measurements, Millimetres, Plan, RowCount, millimetres }
import ./slates { Lot, Slate }

// A lot that the roofer has chosen, and the most rows that they want from it.
pub data Choice { lot: Lot, row_limit: RowCount? = none }

// How many complete rows a lot has the slates for.
pub fn rows_in_lot(roof: Measurements, lot: Lot) -> Int {
  claim 0 <= result <= lot.count
  claim if lot.slate.length <= roof.lap {
    result == 0
  } else {
    result * roof.slates_per_row(lot.slate)
      <= lot.count
      < (result + 1) * roof.slates_per_row(lot.slate)
  }

  if lot.slate.length <= roof.lap { return 0 }
  lot.count / roof.slates_per_row(lot.slate)
}

pub fn Choice.rows_available(self, roof: Measurements) -> Int {
  // Only the lot's slates or the roofer's limit can hold back a row.
  claim result == rows_in_lot(roof, @lot) or (@row_limit is some(most) and result == most)
  claim result <= rows_in_lot(roof, @lot) and result <= (@row_limit else result)

  rows = rows_in_lot(roof, @lot)
  if @row_limit is some(limit) { min(rows, limit) } else { rows }
}

// The fewest rows that climb `height`.
pub fn rows_to_climb(height: Millimetres, gauge: Millimetres) -> Int {
  require height > 0.0 and gauge > 0.0
  claim gauge * (result - 1) < height <= gauge * result

  (height.units - 1) / gauge.units + 1
}

// Longer slates go lower. Width and then age settle a tie, so the order of choosing doesn't matter.
pub fn laying_order(lot: Lot) -> (Int, Int, Int) {
  (-lot.slate.length, -lot.slate.width, lot.number)
}

// Whether the band is of the chosen lot, and takes no more than that has or the roofer wants.
spec fn comes_from(band: Band, choice: Choice, roof: Measurements) -> Bool {
  band == Band(choice.lot, band.rows)
    and band.slate.length > roof.lap
    and band.slates(roof) <= choice.lot.count
    and band.rows <= (choice.row_limit else band.rows)
}

// Whether the lot belongs lower on the roof than the band. This doesn't ask `laying_order`, so that
// a mistake there is noticed.
spec fn goes_below(number: Int, slate: Slate, band: Band) -> Bool {
  if slate.length != band.slate.length { return slate.length > band.slate.length }
  if slate.width != band.slate.width { return slate.width > band.slate.width }
  number < band.lot
}

// Whether the lot has no more rows to give.
spec fn is_used_up(choice: Choice, bands: [Band], roof: Measurements) -> Bool {
  choice.rows_available(roof) == 0 or any band in bands {
    band.lot == choice.lot.number and band.rows == choice.rows_available(roof)
  }
}

fn are_different_lots(choices: [Choice]) -> Bool {
  claim result == every i in 0..choices.size {
    every j in 0..i { choices[i].lot.number != choices[j].lot.number }
  }

  for at, choice in choices {
    if choices[..at].any(other => other.lot.number == choice.lot.number) { return false }
  }

  true
}

// Each lot gives all the rows that it can, from the longest to the shortest, until the ridge.
pub fn lay(roof: Measurements, choices: [Choice]) -> Plan {
  require are_different_lots(choices)
  claim never panics
  claim result.roof == roof and plan.are_graded(result.bands)
  claim every band in result.bands {
    any choice in choices { comes_from(band, choice, roof) }
  }

  // A longer lot is used up before a shorter one is laid.
  claim every band in result.bands {
    every choice in choices {
      if goes_below(choice.lot.number, choice.lot.slate, band) {
        is_used_up(choice, result.bands, roof)
      }
    }
  }

  claim every at, upper in result.bands {
    every lower in result.bands[..at] { goes_below(lower.lot, lower.slate, upper) }
  }

  // Nobody pays for a row that starts at or above the ridge.
  claim if result.bands.last() is some(top) {
    result.climb() - roof.gauge(top.slate) < millimetres(roof.height)
  }

  // No height is left bare while a chosen lot could give another row.
  claim if result.uncovered() > 0.0 {
    every choice in choices { is_used_up(choice, result.bands, roof) }
  }

  var bands = List<Band>(), bare = millimetres(roof.height)
  in_order = choices.sorted_by(choice => laying_order(choice.lot))
  for done, choice in in_order {
    invariant bare == millimetres(roof.height) - bands.sum(band => band.climb(roof))
    invariant if bands.last() is some(top) { bare + roof.gauge(top.slate) > 0.0 }
    invariant if bare > 0.0 {
      every earlier in in_order[..done] { is_used_up(earlier, bands, roof) }
    }

    invariant every band in bands {
      any earlier in in_order[..done] { comes_from(band, earlier, roof) }
    }

    // The lots come longest first, so each new band can go on top of the rest.
    invariant plan.are_graded(bands)

    available = choice.rows_available(roof)
    if bare <= 0.0 or available == 0 { continue }

    band = Band(choice.lot, min(available, rows_to_climb(bare, roof.gauge(choice.lot.slate))))
    bare -= band.climb(roof)
    bands.push(band)
  }

  Plan { roof, bands }
}
