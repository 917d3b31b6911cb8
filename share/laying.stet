// Lays a roofer's chosen lots on a roof. The page does this as they choose, and the server does it
// again when they make an offer.
import ./plan { Band, Measurements, Millimetres, Plan, RowCount, millimetres }
import ./slates { Lot }

// A lot that the roofer has chosen, and the most rows that they want from it.
pub data Choice { lot: Lot, row_limit: RowCount? = none }

// How many complete rows a lot has the slates for.
pub fn rows_in_lot(roof: Measurements, lot: Lot) -> Int {
  claim 0 <= result <= lot.count
  claim if lot.slate.length <= roof.lap {
    result == 0
  } else {
    result * roof.slates_per_row(lot.slate)
      <= lot.count
      < (result + 1) * roof.slates_per_row(lot.slate)
  }

  if lot.slate.length <= roof.lap { return 0 }
  lot.count / roof.slates_per_row(lot.slate)
}

pub fn Choice.rows_available(self, roof: Measurements) -> Int {
  rows = rows_in_lot(roof, @lot)
  if @row_limit is some(limit) { min(rows, limit) } else { rows }
}

// The fewest rows that climb `height`.
pub fn rows_to_climb(height: Millimetres, gauge: Millimetres) -> Int {
  require height > 0.0 and gauge > 0.0
  claim gauge * (result - 1) < height <= gauge * result

  (height.units - 1) / gauge.units + 1
}

// Longer slates go lower. Width and then age settle a tie, so the order of choosing doesn't matter.
fn laying_order(choice: Choice) -> (Int, Int, Int) {
  (-choice.lot.slate.length, -choice.lot.slate.width, choice.lot.number)
}

// Each lot gives all the rows that it can, from the longest to the shortest, until the ridge. No
// lot may be chosen twice.
pub fn lay(roof: Measurements, choices: [Choice]) -> Plan {
  var bands = List<Band>(), bare = millimetres(roof.height)
  for choice in choices.sorted_by(laying_order) {
    available = choice.rows_available(roof)
    if bare <= 0.0 or available == 0 { continue }

    band = Band(choice.lot, min(available, rows_to_climb(bare, roof.gauge(choice.lot.slate))))
    bare -= band.climb(roof)
    bands.push(band)
  }

  Plan { roof, bands }
}
