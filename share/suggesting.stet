// Picks lots for a roofer who wants the roof covered cheaply.
import ./laying { rows_in_lot, rows_to_climb }
import ./picks { Pick }
import ./plan { Measurements, RowCount, millimetres }
import ./slates { Lot }

// What it costs to climb the roof with this lot, as a number that's only good for comparing.
fn cost_of_climbing(roof: Measurements, lot: Lot) -> Int {
  row_price = lot.price * roof.slates_per_row(lot.slate)
  row_price.units * 1_000_000 / roof.gauge(lot.slate).units
}

// Takes the lots that climb most cheaply, until they reach the ridge. Rows are bought whole, so
// another mix can be a little cheaper.
pub fn cheap_picks(roof: Measurements, lots: [Lot]) -> List<Pick> {
  usable = lots.filter(lot => rows_in_lot(roof, lot) > 0)
  var picks = List<Pick>(), bare = millimetres(roof.height)
  for lot in usable.sorted_by(it => cost_of_climbing(roof, it)) {
    if bare <= 0.0 { break }
    (gauge, possible) = (roof.gauge(lot.slate), rows_in_lot(roof, lot))
    needed = rows_to_climb(bare, gauge)

    // The last lot is the dearest. If it's laid first, only a limit stops it from taking the
    // place of the others.
    is_limited = needed < possible and not picks.is_empty()
    picks.push(Pick {
      lot: lot.number,
      row_limit: if is_limited { RowCount.of(needed) } else { none },
    })

    bare -= gauge * possible
  }

  picks
}
