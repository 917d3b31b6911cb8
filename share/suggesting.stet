// Picks lots for a roofer who wants the roof covered cheaply.
import ./laying { Choice, heights, lay_lot, rows_in_lot }
import ./picks { Pick, plan_for }
import ./plan { Measurements, Millimetres, RowCount, Slopes }
import ./slates { Lot }
import ./spares { SparesPercent, no_spares }

// What it costs to climb a slope with this lot, as a number that's only good for comparing.
fn cost_of_climbing(measurements: Measurements, lot: Lot) -> Int {
  row_price = lot.price * measurements.slates_per_row(lot.slate)
  row_price.units * 1_000_000 / measurements.gauge(lot.slate).units
}

// The same for the whole roof, or none if the lot gives no slope a row. One that only fits some of
// the slopes is scaled up by area, or it would seem cheap for doing less.
fn cost_for_roof(slopes: Slopes, lot: Lot) -> i128? {
  var cost: i128 = 0, area = 0, area_fitted = 0
  for slope in slopes {
    measurements = slope.measurements
    area += measurements.width * measurements.height
    if rows_in_lot(measurements, lot) == 0 { continue }
    area_fitted += measurements.width * measurements.height
    cost += cost_of_climbing(measurements, lot) * measurements.height
  }

  if area_fitted == 0 { none } else { cost * area / area_fitted }
}

// Takes lots in the order given, until they have climbed `bare` on every slope. Only their rows
// matter here, so they're laid without spares.
fn picks_to_climb(slopes: Slopes, lots: [Lot], take bare: List<Millimetres>) -> List<Pick> {
  var picks = List<Pick>()
  for lot in lots {
    load = lay_lot(slopes, Choice { lot }, edit bare, no_spares)
    most_rows = RowCount.of(load.rows.max() else 0) else continue

    // This lot is dearer than those before it. If it's laid first, and has rows to spare, only a
    // limit stops it from taking their place.
    rest = Lot { ..lot, count: lot.count - load.laid(slopes) }
    is_limited =
      not picks.is_empty() and slopes.any(slope => rows_in_lot(slope.measurements, rest) > 0)
    picks.push(Pick { lot: lot.number, row_limit: if is_limited { most_rows } else { none } })
  }

  picks
}

// Takes the lots that climb most cheaply, and leaves no slope barer than the whole board would.
// Rows are bought whole, and a limit is for every slope, so another mix can be cheaper. Spares
// never change a row, so this lays its plans without them, and reads no price from those.
pub fn cheap_picks(slopes: Slopes, lots: [Lot]) -> List<Pick> {
  costed = lots.filter_map(lot => (try cost_for_roof(slopes, lot), copy lot))
  cheapest_first = costed.sorted_by(it => it.0).map(it => it.1)
  whole_board = plan_for(slopes, lots.map(lot => Pick { lot: lot.number }), lots, no_spares)

  // The lots are picked by price but laid by length, so the slopes may share them differently. If
  // that leaves one short, pick as if it were taller, by more each time.
  var to_climb = heights(slopes)
  for factor in [1, 2, 4, 8, 16, 32] {
    picks = picks_to_climb(slopes, cheapest_first, to_climb)
    laid = plan_for(slopes, picks, lots, no_spares)
    short_by =
      List.filled_by(slopes.size, at => max(0.0, laid.uncovered(at) - whole_board.uncovered(at)))
    if short_by.all(height => height == 0.0) { return picks }
    for at, height in short_by { to_climb[at] += height * factor }
  }

  whole_board.loads.map(load => Pick { lot: load.lot })
}

// The picks that take the place of the roofer's `own`, or none if those should stay.
pub fn replacement(
  slopes: Slopes,
  own: [Pick],
  lots: [Lot],
  spares_percent: SparesPercent,
) -> List<Pick>? {
  // A roofer's mix is only replaced by a dearer one if that covers more of some slope.
  spec before = plan_for(slopes, own, lots, spares_percent)
  claim if result is some(picks) and plan_for(slopes, picks, lots, spares_percent) returns after {
    after.list_price() <= before.list_price()
      or any at in 0..slopes.size { after.uncovered(at) < before.uncovered(at) }
  }

  // It's only kept if it's cheaper than the suggestion, and leaves no slope barer.
  claim if cheap_picks(slopes, lots) returns picks
      and plan_for(slopes, picks, lots, spares_percent) returns after {
    result == picks
      or (result is none
        and before.list_price() < after.list_price()
        and every at in 0..slopes.size { before.uncovered(at) <= after.uncovered(at) })
  }

  suggested = cheap_picks(slopes, lots)
  own_plan = plan_for(slopes, own, lots, spares_percent)
  suggested_plan = plan_for(slopes, suggested, lots, spares_percent)
  if own_plan.list_price() >= suggested_plan.list_price() { return suggested }
  for at in 0..slopes.size {
    if own_plan.uncovered(at) > suggested_plan.uncovered(at) { return suggested }
  }

  none
}
