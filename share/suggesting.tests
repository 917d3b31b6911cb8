import ./laying { rows_to_climb }
import ./plan { millimetres, one_slope }
import ./samples {
  SmallLot, SmallSlope, SmallSlopes, choices_of, countess, ladies, lot_of, unnamed,
  usual_measurements,
}
import ./slates { Pounds }

test "the cheapest way up is picked first, and a dearer lot only fills what's left" {
  measurements = Measurements { width: 1_000, height: 2_000, lap: 100 }

  // A metre of climb costs £40 from lot 1, £25 from lot 2 and £50 from lot 3, though that has the
  // cheapest slates.
  lots = [
    Lot { ..lot_of(1, 600, 250, 1_000), price: 2.50 },
    Lot { ..lot_of(2, 500, 200, 35), price: 1.00 },
    Lot { ..lot_of(3, 300, 100, 1_000), price: 0.50 },
    Lot { ..lot_of(4, 100, 100, 1_000), price: 0.01 },
  ]
  expect cheap_picks(one_slope(measurements), lots)
    == [Pick { lot: 2 }, Pick { lot: 1, row_limit: 3 }]
}

test "a suggestion covers as much as the whole board could" (
  small: SmallSlope,
  board: List<SmallLot>,
) {
  (measurements, lots) = (small.measurements(), choices_of(board).map(choice => choice.lot))
  everything = lots.map(lot => Pick { lot: lot.number })
  expect plan_for(
    one_slope(measurements),
    cheap_picks(one_slope(measurements), lots),
    lots,
    no_spares,
  ).uncovered(0) == plan_for(one_slope(measurements), everything, lots, no_spares).uncovered(0)
}

// The lots of a generated board, at prices that have nothing to do with their sizes.
fn priced(board: [(SmallLot, u8)]) -> List<Lot> {
  choices = choices_of(board.map(it => it.0))
  List.filled_by(board.size, at => Lot {
    ..choices[at].lot,
    price: Pounds.units(1 + Int(board[at].1)),
  })
}

// The suggestion as it was when a roof had only one slope.
fn picks_for_one_slope(measurements: Measurements, lots: [Lot]) -> List<Pick> {
  usable = lots.filter(lot => rows_in_lot(measurements, lot) > 0)
  by_cost = usable.sorted_by(lot => {
    lot.price.units * measurements.slates_per_row(lot.slate) * 1_000_000
      / measurements.gauge(lot.slate).units
  })

  var picks = List<Pick>(), bare = millimetres(measurements.height)
  for lot in by_cost {
    if bare <= 0.0 { break }
    (gauge, possible) = (measurements.gauge(lot.slate), rows_in_lot(measurements, lot))
    needed = rows_to_climb(bare, gauge)
    is_limited = needed < possible and not picks.is_empty()
    picks.push(Pick {
      lot: lot.number,
      row_limit: if is_limited { RowCount.of(needed) } else { none },
    })

    bare -= gauge * possible
  }

  picks
}

test "a roof of one slope gets the suggestion that it always did" (
  small: SmallSlope,
  board: List<(SmallLot, u8)>,
) {
  (measurements, lots) = (small.measurements(), priced(board))
  expect cheap_picks(one_slope(measurements), lots) == picks_for_one_slope(measurements, lots)
}

// ## Several slopes

test "a cheap lot that could cover either slope, but not both, is topped up" {
  expect cheap_picks(unnamed([usual_measurements, usual_measurements]), [countess, ladies])
    == [Pick { lot: 2 }, Pick { lot: 1, row_limit: 3 }]
}

test "a dearer lot that's no use to the slope that's left isn't picked" {
  (small, dearer) = (lot_of(3, 300, 200, 1_000), Lot { ..lot_of(4, 300, 200, 1_000), price: 0.20 })
  lots = [Lot { ..countess, count: 1_000 }, dearer, Lot { ..small, price: 0.10 }]
  expect cheap_picks(
    unnamed([usual_measurements, Measurements { ..usual_measurements, height: 500, lap: 300 }]),
    lots,
  ) == [Pick { lot: 3 }, Pick { lot: 1, row_limit: 5 }]
}

test "a lot isn't taken for cheap because it only fits one of the slopes" {
  // It costs twice as much for its area, and is too few for a row of the wide slope.
  lots = [Lot { ..ladies, number: 1, count: 15, price: 2.40 }, ladies]
  expect cheap_picks(
    unnamed([usual_measurements, Measurements { ..usual_measurements, width: 400 }]),
    lots,
  ) == [Pick { lot: 2 }]
}

test "if one slope takes the long slates that another needs, the next cheapest lot is added" {
  slopes = unnamed([
    Measurements { width: 2_000, height: 1_500, lap: 100 },
    Measurements { width: 1_000, height: 2_500, lap: 300 },
  ])

  // Lot 1 could cover the first slope, and lot 2 the second. But lot 2 is laid first, on both.
  lots = [
    Lot { ..lot_of(1, 300, 250, 170), price: 1.00 },
    Lot { ..lot_of(2, 600, 250, 100), price: 3.00 },
    Lot { ..lot_of(3, 600, 200, 140), price: 3.00 },
    Lot { ..lot_of(4, 500, 200, 220), price: 4.00 },
  ]
  expect not plan_for(slopes, [Pick { lot: 1 }, Pick { lot: 2 }], lots, no_spares).is_covered()
  expect cheap_picks(slopes, lots).map(pick => pick.lot) == [1, 2, 3]
  expect plan_for(slopes, cheap_picks(slopes, lots), lots, no_spares).is_covered()
}

test "if no cheaper mix covers the roof, it's the lots that the whole board would lay" {
  slopes = unnamed([
    Measurements { width: 2_000, height: 2_000, lap: 100 },
    Measurements { width: 3_000, height: 2_500, lap: 300 },
  ])
  lots = [
    Lot { ..lot_of(1, 500, 200, 170), price: 1.00 },
    Lot { ..lot_of(2, 500, 200, 240), price: 2.00 },
    Lot { ..lot_of(3, 600, 200, 50), price: 3.00 },
    lot_of(4, 100, 100, 1_000),
  ]
  expect cheap_picks(slopes, lots) == [3, 1, 2].map(lot => Pick { lot })
  expect plan_for(slopes, cheap_picks(slopes, lots), lots, no_spares).is_covered()
}

test "the dearest lots can be compared on the largest roof" {
  largest = unnamed(List.filled(8, Measurements { width: 50_000, height: 20_000, lap: 300 }))
  lots = [1, 2].map(number => Lot { ..lot_of(number, 301, 50, 100_000), price: 1_000.00 })
  expect cheap_picks(largest, lots) == [Pick { lot: 1 }, Pick { lot: 2 }]
}

test "a suggestion leaves no slope barer than the whole board would" (
  small: SmallSlopes,
  board: List<(SmallLot, u8)>,
) {
  (slopes, lots) = (unnamed(small.map(it => it.measurements())), priced(board))
  everything = plan_for(slopes, lots.map(lot => Pick { lot: lot.number }), lots, no_spares)
  suggested = plan_for(slopes, cheap_picks(slopes, lots), lots, no_spares)
  for at in 0..slopes.size { expect suggested.uncovered(at) <= everything.uncovered(at) }
}

// ## The roofer's own mix

// This takes 40 slates of 500 × 250 mm.
const lean_to = Measurements { width: 1_000, height: 2_000, lap: 100 }

test "a mix of the same price as the suggestion is replaced" {
  lots = [lot_of(1, 500, 250, 40), lot_of(2, 500, 250, 40)]
  expect replacement(one_slope(lean_to), [Pick { lot: 2 }], lots, 0) == some([Pick { lot: 1 }])
}

test "a cheaper mix is kept if the suggestion would leave the roof as bare" {
  // Neither slate is longer than the second slope's lap.
  slopes = unnamed([
    Measurements { width: 1_000, height: 300, lap: 0 },
    Measurements { ..lean_to, lap: 300 },
  ])
  lots = [
    Lot { ..lot_of(1, 290, 250, 99), price: 1.00 },
    Lot { ..lot_of(2, 300, 250, 99), price: 1.10 },
  ]

  // Lot 1 climbs more cheaply, but takes three rows to lot 2's two.
  expect cheap_picks(slopes, lots) == [Pick { lot: 1 }]
  expect replacement(slopes, [Pick { lot: 2 }], lots, 0) is none
}
