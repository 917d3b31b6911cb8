import ./laying { SmallLot, SmallRoof, choices_of, lot_of }
import ./picks { plan_for }
import ./plan { one_slope }

test "the cheapest way up is picked first, and a dearer lot only fills what's left" {
  roof = Measurements { width: 1_000, height: 2_000, lap: 100 }

  // A metre of climb costs £40 from lot 1, £25 from lot 2 and £50 from lot 3, though that has the
  // cheapest slates.
  lots = [
    Lot { ..lot_of(1, 600, 250, 1_000), price: 2.50 },
    Lot { ..lot_of(2, 500, 200, 35), price: 1.00 },
    Lot { ..lot_of(3, 300, 100, 1_000), price: 0.50 },
    Lot { ..lot_of(4, 100, 100, 1_000), price: 0.01 },
  ]
  expect cheap_picks(roof, lots) == [Pick { lot: 2 }, Pick { lot: 1, row_limit: 3 }]
}

test "a suggestion covers as much as the whole board could" (
  small: SmallRoof,
  board: List<SmallLot>,
) {
  (roof, lots) = (small.measurements(), choices_of(board).map(choice => choice.lot))
  everything = lots.map(lot => Pick { lot: lot.number })
  expect plan_for(one_slope(roof), cheap_picks(roof, lots), lots).uncovered(0)
    == plan_for(one_slope(roof), everything, lots).uncovered(0)
}
