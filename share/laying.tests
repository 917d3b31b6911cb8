import ./laid_slope { slopes_of }
import ./plan { one_slope }
import ./samples {
  SmallLot, SmallSlope, SmallSlopes, choices_of, countess, ladies, lot_of, spares_of, unnamed,
  usual_measurements,
}
import ./slates { Pounds }
import ./spares { no_spares }

// Each lot and its rows on a roof of one slope, from the eaves up.
fn laid(measurements: Measurements, lots: [Lot]) -> List<(Int, Int)> {
  lay(one_slope(measurements), lots.map(lot => Choice { lot }), no_spares).loads
    .map(it => (it.lot, Int(it.rows[0])))
}

test "a roof that was worked out by hand" {
  lots = [lot_of(1, 500, 250, 100), lot_of(2, 600, 300, 50), lot_of(3, 400, 200, 1_200)]
  plan = lay(one_slope(usual_measurements), lots.map(lot => Choice { lot }), no_spares)

  // 4 rows of 11 climb 1,050 mm, and 7 rows of 13 climb 1,487.5 mm more, which passes the ridge.
  expect laid(usual_measurements, lots) == [(2, 4), (1, 7)]
  expect plan.slates() == 135 and plan.list_price() == 270.00
  expect plan.climb(0) == 2_537.5 and plan.uncovered(0) == 0.0
}

test "the uncovered height is exact to half a millimetre" {
  expect lay(one_slope(usual_measurements), [Choice { lot: lot_of(1, 600, 300, 43) }], no_spares)
      .uncovered(0)
    == 1_612.5
  expect lay(one_slope(usual_measurements), [], no_spares).uncovered(0) == 2_400.0
}

test "a row that ends exactly at the ridge is the last" {
  lots = [lot_of(1, 500, 250, 1_000), lot_of(2, 400, 200, 1_000)]
  expect laid(Measurements { width: 1_000, height: 2_000, lap: 100 }, lots) == [(1, 10)]
  expect laid(Measurements { width: 1_000, height: 2_001, lap: 100 }, lots) == [(1, 11)]
}

test "two lots of one size don't share a row" {
  expect laid(usual_measurements, [lot_of(1, 500, 250, 12), lot_of(2, 500, 250, 25)]) == [(2, 1)]
}

test "a slate that's no longer than the lap gives no rows" {
  measurements = Measurements { ..usual_measurements, lap: 200 }
  expect laid(measurements, [lot_of(1, each(150, 200), 100, 5_000)]).is_empty()
}

test "of equal lengths the wider goes lower, and then the older" {
  lots = [lot_of(3, 500, 250, 13), lot_of(1, 500, 250, 13), lot_of(2, 500, 300, 11)]
  expect laid(usual_measurements, lots) == [(2, 1), (1, 1), (3, 1)]
}

test "a limit on a lot's rows leaves room for shorter slates" {
  plan = lay(
    one_slope(usual_measurements),
    [
      Choice { lot: lot_of(1, 600, 300, 1_000), row_limit: 2 },
      Choice { lot: lot_of(2, 400, 200, 1_000), row_limit: 500 },
    ],
    no_spares,
  )
  expect plan.loads.map(load => Int(load.rows[0])) == [2, 12]
}

// ## Several slopes

// Each lot's rows on each slope, and its slates over them all.
fn loads_of(plan: Plan) -> List<(List<Int>, Int)> {
  plan.loads.map(load => (load.rows.map(rows => Int(rows)), load.slates(plan.slopes)))
}

test "two slopes share each lot in turn" {
  plan = lay(
    unnamed([usual_measurements, usual_measurements]),
    [Choice { lot: ladies }, Choice { lot: countess }],
    no_spares,
  )
  expect loads_of(plan) == [([4, 3], 91), ([10, 11], 336)]
  expect plan.rows() == 28 and plan.slates() == 427 and plan.list_price() == 630.70
  expect plan.uncovered(0) == 0.0 and plan.uncovered(1) == 0.0
}

test "a narrow slope takes the slates that are too few for the others" {
  porch = Measurements { width: 1_000, height: 900, lap: 100 }
  plan = lay(
    unnamed([usual_measurements, usual_measurements, porch]),
    [Choice { lot: countess }, Choice { lot: ladies }],
    no_spares,
  )
  expect loads_of(plan) == [([3, 3, 5], 98), ([11, 11, 0], 352)] and plan.list_price() == 667.40
}

test "a limit on a lot's rows applies to each slope separately" {
  plan = lay(
    unnamed([usual_measurements, usual_measurements]),
    [Choice { lot: countess, row_limit: 2 }, Choice { lot: ladies }],
    no_spares,
  )
  expect loads_of(plan) == [([2, 2], 52), ([13, 12], 400)] and plan.list_price() == 610.00
  expect plan.uncovered(0) == 0.0 and plan.uncovered(1) == 25.0
}

// ## Spares

fn lay_cottage(lots: [Lot], percent: SparesPercent) -> Plan {
  lay(
    unnamed([usual_measurements, usual_measurements]),
    lots.map(lot => Choice { lot }),
    spares_percent: percent,
  )
}

test "a lot's spares are rounded up once, for all the slopes, and are paid for" {
  (percent, spares, slates, price): (SparesPercent, List<Int>, Int, Pounds) =
    each((5, [5, 17], 449, 663.60), (1, [1, 4], 432, 638.00), (0, [0, 0], 427, 630.70))
  plan = lay_cottage([countess, ladies], percent)
  expect spares_of(plan) == spares and plan.rows() == 28
  expect plan.slates() == slates and plan.list_price() == price
}

test "a lot that gives no row gives no spares, and an exact share isn't rounded up" {
  doubles = Lot { ..lot_of(3, 300, 200, 1_000), price: 0.10 }
  expect lay_cottage([countess, ladies, doubles], 5) == lay_cottage([countess, ladies], 5)
  plan = lay_cottage([doubles], 25)
  expect spares_of(plan) == [176] and plan.slates() == 704 + 176 and plan.list_price() == 88.00
}

test "a lot that can't give all its spares keeps its rows, and gives what it has left" {
  // Its 91 laid slates call for 10.
  (count, spares) = each((102, 10), (101, 10), (100, 9), (91, 0))
  plan = lay_cottage([Lot { ..countess, count }], 10)
  expect plan.loads[0].rows == [4, 3] and spares_of(plan) == [spares]
}

// ## Against a slater who lays one slate at a time

// Returns each row's lot and slates, and twice the height that's left.
fn lay_slowly(measurements: Measurements, choices: [Choice]) -> (List<(Int, Int)>, Int) {
  var rows = List<(Int, Int)>(), twice_height = 0
  for length in reverse measurements.lap + 1..=1_200 {
    same_length = choices.filter(it => it.lot.slate.length == length)
    for choice in same_length.sorted_by(it => -it.lot.slate.width) {
      var left = Int(choice.lot.count), rows_wanted = Int(choice.row_limit else 100_000)
      while twice_height < 2 * measurements.height and rows_wanted > 0 {
        var slates = 0
        while slates * choice.lot.slate.width < measurements.width { slates += 1 }
        if slates > left { break }
        rows.push((choice.lot.number, slates))
        left -= slates
        rows_wanted -= 1
        twice_height += length - measurements.lap
      }
    }
  }

  (rows, max(0, 2 * measurements.height - twice_height))
}

// Each row's lot and slates, as the page has them.
fn rows_on(plan: Plan, at: Int) -> List<(Int, Int)> {
  slope = slopes_of(plan)[at]
  slope.bands.flat_map(
    band => List.filled(band.rows, (band.load.lot, band.slates(slope.measurements) / band.rows))
  )
}

test "a plan has the rows that a slater would lay" (small: SmallSlope, lots: List<SmallLot>) {
  (measurements, choices) = (small.measurements(), choices_of(lots))
  plan = lay(one_slope(measurements), choices.reversed(), no_spares)
  (rows, twice_uncovered) = lay_slowly(measurements, choices)
  expect rows == rows_on(plan, 0)
  expect plan.uncovered(0) * 2 == millimetres(twice_uncovered)
}

// As `lay_slowly`, for each slope. The slater carries each lot from one slope to the next.
fn lay_round_slowly(slopes: [Measurements], choices: [Choice]) -> List<(List<(Int, Int)>, Int)> {
  var rows = List.filled(slopes.size, List<(Int, Int)>())
  var twice_bare = slopes.map(slope => 2 * slope.height)
  for length in reverse 100..=1_200 {
    same_length = choices.filter(it => it.lot.slate.length == length)
    for choice in same_length.sorted_by(it => -it.lot.slate.width) {
      var left = Int(choice.lot.count)
      loop {
        left_before = copy left
        for at, slope in slopes {
          var slates = 0
          while slates * choice.lot.slate.width < slope.width { slates += 1 }
          is_at_limit = choice.row_limit == rows[at].count(row => row.0 == choice.lot.number)
          if twice_bare[at] <= 0 or length <= slope.lap or slates > left or is_at_limit { continue }
          rows[at].push((choice.lot.number, slates))
          left -= slates
          twice_bare[at] -= length - slope.lap
        }

        if left == left_before { break }
      }
    }
  }

  List.filled_by(slopes.size, at => (rows[at], max(0, twice_bare[at])))
}

test "each slope has the rows that a slater would lay" (small: SmallSlopes, lots: List<SmallLot>) {
  (slopes, choices) = (small.map(it => it.measurements()), choices_of(lots))
  plan = lay(unnamed(slopes), choices.reversed(), no_spares)
  slowly = lay_round_slowly(slopes, choices)
  for at, (rows, twice_uncovered) in slowly {
    expect rows == rows_on(plan, at) and plan.uncovered(at) * 2 == millimetres(twice_uncovered)
  }

  expect plan.slates() == slowly.sum(slope => slope.0.sum(row => row.1))
}

test "a plan has the slater's rows, and the spares that they would count out" (
  small: SmallSlopes,
  lots: List<SmallLot>,
  percent: SparesPercent,
) {
  (slopes, choices) = (small.map(it => it.measurements()), choices_of(lots))
  plan = lay(unnamed(slopes), choices, percent)
  slowly = lay_round_slowly(slopes, choices)
  for at, (rows, _) in slowly { expect rows == rows_on(plan, at) }

  var bought = 0
  for choice in choices {
    number = choice.lot.number
    laid = slowly.sum(slope => slope.0.filter(row => row.0 == number).sum(row => row.1))
    var spares = 0
    while spares * 100 < laid * percent and laid + spares < choice.lot.count { spares += 1 }
    expect (plan.loads.first_where(load => load.lot == number)?.spares else 0) == spares
    bought += laid + spares
  }

  expect plan.slates() == bought and plan.list_price().units == 200 * bought
}
