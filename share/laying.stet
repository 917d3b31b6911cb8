// Lays a roofer's chosen lots on a roof. The page does this as they choose, and the server does it
// again when they make an offer.
import ./plan {
  Load, Measurements, Millimetres, Plan, RowCount, Slopes, climb_on, millimetres, slates_on,
}
import ./sharing { Share, share_out }
import ./slates { Lot, Slate }
import ./spares { SparesPercent, spares_wanted }

// A lot that the roofer has chosen, and the most rows that they want from it on each slope.
pub data Choice { lot: Lot, row_limit: RowCount? = none }

// How many complete rows a lot has the slates for, if they all went on this slope.
pub fn rows_in_lot(measurements: Measurements, lot: Lot) -> Int {
  claim 0 <= result <= lot.count
  claim if lot.slate.length <= measurements.lap {
    result == 0
  } else {
    result * measurements.slates_per_row(lot.slate)
      <= lot.count
      < (result + 1) * measurements.slates_per_row(lot.slate)
  }

  if lot.slate.length <= measurements.lap { return 0 }
  lot.count / measurements.slates_per_row(lot.slate)
}

pub fn Choice.rows_available(self, measurements: Measurements) -> Int {
  // Only the lot's slates or the roofer's limit can hold back a row.
  claim result == rows_in_lot(measurements, @lot) or (@row_limit is some(most) and result == most)
  claim result <= rows_in_lot(measurements, @lot) and result <= (@row_limit else result)

  rows = rows_in_lot(measurements, @lot)
  if @row_limit is some(limit) { min(rows, limit) } else { rows }
}

// The fewest rows that climb `height`.
pub fn rows_to_climb(height: Millimetres, gauge: Millimetres) -> Int {
  require height > 0.0 and gauge > 0.0
  claim gauge * (result - 1) < height <= gauge * result

  (height.units - 1) / gauge.units + 1
}

// Longer slates go lower. Width and then age settle a tie, so the order of choosing doesn't matter.
pub fn laying_order(lot: Lot) -> (Int, Int, Int) {
  (-lot.slate.length, -lot.slate.width, lot.number)
}

// Whether the load is of the chosen lot, and takes no more than that has, over all the slopes and
// with its spares, or than the roofer wants on any.
spec fn comes_from(load: Load, choice: Choice, slopes: Slopes) -> Bool {
  load == Load(choice.lot, load.rows, load.spares)
    and load.rows.size == slopes.size
    and slates_on(load, slopes, slopes.size) + load.spares <= choice.lot.count
    and every at, rows in load.rows {
      rows <= (choice.row_limit else rows)
        and (rows == 0 or load.slate.length > slopes[at].measurements.lap)
    }
}

// Whether the load's spares are the percentage of its laid slates, rounded up, or else are fewer
// and empty the lot.
spec fn has_its_spares(load: Load, lot: Lot, slopes: Slopes, percent: SparesPercent) -> Bool {
  laid = slates_on(load, slopes, slopes.size)
  (load.spares - 1) * 100 < laid * percent
    and (laid * percent <= load.spares * 100 or laid + load.spares == lot.count)
}

// Whether the lot belongs lower on the roof than the load. This doesn't ask `laying_order`, so that
// a mistake there is noticed.
spec fn goes_below(number: Int, slate: Slate, load: Load) -> Bool {
  if slate.length != load.slate.length { return slate.length > load.slate.length }
  if slate.width != load.slate.width { return slate.width > load.slate.width }
  number < load.lot
}

// Whether a lot that has given this load has no more rows for the slope at `at`.
spec fn has_no_more(choice: Choice, load: Load, slopes: Slopes, at: Int) -> Bool {
  measurements = slopes[at].measurements
  load.slate.length <= measurements.lap
    or choice.row_limit == load.rows[at]
    or choice.lot.count - slates_on(load, slopes, slopes.size)
      < measurements.slates_per_row(load.slate)
}

// Whether the lot has no more rows for the slope at `at`, either after its load or to begin with.
spec fn is_used_up(choice: Choice, loads: [Load], slopes: Slopes, at: Int) -> Bool {
  rows_in_lot(slopes[at].measurements, choice.lot) == 0 or any load in loads {
    load.lot == choice.lot.number and has_no_more(choice, load, slopes, at)
  }
}

// Whether the slope at `at` has as many of the load's rows as each slope whose rows take no fewer
// slates, but for the one row that an earlier slope gets first.
spec fn has_its_share(load: Load, slopes: Slopes, at: Int) -> Bool {
  every other, rows in load.rows {
    if slopes[at].measurements.slates_per_row(load.slate)
        <= slopes[other].measurements.slates_per_row(load.slate) {
      rows <= load.rows[at] + if other < at { 1 } else { 0 }
    }
  }
}

// The height that these loads leave of the slope at `at`, in tenths of a millimetre.
spec fn bare_on(loads: [Load], slopes: Slopes, at: Int) -> Int {
  slopes[at].measurements.height * 10 - climb_on(loads, slopes, at)
}

// Whether each of the load's rows starts below its slope's ridge, when it's laid on `lower`.
spec fn starts_below_ridges(load: Load, lower: [Load], slopes: Slopes) -> Bool {
  every at, slope in slopes {
    load.rows[at] == 0
      or slope.measurements.gauge(load.slate).units * (load.rows[at] - 1)
        < bare_on(lower, slopes, at)
  }
}

// Whether each slope that could use more of the load, when it's laid on `lower`, has its share.
spec fn is_shared_fairly(load: Load, lower: [Load], slopes: Slopes) -> Bool {
  every at, slope in slopes {
    gauge = slope.measurements.gauge(load.slate).units
    if gauge > 0 and gauge * load.rows[at] < bare_on(lower, slopes, at) {
      has_its_share(load, slopes, at)
    }
  }
}

fn are_different_lots(choices: [Choice]) -> Bool {
  claim result == every i in 0..choices.size {
    every j in 0..i { choices[i].lot.number != choices[j].lot.number }
  }

  for at, choice in choices {
    if choices[..at].any(other => other.lot.number == choice.lot.number) { return false }
  }

  true
}

// How much of each slope is still to climb. That's below zero if a row has passed the ridge.
pub fn heights(slopes: Slopes) -> List<Millimetres> {
  slopes.map(slope => millimetres(slope.measurements.height))
}

// What a slope would take from a lot that it had to itself.
fn share_for(choice: Choice, measurements: Measurements, bare: Millimetres) -> Share {
  claim result.rows == 0 and result.per_row == measurements.slates_per_row(choice.lot.slate)
  claim result.wanted <= choice.rows_available(measurements)
  claim result.wanted == 0
    or measurements.gauge(choice.lot.slate).units * (result.wanted - 1) < bare.units
  claim result.wanted == choice.rows_available(measurements)
    or measurements.gauge(choice.lot.slate).units * result.wanted >= bare.units

  available = choice.rows_available(measurements)
  wanted = if bare <= 0.0 or available == 0 {
    0
  } else {
    min(available, rows_to_climb(bare, measurements.gauge(choice.lot.slate)))
  }

  Share { per_row: measurements.slates_per_row(choice.lot.slate), wanted }
}

// Shares one lot out among the slopes, and takes what it climbs off their bare heights.
pub fn lay_lot(
  slopes: Slopes,
  choice: Choice,
  edit bare: List<Millimetres>,
  spares_percent: SparesPercent,
) -> Load {
  require bare.size == slopes.size
  claim never panics
  claim comes_from(result, choice, slopes) and bare.size == slopes.size
  claim has_its_spares(result, choice.lot, slopes, spares_percent)
  claim every at, slope in slopes {
    gauge = slope.measurements.gauge(result.slate).units
    bare[at].units == (old bare)[at].units - gauge * result.rows[at]
      and (result.rows[at] == 0 or ((old bare)[at] > 0.0 and bare[at].units + gauge > 0))
      and bare[at] <= (old bare)[at]
  }

  claim every at in 0..slopes.size {
    if bare[at] > 0.0 { has_no_more(choice, result, slopes, at) }
  }

  claim every at in 0..slopes.size {
    if bare[at] > 0.0 and result.slate.length > slopes[at].measurements.lap {
      has_its_share(result, slopes, at)
    }
  }

  var shares =
    List.filled_by(slopes.size, at => share_for(choice, slopes[at].measurements, bare[at]))
  share_out(choice.lot.count, edit shares)

  // Its spares are added below, since they depend on what its rows leave.
  load = Load(choice.lot, shares.map(share => share.rows), 0)
  for at, slope in slopes {
    invariant shares[..at].sum(share => share.slates()) == slates_on(load, slopes, at)
    invariant bare.size == slopes.size
    invariant every i in 0..slopes.size {
      bare[i].units
        == (old bare)[i].units
          - if i < at {
            slopes[i].measurements.gauge(load.slate).units * load.rows[i]
          } else {
            0
          }
    }

    bare[at] -= slope.measurements.gauge(load.slate) * load.rows[at]
  }

  // The rows come first, so a lot that they nearly use up gives only the spares that it has left.
  laid = load.laid(slopes)
  Load { ..load, spares: min(spares_wanted(laid, spares_percent), choice.lot.count - laid) }
}

// Each lot gives all the rows that it can, from the longest to the shortest, until the ridges.
pub fn lay(slopes: Slopes, choices: [Choice], spares_percent: SparesPercent) -> Plan {
  require are_different_lots(choices)
  claim never panics
  claim result.slopes == slopes and plan.are_graded(result.loads)
  claim result.spares_percent == spares_percent

  // A lot has only one load, so no slate is laid twice, or is both laid and spare.
  claim every load in result.loads {
    load.has_rows() and any choice in choices { comes_from(load, choice, slopes) }
  }

  claim every load in result.loads {
    any choice in choices {
      choice.lot.number == load.lot and has_its_spares(load, choice.lot, slopes, spares_percent)
    }
  }

  // A roofer who asks for no spares pays for none.
  claim if spares_percent == 0 {
    every load in result.loads { load.spares == 0 }
  }

  // A longer lot gives a slope all that it can before a shorter one is laid there.
  claim every load in result.loads {
    every at in 0..slopes.size {
      every choice in choices {
        if load.rows[at] > 0 and goes_below(choice.lot.number, choice.lot.slate, load) {
          is_used_up(choice, result.loads, slopes, at)
        }
      }
    }
  }

  claim every at, upper in result.loads {
    every lower in result.loads[..at] { goes_below(lower.lot, lower.slate, upper) }
  }

  // Nobody pays for a row that starts at or above the ridge.
  claim every at, load in result.loads { starts_below_ridges(load, result.loads[..at], slopes) }

  // No slope is left behind while a lot goes to another.
  claim every at, load in result.loads { is_shared_fairly(load, result.loads[..at], slopes) }

  // No height is left bare while a chosen lot could give that slope another row.
  claim every at in 0..slopes.size {
    if result.uncovered(at) > 0.0 {
      every choice in choices { is_used_up(choice, result.loads, slopes, at) }
    }
  }

  var loads = List<Load>(), bare = heights(slopes)
  in_order = choices.sorted_by(choice => laying_order(choice.lot))
  for done, choice in in_order {
    invariant bare.size == slopes.size
    invariant every at in 0..slopes.size { bare[at].units == bare_on(loads, slopes, at) }
    invariant every load in loads {
      load.has_rows() and any earlier in in_order[..done] {
        comes_from(load, earlier, slopes)
          and has_its_spares(load, earlier.lot, slopes, spares_percent)
      }
    }

    invariant every at in 0..slopes.size {
      if bare[at] > 0.0 {
        every earlier in in_order[..done] { is_used_up(earlier, loads, slopes, at) }
      }
    }

    invariant every at, load in loads { starts_below_ridges(load, loads[..at], slopes) }
    invariant every at, load in loads { is_shared_fairly(load, loads[..at], slopes) }
    invariant every load in loads {
      every at in 0..slopes.size {
        every other in in_order {
          if load.rows[at] > 0 and goes_below(other.lot.number, other.lot.slate, load) {
            is_used_up(other, loads, slopes, at)
          }
        }
      }
    }

    // The lots come longest first, so each new load can go on top of the rest.
    invariant plan.are_graded(loads)

    load = lay_lot(slopes, choice, edit bare, spares_percent)
    if load.has_rows() { loads.push(load) }
  }

  Plan { slopes, loads, spares_percent }
}
