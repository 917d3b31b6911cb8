// A plan says which rows go on a roof. laying.stet makes one, and an offer is for one.
import fields
import json { Json }
import ./sharing { RowCountOrZero }
import ./slates { Colour, Lot, Name, Pounds, Price, Slate, SlateCount }
import ./spares { SparesPercent, spares_wanted }

pub type SlopeWidth = Int where 300 <= it <= 50_000, "Enter a width from 300 to 50,000 mm."
pub type SlopeHeight = Int where 300 <= it <= 20_000, "Enter a height from 300 to 20,000 mm."
pub type Lap = Int where 0 <= it <= 300, "Enter a lap from 0 to 300 mm."

// These are in millimetres, and `height` is along the slope.
pub data Measurements { width: SlopeWidth, height: SlopeHeight, lap: Lap }

// `id` only tells one slope from another in the form that edits them.
pub data Slope { key id: Int, name: Name? = none, measurements: Measurements }

pub const most_slopes = 8
pub type Slopes = List<Slope> where 1 <= it.size <= most_slopes, "A roof has 1 to 8 slopes."

pub fn one_slope(measurements: Measurements) -> Slopes { [Slope { id: 1, measurements }] }

// A distance up the slope. A row can climb an odd half of a millimetre, and this keeps that exact.
pub type Millimetres = Decimal(1)

pub fn millimetres(whole: Int) -> Millimetres {
  claim result.units == whole * 10

  Millimetres.units(whole * 10)
}

// How far one row climbs. A slate that's no longer than the lap doesn't climb at all.
pub fn Measurements.gauge(self, slate: Slate) -> Millimetres {
  claim result * 2 == millimetres(slate.length - @lap)

  Millimetres.units((slate.length - @lap) * 5)
}

pub fn Measurements.slates_per_row(self, slate: Slate) -> Int {
  // The row reaches right across the slope, and wouldn't with one slate fewer.
  claim result * slate.width >= @width and (result - 1) * slate.width < @width
  claim 1 <= result <= 1_000

  (@width + slate.width - 1) / slate.width
}

// At least one row, as in a roofer's limit on a lot, or a band on a slope.
pub type RowCount = Int where 1 <= it <= 100_000, "Enter a whole number of rows, from 1 to 100,000."

// What one lot gives the whole roof, and that lot as it was described when it was laid. `rows` has
// an item for each slope. A load counts rows and not slates, so a row can't be incomplete or mix
// two lots. `spares` aren't laid. They're saved, since they depend on what the lot had left.
pub data Load {
  key lot: Int,
  name: Name,
  colour: Colour,
  slate: Slate,
  price: Price,
  rows: List<RowCountOrZero>,
  spares: SlateCount = 0,
}

pub Load is fields.Fields

pub fn Load.new(lot: Lot, take rows: List<RowCountOrZero>, spares: SlateCount) -> Load {
  claim result.lot == lot.number and result.slate == lot.slate and result.rows == rows
  claim result.name == lot.name and result.colour == lot.colour and result.price == lot.price
  claim result.spares == spares

  Load {
    lot: lot.number,
    name: lot.name,
    colour: lot.colour,
    slate: lot.slate,
    price: lot.price,
    rows,
    spares,
  }
}

// The slates in a load's rows on the first `count` slopes.
pub spec fn slates_on(load: Load, slopes: [Slope], count: Int) -> Int {
  require 0 <= count <= slopes.size and load.rows.size == slopes.size

  range_list(0, count).sum(at => load.rows[at] * slopes[at].measurements.slates_per_row(load.slate))
}

// The lot's slates in the rows of all the slopes.
pub fn Load.laid(self, slopes: Slopes) -> Int {
  require @rows.size == slopes.size
  claim result == slates_on(self, slopes, slopes.size) and 0 <= result <= 800_000_000
  claim if @has_rows() { result > 0 }
  claim never panics

  var total = 0
  for at, slope in slopes {
    invariant total == slates_on(self, slopes, at) and 0 <= total <= at * 100_000_000
    invariant every earlier in 0..at { @rows[earlier] <= total }

    total += @rows[at] * slope.measurements.slates_per_row(@slate)
  }

  total
}

// All that's bought from the lot.
pub fn Load.slates(self, slopes: Slopes) -> Int {
  require @rows.size == slopes.size
  claim result == slates_on(self, slopes, slopes.size) + @spares and result >= 0
  claim if @has_rows() { result > 0 }
  claim never panics

  @laid(slopes) + @spares
}

pub fn Load.has_rows(self) -> Bool { @rows.any(rows => rows > 0) }
pub fn Load.all_rows(self) -> Int { @rows.sum(rows => Int(rows)) }
pub fn Load.cost(self, slopes: Slopes) -> Pounds { @price * @slates(slopes) }

// The loads go from the eaves up. The `where` holds for every plan, including one that's saved.
// `spares_percent` and a load's `spares` default to 0 for the offers that were saved before spares.
pub data Plan { slopes: Slopes, loads: List<Load>, spares_percent: SparesPercent = 0 }
  where are_graded(loads) and loads.all(load => load.rows.size == slopes.size and load.has_rows())

// A tab from an earlier release ignores a field that it doesn't know, and would show the wrong
// figures. It's only told to reload if one that it knows has gone. So whenever a plan gets a new
// field, at any depth, send `loads` under a new name.
pub Plan is Json { loads as "loads_v2" }

// Whether no load has longer slates than one below it, or the same lot.
pub fn are_graded(loads: [Load]) -> Bool {
  claim result == every upper in 0..loads.size {
    every lower in 0..upper {
      loads[upper].slate.length <= loads[lower].slate.length
        and loads[upper].lot != loads[lower].lot
    }
  }

  for at, upper in loads {
    if loads[..at].any(lower => upper.slate.length > lower.slate.length or upper.lot == lower.lot) {
      return false
    }
  }

  true
}

pub fn Plan.rows(self) -> Int { @loads.sum(load => load.all_rows()) }

pub fn Plan.slates(self) -> Int {
  claim result == @loads.sum(load => slates_on(load, @slopes, @slopes.size) + load.spares)

  @loads.sum(load => load.slates(@slopes))
}

pub fn Plan.list_price(self) -> Pounds {
  // In pence. Each slate that's laid or spare is paid for once, at its lot's price.
  claim result.units
    == @loads.sum(load => load.price.units * (slates_on(load, @slopes, @slopes.size) + load.spares))

  @loads.sum(load => load.cost(@slopes))
}

// The spares that the percentage calls for, if the load's lot had too few left to give them all.
pub fn Plan.unmet_spares(self, load: Load) -> Int? {
  require load.rows.size == @slopes.size
  claim (result is none)
    == (slates_on(load, @slopes, @slopes.size) * @spares_percent <= load.spares * 100)

  wanted = spares_wanted(load.laid(@slopes), @spares_percent)
  if load.spares < wanted { wanted } else { none }
}

// How far these loads climb the slope at `at`. This is in tenths of a millimetre, and takes each
// row's climb straight from the brief.
pub spec fn climb_on(loads: [Load], slopes: [Slope], at: Int) -> Int {
  loads.sum(load => load.rows[at] * (load.slate.length - slopes[at].measurements.lap) * 5)
}

// How far the rows climb the slope at `at`. The top one may pass the ridge.
pub fn Plan.climb(self, at: Int) -> Millimetres {
  require 0 <= at < @slopes.size
  claim result.units == climb_on(@loads, @slopes, at)

  @loads.sum(load => @slopes[at].measurements.gauge(load.slate) * load.rows[at])
}

pub fn Plan.uncovered(self, at: Int) -> Millimetres {
  require 0 <= at < @slopes.size
  claim result.units == max(0, @slopes[at].measurements.height * 10 - climb_on(@loads, @slopes, at))

  max(0.0, millimetres(@slopes[at].measurements.height) - @climb(at))
}

// The places of the slopes that have any height uncovered.
pub fn Plan.uncovered_slopes(self) -> List<Int> {
  List.filled_by(@slopes.size, at => Int(at)).filter(at => @uncovered(at) > 0.0)
}

pub fn Plan.is_covered(self) -> Bool {
  claim result == every at in 0..@slopes.size { @uncovered(at) == 0.0 }

  @uncovered_slopes().is_empty()
}
