// A plan says which rows go on a roof. laying.stet makes one, and an offer is for one.
import ./slates { Colour, Lot, Name, Pounds, Price, Slate }

pub type RoofWidth = Int where 300 <= it <= 50_000, "Enter a width from 300 to 50,000 mm."
pub type RoofHeight = Int where 300 <= it <= 20_000, "Enter a height from 300 to 20,000 mm."
pub type Lap = Int where 0 <= it <= 300, "Enter a lap from 0 to 300 mm."

// These are in millimetres, and `height` is along the slope.
pub data Measurements { width: RoofWidth, height: RoofHeight, lap: Lap }

// A distance up the slope. A row can climb an odd half of a millimetre, and this keeps that exact.
pub type Millimetres = Decimal(1)

pub fn millimetres(whole: Int) -> Millimetres {
  claim result.units == whole * 10

  Millimetres.units(whole * 10)
}

// How far one row climbs. A slate that's no longer than the lap doesn't climb at all.
pub fn Measurements.gauge(self, slate: Slate) -> Millimetres {
  claim result * 2 == millimetres(slate.length - @lap)

  Millimetres.units((slate.length - @lap) * 5)
}

pub fn Measurements.slates_per_row(self, slate: Slate) -> Int {
  // The row reaches right across the roof, and wouldn't with one slate fewer.
  claim result * slate.width >= @width and (result - 1) * slate.width < @width
  claim 1 <= result <= 1_000

  (@width + slate.width - 1) / slate.width
}

// No lot has the slates for more rows than this.
pub type RowCount = Int where 1 <= it <= 100_000, "Enter a whole number of rows, from 1 to 100,000."

// The rows that come from one lot, and that lot as it was described when they were laid. A band
// counts rows and not slates, so a row can't be incomplete or mix two lots.
pub data Band {
  key lot: Int,
  name: Name,
  colour: Colour,
  slate: Slate,
  price: Price,
  rows: RowCount,
}

pub fn Band.new(lot: Lot, rows: RowCount) -> Band {
  claim result.lot == lot.number and result.slate == lot.slate and result.rows == rows
  claim result.name == lot.name and result.colour == lot.colour and result.price == lot.price

  Band {
    lot: lot.number,
    name: lot.name,
    colour: lot.colour,
    slate: lot.slate,
    price: lot.price,
    rows,
  }
}

pub fn Band.slates(self, roof: Measurements) -> Int {
  claim result % @rows == 0 and result / @rows == roof.slates_per_row(@slate)

  @rows * roof.slates_per_row(@slate)
}

pub fn Band.climb(self, roof: Measurements) -> Millimetres { roof.gauge(@slate) * @rows }
pub fn Band.cost(self, roof: Measurements) -> Pounds { @price * @slates(roof) }

// The bands go from the eaves up. The `where` holds for every plan, including one that's saved.
pub data Plan { roof: Measurements, bands: List<Band> } where are_graded(bands)

// Whether no band has longer slates than one below it, or the same lot.
pub fn are_graded(bands: [Band]) -> Bool {
  claim result == every upper in 0..bands.size {
    every lower in 0..upper {
      bands[upper].slate.length <= bands[lower].slate.length
        and bands[upper].lot != bands[lower].lot
    }
  }

  for at, upper in bands {
    if bands[..at].any(lower => upper.slate.length > lower.slate.length or upper.lot == lower.lot) {
      return false
    }
  }

  true
}

pub fn Plan.rows(self) -> Int { @bands.sum(band => Int(band.rows)) }

pub fn Plan.slates(self) -> Int {
  claim result == @bands.sum(band => band.rows * @roof.slates_per_row(band.slate))

  @bands.sum(band => band.slates(@roof))
}

pub fn Plan.list_price(self) -> Pounds {
  // In pence. Each slate that's laid is paid for once, at its lot's price.
  claim result.units
    == @bands.sum(band => band.price.units * band.rows * @roof.slates_per_row(band.slate))

  @bands.sum(band => band.cost(@roof))
}

// How far all the rows climb. The top one may pass the ridge.
pub fn Plan.climb(self) -> Millimetres {
  // This is in tenths of a millimetre, and takes each row's climb straight from the brief.
  claim result.units == @bands.sum(band => band.rows * (band.slate.length - @roof.lap) * 5)

  @bands.sum(band => band.climb(@roof))
}

pub fn Plan.uncovered(self) -> Millimetres {
  claim result.units == max(0, @roof.height * 10 - @climb().units)

  max(0.0, millimetres(@roof.height) - @climb())
}
