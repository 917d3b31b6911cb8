// Lots and slopes for tests, both here and in src/.
import ./laying { Choice }
import ./plan { Measurements, Plan, RowCount, Slope, Slopes }
import ./slates { Lot, Slate }

pub fn lot_of(number: Int, length: Int, width: Int, count: Int) -> Lot {
  slate = Slate { length, width }
  Lot { number, slate, name: "Lot {number}", colour: :heather, count, price: 2.00 }
}

pub const countess = Lot { ..lot_of(1, 500, 250, 100), name: "Countess", price: 2.50 }
pub const ladies = Lot { ..lot_of(2, 400, 200, 400), name: "Ladies", price: 1.20 }

// A row takes 11 slates that are 300 mm wide, 13 Countess or 16 Ladies.
pub const usual_measurements = Measurements { width: 3_100, height: 2_400, lap: 75 }

pub fn unnamed(slopes: [Measurements]) -> Slopes {
  List.filled_by(slopes.size, at => Slope { id: at + 1, measurements: slopes[at] })
}

pub fn spares_of(plan: Plan) -> List<Int> { plan.loads.map(load => Int(load.spares)) }

// ## For generated tests

// These are small numbers, so that generated lots tie, run out and reach the ridge.
pub data SmallLot { length: u8, width: u8, count: u8, row_limit: u8 }
pub data SmallSlope { width: u8, height: u8, lap: u8 }

pub type SmallSlopes = List<SmallSlope> where 1 <= it.size <= 8

pub fn SmallSlope.measurements(self) -> Measurements {
  Measurements { width: 300 + Int(@width) * 7, height: 300 + Int(@height) * 25, lap: @lap }
}

pub fn choices_of(lots: [SmallLot]) -> List<Choice> {
  List.filled_by(lots.size, i => {
    SmallLot { length, width, count, row_limit } = lots[i]
    lot = lot_of(i + 1, 100 + Int(length % 12) * 45, 50 + Int(width % 5) * 75, count)
    Choice { lot, row_limit: RowCount.of(Int(row_limit % 4)) }
  })
}
