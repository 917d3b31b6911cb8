// One slope of a plan, as it's drawn and scheduled.
import ./plan { Measurements, Millimetres, Plan, RowCount }
import ./slates { Colour, Name, Pounds, Price, Slate }
import ./wording

// The rows of a slope that come from one lot.
pub data Band {
  key lot: Int,
  name: Name,
  colour: Colour,
  slate: Slate,
  price: Price,
  rows: RowCount,
}

pub fn Band.slates(self, measurements: Measurements) -> Int {
  claim result % @rows == 0 and result / @rows == measurements.slates_per_row(@slate)

  @rows * measurements.slates_per_row(@slate)
}

pub fn Band.climb(self, measurements: Measurements) -> Millimetres {
  measurements.gauge(@slate) * @rows
}

pub fn Band.cost(self, measurements: Measurements) -> Pounds { @price * @slates(measurements) }

// The bands go from the eaves up.
pub data LaidSlope {
  name: Text,
  measurements: Measurements,
  bands: List<Band>,
  climb: Millimetres,
  uncovered: Millimetres,
}

pub fn LaidSlope.rows(self) -> Int { @bands.sum(band => Int(band.rows)) }

pub fn slopes_of(plan: Plan) -> List<LaidSlope> {
  List.filled_by(plan.slopes.size, at => LaidSlope {
    name: wording.slope_name(plan.slopes[at].name, at),
    measurements: plan.slopes[at].measurements,
    bands: plan.loads.filter_map(load => Band {
      lot: load.lot,
      name: load.name,
      colour: load.colour,
      slate: load.slate,
      price: load.price,
      rows: try RowCount.of(load.rows[at]),
    }),
    climb: plan.climb(at),
    uncovered: plan.uncovered(at),
  })
}
