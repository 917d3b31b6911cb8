// One slope of a plan, as it's drawn and scheduled.
import fields
import ./plan { Load, Measurements, Millimetres, Plan, RowCount }
import ./slates { Pounds }
import ./wording

// The rows that one load gives a slope. `bottom` is how far up the slope they start.
pub data Band { load: Load, rows: RowCount, rows_below: Int, bottom: Millimetres }

pub Band is fields.Fields

pub fn Band.slates(self, measurements: Measurements) -> Int {
  claim result % @rows == 0 and result / @rows == measurements.slates_per_row(@load.slate)

  @rows * measurements.slates_per_row(@load.slate)
}

pub fn Band.climb(self, measurements: Measurements) -> Millimetres {
  measurements.gauge(@load.slate) * @rows
}

pub fn Band.top(self, measurements: Measurements) -> Millimetres { @bottom + @climb(measurements) }
pub fn Band.cost(self, measurements: Measurements) -> Pounds { @load.price * @slates(measurements) }

// The bands go from the eaves up.
pub data LaidSlope {
  name: Text,
  measurements: Measurements,
  bands: List<Band>,
  climb: Millimetres,
  uncovered: Millimetres,
}

pub fn LaidSlope.rows(self) -> Int { @bands.sum(band => Int(band.rows)) }

fn bands_on(plan: Plan, at: Int) -> List<Band> {
  var bands = List<Band>(), rows_below = 0, bottom: Millimetres = 0.0
  for load in plan.loads {
    rows = RowCount.of(load.rows[at]) else continue
    band = Band { load, rows, rows_below, bottom }
    rows_below += rows
    bottom = band.top(plan.slopes[at].measurements)
    bands.push(band)
  }

  bands
}

pub fn slopes_of(plan: Plan) -> List<LaidSlope> {
  List.filled_by(plan.slopes.size, at => LaidSlope {
    name: wording.slope_name(plan.slopes[at].name, at),
    measurements: plan.slopes[at].measurements,
    bands: bands_on(plan, at),
    climb: plan.climb(at),
    uncovered: plan.uncovered(at),
  })
}
