// What a roofer needs to set out each slope's battens.
import ../../share/laid_slope { Band, LaidSlope, slopes_of }
import ../../share/plan { Measurements, Plan }
import ../../share/wording
import ./plan_table { PlanTable, plan_column }
import ./slope_heading { SlopeHeading }

pub view Schedules(plan: Plan) {
  <section>
    <h2>"From the eaves up"</h2>
    for at, slope in slopes_of(plan) key at {
      <div class="schedule">
        <SlopeHeading slope={slope} is_alone={plan.slopes.size == 1}>
          <h3>{slope.name}</h3>
        </SlopeHeading>
        <Schedule slope={slope}/>
      </div>
    }
  </section>
}

view Schedule(slope: LaidSlope) {
  live columns = [
    plan_column("rows", "Rows", is_numeric: false),
    plan_column("gauge", "Each climbs"),
    plan_column("reaches", "Reaches"),
    plan_column("per_row", "Slates a row"),
    plan_column("slates", "Slates"),
  ]

  <PlanTable
    label="Schedule for {slope.name}"
    empty="No rows are laid yet."
    lines={slope.bands}
    load_of={band => band.load}
    cost_of={band => band.cost(slope.measurements)}
    between={@columns}
    cell_of={(band, field) => cell_of(band, field, slope.measurements)}
  />
}

fn cell_of(band: Band, field: Str, measurements: Measurements) -> Text {
  match field {
    "rows" => row_numbers(band)
    "gauge" => wording.distance(measurements.gauge(band.load.slate))
    "reaches" => wording.distance(band.top(measurements))
    "per_row" => "{measurements.slates_per_row(band.load.slate)}"
    else => band.slates(measurements).with_commas()
  }
}

fn row_numbers(band: Band) -> Text {
  (first, last) = (band.rows_below + 1, band.rows_below + band.rows)
  if first == last { "{first}" } else { "{first} to {last}" }
}
