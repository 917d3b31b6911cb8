// How a plan is shown, both while it's being made and in an offer.
import fields
import extra/data_table { column }
import extra/zoomable { Zoomable }
import ../../share/plan { Millimetres, Plan }
import ../../share/slates { Colour, Pounds, Slate }
import ../../share/slope_plan { SlopePlan, slopes_of }
import ../../share/wording
import ./drawing { SlopeDrawing, placed_bands }
import ./lot_title { LotTitle }

pub view PlanPicture(plan: Plan) {
  <Zoomable label="The roof" class="plan-picture">
    <SlopeDrawing plan={slopes_of(plan)[0]} has_labels/>
  </Zoomable>
  <dl class="stats plan-figures">
    <div>
      <dt>"Uncovered"</dt>
      <dd class.warning={plan.uncovered(0) > 0.0}>
        if plan.uncovered(0) > 0.0 { "{wording.distance(plan.uncovered(0))}" } else { "None" }
      </dd>
    </div>
    <div><dt>"Rows"</dt><dd>{plan.rows().with_commas()}</dd></div>
    <div><dt>"Slates"</dt><dd>{plan.slates().with_commas()}</dd></div>
    <div><dt>"List price"</dt><dd>{wording.pounds(plan.list_price())}</dd></div>
  </dl>
}

// One band's line in the schedule.
data Line {
  lot: Int,
  name: Text,
  colour: Colour,
  slate: Slate,
  rows: Text,
  gauge: Millimetres,
  reaches: Millimetres,
  per_row: Int,
  slates: Int,
  price: Pounds,
  cost: Pounds,
}

Line is fields.Fields

fn lines_of(plan: SlopePlan) -> List<Line> {
  placed_bands(plan).map(placed => {
    band = placed.band
    (first, last) = (placed.rows_below + 1, placed.rows_below + band.rows)
    Line {
      lot: band.lot,
      name: band.name,
      colour: band.colour,
      slate: band.slate,
      rows: if first == last { "{first}" } else { "{first} to {last}" },
      gauge: plan.roof.gauge(band.slate),
      reaches: placed.bottom + band.climb(plan.roof),
      per_row: plan.roof.slates_per_row(band.slate),
      slates: band.slates(plan.roof),
      price: band.price,
      cost: band.cost(plan.roof),
    }
  })
}

// What a roofer needs to set out the battens, and the quarry to load the slates.
pub view Schedule(plan: Plan) {
  live lines = lines_of(slopes_of(plan)[0])
  live columns = [
    column("name", "Lot", sortable: false, width: 260),
    column("rows", "Rows", sortable: false),
    column("gauge", "Each climbs", sortable: false),
    column("reaches", "Reaches", sortable: false),
    column("per_row", "Slates a row", sortable: false),
    column("slates", "Slates", sortable: false),
    column("price", "Price each", sortable: false),
    column("cost", "Cost", sortable: false),
  ]
  live table = data_table.table(@lines, line => "{line.lot}", @columns, is_paged: false)

  <section>
    <hgroup>
      <h2>"From the eaves up"</h2>
      <p>"Nothing is added for breakage, or for a doubled row at the eaves."</p>
    </hgroup>
    <data_table.Table table={@table} label="Schedule" empty="No rows are laid yet.">
      view cell(line, field) {
        match field {
          "name" => <LotTitle
            name={line.name}
            slate={line.slate}
            colour={line.colour}
            detail="Lot {line.lot} · {wording.slate_size(line.slate)}"
          />
          "rows" => "{line.rows}"
          "gauge" => "{wording.distance(line.gauge)}"
          "reaches" => "{wording.distance(line.reaches)}"
          "per_row" => "{line.per_row}"
          "slates" => "{line.slates.with_commas()}"
          "price" => "{wording.pounds(line.price)}"
          else => "{wording.pounds(line.cost)}"
        }
      }
    </data_table.Table>
  </section>
}
