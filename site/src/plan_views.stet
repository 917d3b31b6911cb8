// How a plan is shown, both while it's being made and in an offer.
import fields
import extra/data_table { column }
import extra/zoomable { Zoomable }
import ../../share/plan { Millimetres, Plan }
import ../../share/slates { Colour, Pounds, Slate }
import ../../share/laid_slope { LaidSlope, slopes_of }
import ../../share/wording
import ./drawing { SlopeDrawing, placed_bands }
import ./lot_title { LotTitle }
import ./warnings { SparesWarning }

// Each slope under its name, and then the whole roof's figures.
pub view PlanPicture(plan: Plan) {
  live slopes = slopes_of(plan)
  live uncovered = @slopes.filter(slope => slope.uncovered > 0.0)

  <div class="slope-pictures" class.several={@slopes.size > 1} class.many={@slopes.size > 2}>
    for at, slope in @slopes key at {
      <div>
        <SlopeHeading slope={slope} is_alone={@slopes.size == 1}>
          <h2>{slope.name}</h2>
        </SlopeHeading>
        <Zoomable label={slope.name} class="plan-picture">
          <SlopeDrawing slope={slope} has_labels is_half_size={@slopes.size > 1}/>
        </Zoomable>
      </div>
    }
  </div>
  <dl class="stats plan-figures">
    <div>
      <dt>"Uncovered"</dt>
      <dd class.warning={not @uncovered.is_empty()}>
        if @uncovered.is_empty() {
          "None"
        } else if @slopes.size == 1 {
          "{wording.distance(@slopes[0].uncovered)}"
        } else {
          "On {@uncovered.size.with_noun("slope", "slopes")}"
        }
      </dd>
    </div>
    <div><dt>"Rows"</dt><dd>{plan.rows().with_commas()}</dd></div>
    <div><dt>"Slates"</dt><dd>{plan.slates().with_commas()}</dd></div>
    <div><dt>"List price"</dt><dd>{wording.pounds(plan.list_price())}</dd></div>
  </dl>
}

// The roof's own heading and figures already describe a slope that's alone.
view SlopeHeading(slope: LaidSlope, is_alone: Bool, children: view()) {
  <div class="slope-heading">
    children()
    if not is_alone {
      <span class="badge" class.warning={slope.uncovered > 0.0}>
        {wording.coverage(slope.uncovered)}
      </span>
      <small class="muted">{wording.slope_size(slope.measurements)}</small>
    }
  </div>
}

// One lot's line in the list of lots.
data LoadLine {
  lot: Int,
  name: Text,
  colour: Colour,
  slate: Slate,
  laid: Int,
  spares: Int,
  slates: Int,
  price: Pounds,
  cost: Pounds,
}

LoadLine is fields.Fields

// Each lot once, with its slates over all the slopes and its spares, which is what the yard loads.
pub view LoadList(plan: Plan) {
  live lines = plan.loads.map(load => LoadLine {
    lot: load.lot,
    name: load.name,
    colour: load.colour,
    slate: load.slate,
    laid: load.laid(plan.slopes),
    spares: load.spares,
    slates: load.slates(plan.slopes),
    price: load.price,
    cost: load.cost(plan.slopes),
  })

  live columns = [
    column("name", "Lot", sortable: false, width: 260),
    column("colour", "Colour", sortable: false),
    column("laid", "Laid", sortable: false),
    column("spares", "Spares", sortable: false),
    column("slates", "Total", sortable: false),
    column("price", "Price each", sortable: false),
    column("cost", "Cost", sortable: false),
  ]
  live table = data_table.table(@lines, line => "{line.lot}", @columns, is_paged: false)

  <section>
    <hgroup>
      <h2>"Slates for the whole roof"</h2>
      <p>
        if plan.spares_percent == 0 {
          "Spares are 0%. Nothing is added for breakage, or for a doubled row at the eaves."
        } else {
          "Spares are {plan.spares_percent}% of each lot's laid slates, rounded up. "
          "Nothing is added for a doubled row at the eaves."
        }
      </p>
    </hgroup>
    <data_table.Table
      table={@table}
      label="Slates for the whole roof"
      empty="No lot gives a row yet."
    >
      view cell(line, field) {
        match field {
          "name" => <LotTitle
            name={line.name}
            slate={line.slate}
            colour={line.colour}
            detail="Lot {line.lot} · {wording.slate_size(line.slate)}"
          />
          "colour" => "{line.colour.label}"
          "laid" => "{line.laid.with_commas()}"
          "spares" => "{line.spares.with_commas()}"
          "slates" => "{line.slates.with_commas()}"
          "price" => "{wording.pounds(line.price)}"
          else => "{wording.pounds(line.cost)}"
        }
      }
    </data_table.Table>
    <SparesWarning plan={plan}/>
  </section>
}

// One band's line in the schedule.
data Line {
  lot: Int,
  name: Text,
  colour: Colour,
  slate: Slate,
  rows: Text,
  gauge: Millimetres,
  reaches: Millimetres,
  per_row: Int,
  slates: Int,
  price: Pounds,
  cost: Pounds,
}

Line is fields.Fields

fn lines_of(slope: LaidSlope) -> List<Line> {
  placed_bands(slope).map(placed => {
    band = placed.band
    (first, last) = (placed.rows_below + 1, placed.rows_below + band.rows)
    Line {
      lot: band.lot,
      name: band.name,
      colour: band.colour,
      slate: band.slate,
      rows: if first == last { "{first}" } else { "{first} to {last}" },
      gauge: slope.measurements.gauge(band.slate),
      reaches: placed.bottom + band.climb(slope.measurements),
      per_row: slope.measurements.slates_per_row(band.slate),
      slates: band.slates(slope.measurements),
      price: band.price,
      cost: band.cost(slope.measurements),
    }
  })
}

// What a roofer needs to set out each slope's battens.
pub view Schedules(plan: Plan) {
  <section>
    <h2>"From the eaves up"</h2>
    for at, slope in slopes_of(plan) key at {
      <div class="schedule">
        <SlopeHeading slope={slope} is_alone={plan.slopes.size == 1}>
          <h3>{slope.name}</h3>
        </SlopeHeading>
        <Schedule slope={slope}/>
      </div>
    }
  </section>
}

view Schedule(slope: LaidSlope) {
  live lines = lines_of(slope)
  live columns = [
    column("name", "Lot", sortable: false, width: 260),
    column("rows", "Rows", sortable: false),
    column("gauge", "Each climbs", sortable: false),
    column("reaches", "Reaches", sortable: false),
    column("per_row", "Slates a row", sortable: false),
    column("slates", "Slates", sortable: false),
    column("price", "Price each", sortable: false),
    column("cost", "Cost", sortable: false),
  ]
  live table = data_table.table(@lines, line => "{line.lot}", @columns, is_paged: false)

  <data_table.Table table={@table} label="Schedule for {slope.name}" empty="No rows are laid yet.">
    view cell(line, field) {
      match field {
        "name" => <LotTitle
          name={line.name}
          slate={line.slate}
          colour={line.colour}
          detail="Lot {line.lot} · {wording.slate_size(line.slate)}"
        />
        "rows" => "{line.rows}"
        "gauge" => "{wording.distance(line.gauge)}"
        "reaches" => "{wording.distance(line.reaches)}"
        "per_row" => "{line.per_row}"
        "slates" => "{line.slates.with_commas()}"
        "price" => "{wording.pounds(line.price)}"
        else => "{wording.pounds(line.cost)}"
      }
    }
  </data_table.Table>
}
