// Draws a slope as it would look from straight above. One unit is a millimetre.
import ../../share/plan { Measurements, Millimetres, millimetres }
import ../../share/slope_plan { Band, SlopePlan }
import ../../share/wording

// Beyond this, a row is thinner than a pixel, so each band is drawn as one block.
pub const most_rows_drawn = 600

const rafter_spacing = 450
const batten_spacing = 200

// A band, with the distance up the slope and the number of rows that are below it.
pub data Placed { band: Band, bottom: Millimetres, rows_below: Int }

pub fn placed_bands(plan: SlopePlan) -> List<Placed> {
  var placed = List<Placed>(), bottom: Millimetres = 0.0, rows_below = 0
  for band in plan.bands {
    placed.push(Placed { band, bottom, rows_below })
    bottom += band.climb(plan.roof)
    rows_below += band.rows
  }

  placed
}

// SVG measures down from the ridge, and a plan measures up from the eaves.
fn from_ridge(roof: Measurements, height: Millimetres) -> Millimetres {
  millimetres(roof.height) - height
}

pub view SlopeDrawing(
  plan: SlopePlan,
  has_labels: Bool = false,
  is_half_size: Bool = false,
  may_have_rows: Bool = true,
) {
  live roof = plan.roof
  live placed = placed_bands(plan)

  // Lines and letters are sized by this, so that they look the same on any size of roof.
  live unit = max(4, max(@roof.width, @roof.height * 3 / 2) / 100)
  live has_rows = may_have_rows and plan.rows() <= most_rows_drawn

  <svg
    class="roof-drawing"
    viewBox="{-@unit} {-2 * @unit} {@roof.width + 2 * @unit} {@roof.height + 4 * @unit}"
    role="img"
    aria-label={description(plan)}
  >
    // An inner <svg> trims whatever passes the verges or the ridge.
    <svg width={@roof.width} height={@roof.height}>
      <Timbers roof={@roof}/>
      for it in @placed key it.band.lot { <Rows roof={@roof} placed={it} has_rows={@has_rows}/> }
    </svg>
    <rect
      class="ridge"
      x={-@unit / 2}
      y={-2 * @unit}
      width={@roof.width + @unit}
      height={2 * @unit}
      rx={@unit / 2}
    />
    <rect
      class="gutter"
      x={-@unit}
      y={@roof.height}
      width={@roof.width + 2 * @unit}
      height={@unit * 3 / 2}
      rx={@unit / 2}
    />
    if has_labels {
      <Labels
        plan={plan}
        placed={@placed}
        size={if is_half_size { @unit * 4 } else { @unit * 9 / 4 }}
      />
    }
  </svg>
}

fn description(plan: SlopePlan) -> Text {
  "{plan.rows().with_noun("row", "rows")} from {plan.bands.size.with_noun("lot", "lots")}. "
    + wording.coverage(plan.uncovered)
}

// The rafters and battens show wherever no slate covers them. Each set is one thick dashed line.
view Timbers(roof: Measurements) {
  <rect class="felt" width={roof.width} height={roof.height}/>
  <path
    class="rafters"
    d="M 0 {roof.height / 2} H {roof.width}"
    stroke-width={roof.height}
    stroke-dasharray="50 {rafter_spacing - 50}"
  />
  <path
    class="battens"
    d="M {roof.width / 2} {roof.height} V 0"
    stroke-width={roof.width}
    stroke-dasharray="30 {batten_spacing - 30}"
  />
}

view Rows(roof: Measurements, placed: Placed, has_rows: Bool) {
  live band = placed.band
  live gauge = roof.gauge(@band.slate)

  <g class="band colour-{@band.colour.name}">
    <rect
      y="{from_ridge(roof, placed.bottom + @band.climb(roof))}"
      width={roof.width}
      height="{@band.climb(roof)}"
    />
    if has_rows {
      for row in 0..@band.rows key row {
        <Row
          number={placed.rows_below + row}
          top={from_ridge(roof, placed.bottom + @gauge * (row + 1))}
          gauge={@gauge}
          slate_width={@band.slate.width}
          roof_width={roof.width}
        />
      }
    }
    if placed.rows_below > 0 {
      <path class="seam" d="M 0 {from_ridge(roof, placed.bottom)} H {roof.width}"/>
    }
  </g>
}

// A roof can have thousands of slates, so a row draws all of its own as three dashed lines that are
// as thick as itself. Two vary the slates' shade, and the third has the joints.
view Row(number: Int, top: Millimetres, gauge: Millimetres, slate_width: Int, roof_width: Int) {
  live across = "M 0 {top + gauge.div(2, :down)} H {roof_width}"
  live joint = max(4, slate_width / 30)

  // Every other row starts half a slate along, so that the joints don't line up.
  live stagger = number % 2 * slate_width / 2
  live shuffle = @stagger + number * number % 13 * slate_width

  <g class="course" stroke-width="{gauge}">
    <path
      class="lighter"
      d={@across}
      stroke-dasharray={dashes(slate_width, [1, 2, 2, 4, 1, 3])}
      stroke-dashoffset={@shuffle}
    />
    <path
      class="darker"
      d={@across}
      stroke-dasharray={dashes(slate_width, [1, 3, 1, 1, 2, 3])}
      stroke-dashoffset={@shuffle + number % 7 * slate_width}
    />
    <path
      class="joints"
      d={@across}
      stroke-dasharray="{@joint} {slate_width - @joint}"
      stroke-dashoffset={@stagger}
    />
    <path class="edge" d="M 0 {top + gauge} H {roof_width}" stroke-width="{gauge.div(9, :down)}"/>
  </g>
}

fn dashes(slate_width: Int, runs: [Int]) -> Text {
  runs.map(slates => "{slates * slate_width}").join(" ")
}

view Labels(plan: SlopePlan, placed: List<Placed>, size: Int) {
  live ridge = millimetres(plan.roof.height)

  <g class="labels" font-size={size} stroke-width={max(1, size / 4)}>
    for it in placed key it.band.lot {
      <Label
        roof={plan.roof}
        from={it.bottom}
        to={min(@ridge, it.bottom + it.band.climb(plan.roof))}
        size={size}
      >
        "{it.band.name} · {it.band.rows.with_noun("row", "rows")}"
      </Label>
    }
    <Label roof={plan.roof} from={plan.climb} to={@ridge} size={size}>
      "{wording.coverage(plan.uncovered)}"
    </Label>
  </g>
}

// Names the part of the slope between two heights, if there's room for the words.
view Label(roof: Measurements, from: Millimetres, to: Millimetres, size: Int, children: view()) {
  if to - from >= millimetres(size) {
    <text x={roof.width / 2} y="{from_ridge(roof, (from + to).div(2, :down))}">children()</text>
  }
}
