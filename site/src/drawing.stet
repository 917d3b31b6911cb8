// Draws a slope as it would look from straight above. One unit is a millimetre.
import ../../share/laid_slope { Band, LaidSlope }
import ../../share/plan { Measurements, Millimetres, millimetres }
import ../../share/wording

// Beyond this, a row is thinner than a pixel, so each band is drawn as one block.
pub const most_rows_drawn = 600

const rafter_spacing = 450
const batten_spacing = 200

// SVG measures down from the ridge, and a plan measures up from the eaves.
fn from_ridge(measurements: Measurements, height: Millimetres) -> Millimetres {
  millimetres(measurements.height) - height
}

pub view SlopeDrawing(
  slope: LaidSlope,
  has_labels: Bool = false,
  is_half_size: Bool = false,
  may_have_rows: Bool = true,
) {
  live measurements = slope.measurements

  // Lines and letters are sized by this, so that they look the same on any size of slope.
  live unit = max(4, max(@measurements.width, @measurements.height * 3 / 2) / 100)
  live has_rows = may_have_rows and slope.rows() <= most_rows_drawn

  <svg
    class="slope-drawing"
    viewBox="{-@unit} {-2 * @unit} {@measurements.width + 2 * @unit} {@measurements.height + 4 * @unit}"
    role="img"
    aria-label={description(slope)}
  >
    // An inner <svg> trims whatever passes the verges or the ridge.
    <svg width={@measurements.width} height={@measurements.height}>
      <Timbers measurements={@measurements}/>
      for band in slope.bands key band.load.lot {
        <BandDrawing measurements={@measurements} band={band} has_rows={@has_rows}/>
      }
    </svg>
    <rect
      class="ridge"
      x={-@unit / 2}
      y={-2 * @unit}
      width={@measurements.width + @unit}
      height={2 * @unit}
      rx={@unit / 2}
    />
    <rect
      class="gutter"
      x={-@unit}
      y={@measurements.height}
      width={@measurements.width + 2 * @unit}
      height={@unit * 3 / 2}
      rx={@unit / 2}
    />
    if has_labels {
      <Labels slope={slope} size={if is_half_size { @unit * 4 } else { @unit * 9 / 4 }}/>
    }
  </svg>
}

fn description(slope: LaidSlope) -> Text {
  "{slope.rows().with_noun("row", "rows")} from {slope.bands.size.with_noun("lot", "lots")}. "
    + wording.slope_coverage(slope.uncovered)
}

// The rafters and battens show wherever no slate covers them. Each set is one thick dashed line.
view Timbers(measurements: Measurements) {
  <rect class="felt" width={measurements.width} height={measurements.height}/>
  <path
    class="rafters"
    d="M 0 {measurements.height / 2} H {measurements.width}"
    stroke-width={measurements.height}
    stroke-dasharray="50 {rafter_spacing - 50}"
  />
  <path
    class="battens"
    d="M {measurements.width / 2} {measurements.height} V 0"
    stroke-width={measurements.width}
    stroke-dasharray="30 {batten_spacing - 30}"
  />
}

view BandDrawing(measurements: Measurements, band: Band, has_rows: Bool) {
  live gauge = measurements.gauge(band.load.slate)

  <g class="band colour-{band.load.colour.name}">
    <rect
      y="{from_ridge(measurements, band.top(measurements))}"
      width={measurements.width}
      height="{band.climb(measurements)}"
    />
    if has_rows {
      for row in 0..band.rows key row {
        <RowDrawing
          number={band.rows_below + row}
          top={from_ridge(measurements, band.bottom + @gauge * (row + 1))}
          gauge={@gauge}
          slate_width={band.load.slate.width}
          slope_width={measurements.width}
        />
      }
    }
    if band.rows_below > 0 {
      <path class="seam" d="M 0 {from_ridge(measurements, band.bottom)} H {measurements.width}"/>
    }
  </g>
}

// A slope can have thousands of slates, so a row draws all of its own as three dashed lines that
// are as thick as itself. Two vary the slates' shade, and the third has the joints.
view RowDrawing(
  number: Int,
  top: Millimetres,
  gauge: Millimetres,
  slate_width: Int,
  slope_width: Int,
) {
  live across = "M 0 {top + gauge.div(2, :down)} H {slope_width}"
  live joint = max(4, slate_width / 30)

  // Every other row starts half a slate along, so that the joints don't line up.
  live stagger = number % 2 * slate_width / 2
  live shuffle = @stagger + number * number % 13 * slate_width

  <g class="course" stroke-width="{gauge}">
    <path
      class="lighter"
      d={@across}
      stroke-dasharray={dashes(slate_width, [1, 2, 2, 4, 1, 3])}
      stroke-dashoffset={@shuffle}
    />
    <path
      class="darker"
      d={@across}
      stroke-dasharray={dashes(slate_width, [1, 3, 1, 1, 2, 3])}
      stroke-dashoffset={@shuffle + number % 7 * slate_width}
    />
    <path
      class="joints"
      d={@across}
      stroke-dasharray="{@joint} {slate_width - @joint}"
      stroke-dashoffset={@stagger}
    />
    <path class="edge" d="M 0 {top + gauge} H {slope_width}" stroke-width="{gauge.div(9, :down)}"/>
  </g>
}

fn dashes(slate_width: Int, runs: [Int]) -> Text {
  runs.map(slates => "{slates * slate_width}").join(" ")
}

view Labels(slope: LaidSlope, size: Int) {
  live ridge = millimetres(slope.measurements.height)

  <g class="labels" font-size={size} stroke-width={max(1, size / 4)}>
    for band in slope.bands key band.load.lot {
      <Label
        measurements={slope.measurements}
        from={band.bottom}
        to={min(@ridge, band.top(slope.measurements))}
        size={size}
      >
        "{band.load.name} · {band.rows.with_noun("row", "rows")}"
      </Label>
    }
    <Label measurements={slope.measurements} from={slope.climb} to={@ridge} size={size}>
      "{wording.slope_coverage(slope.uncovered)}"
    </Label>
  </g>
}

// Names the part of the slope between two heights, if there's room for the words.
view Label(
  measurements: Measurements,
  from: Millimetres,
  to: Millimetres,
  size: Int,
  children: view(),
) {
  if to - from >= millimetres(size) {
    <text x={measurements.width / 2} y="{from_ridge(measurements, (from + to).div(2, :down))}">
      children()
    </text>
  }
}
