// What's said above a slope's drawing, and above its schedule.
import ../../share/laid_slope { LaidSlope }
import ../../share/wording

// The roof's own heading and figures already describe a slope that's alone.
pub view SlopeHeading(slope: LaidSlope, is_alone: Bool, children: view()) {
  <div class="slope-heading">
    children()
    if not is_alone {
      <span class="badge" class.warning={slope.uncovered > 0.0}>
        {wording.slope_coverage(slope.uncovered)}
      </span>
      <small class="muted">{wording.slope_size(slope.measurements)}</small>
    }
  </div>
}
