// What's said of the height that a plan leaves uncovered, over the whole roof.
import ./plan { Millimetres, Plan }
import ./wording

pub data BareSlope { name: Text, uncovered: Millimetres }

// The heights of different slopes don't add up to anything useful, so only a roof of one slope has
// a height uncovered. One of several has slopes that are counted, or named.
pub type Coverage = full | height_left(Millimetres) | slopes_left(List<BareSlope>)

pub fn coverage_of(plan: Plan) -> Coverage {
  if plan.is_covered() { return :full }
  if plan.slopes.size == 1 { return :height_left(plan.uncovered(0)) }
  :slopes_left(plan.uncovered_slopes().map(at => BareSlope {
    name: wording.slope_name(plan.slopes[at].name, at),
    uncovered: plan.uncovered(at),
  }))
}

// For a plan's figures, under "Uncovered".
pub fn Coverage.figure(self) -> Text {
  match self {
    :full => "None"
    :height_left(height) => wording.distance(height)
    :slopes_left(slopes) => "On {slopes.size.with_noun("slope", "slopes")}"
  }
}

// For a roof's card.
pub fn Coverage.badge(self) -> Text {
  match self {
    :full => wording.slope_coverage(0.0)
    :height_left(height) => wording.slope_coverage(height)
    :slopes_left(slopes) => "Uncovered height on {slopes.size.with_noun("slope", "slopes")}"
  }
}

// For "Make an offer".
pub fn Coverage.warning(self) -> Text? {
  heights = match self {
    :full => return none
    :height_left(height) => wording.slope_coverage(height)
    :slopes_left(slopes) =>
      slopes.map(it => "{wording.slope_coverage(it.uncovered)} on {it.name}").join(", and ")
  }

  "These slates leave {heights}."
}
