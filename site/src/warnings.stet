// The warnings about lots that more than one screen or dialog shows.
import ../../share/plan { Plan }
import ../../share/wording
import ../../src/stock { Warning }

pub view LotWarnings(heading: Str, warnings: List<Warning>) {
  if not warnings.is_empty() {
    <div class="alert warning" role="status">
      <div class="warnings">
        <strong>{heading}</strong>
        for warning in warnings { <p>{warning.message}</p> }
      </div>
    </div>
  }
}

// Names each lot that gives fewer spares than the percentage.
pub view SparesWarning(plan: Plan) {
  live short = plan.loads.filter_map(load => {
    spares = wording.too_few_spares(load.spares, try plan.unmet_spares(load))
    "{wording.lot_with_name(load)} gives {spares}."
  })

  if not @short.is_empty() {
    <p class="alert warning too-few-spares">
      "The rows leave too few slates for {plan.spares_percent}% spares. {@short.join(" ")}"
    </p>
  }
}
