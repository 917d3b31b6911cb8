// A plan's drawings, and the figures that go with them.
import extra/zoomable { Zoomable }
import ../../share/coverage { coverage_of }
import ../../share/laid_slope { slopes_of }
import ../../share/plan { Plan }
import ../../share/wording
import ./drawing { SlopeDrawing }
import ./slope_heading { SlopeHeading }

// Each slope under its name, and then the whole roof's figures.
pub view PlanPicture(plan: Plan) {
  live slopes = slopes_of(plan)

  <div class="slope-pictures" class.several={@slopes.size > 1} class.many={@slopes.size > 2}>
    for at, slope in @slopes key at {
      <div>
        <SlopeHeading slope={slope} is_alone={@slopes.size == 1}>
          <h2>{slope.name}</h2>
        </SlopeHeading>
        <Zoomable label={slope.name} class="plan-picture">
          <SlopeDrawing slope={slope} has_labels is_half_size={@slopes.size > 1}/>
        </Zoomable>
      </div>
    }
  </div>
  <PlanFigures plan={plan}/>
}

view PlanFigures(plan: Plan) {
  live coverage = coverage_of(plan)

  <dl class="stats plan-figures">
    <div>
      <dt>"Uncovered"</dt><dd class.warning={@coverage is not :full}>{@coverage.figure()}</dd>
    </div>
    <div><dt>"Rows"</dt><dd>{plan.rows().with_commas()}</dd></div>
    <div><dt>"Slates"</dt><dd>{plan.slates().with_commas()}</dd></div>
    <div><dt>"List price"</dt><dd>{wording.pounds(plan.list_price())}</dd></div>
  </dl>
}
