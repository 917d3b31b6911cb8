// A plan's drawings, and the figures that go with them.
import extra/zoomable { Zoomable }
import ../../share/laid_slope { slopes_of }
import ../../share/plan { Plan }
import ../../share/wording
import ./drawing { SlopeDrawing }
import ./slope_heading { SlopeHeading }

// Each slope under its name, and then the whole roof's figures.
pub view PlanPicture(plan: Plan) {
  live slopes = slopes_of(plan)
  live uncovered = @slopes.filter(slope => slope.uncovered > 0.0)

  <div class="slope-pictures" class.several={@slopes.size > 1} class.many={@slopes.size > 2}>
    for at, slope in @slopes key at {
      <div>
        <SlopeHeading slope={slope} is_alone={@slopes.size == 1}>
          <h2>{slope.name}</h2>
        </SlopeHeading>
        <Zoomable label={slope.name} class="plan-picture">
          <SlopeDrawing slope={slope} has_labels is_half_size={@slopes.size > 1}/>
        </Zoomable>
      </div>
    }
  </div>
  <dl class="stats plan-figures">
    <div>
      <dt>"Uncovered"</dt>
      <dd class.warning={not @uncovered.is_empty()}>
        if @uncovered.is_empty() {
          "None"
        } else if @slopes.size == 1 {
          "{wording.distance(@slopes[0].uncovered)}"
        } else {
          "On {@uncovered.size.with_noun("slope", "slopes")}"
        }
      </dd>
    </div>
    <div><dt>"Rows"</dt><dd>{plan.rows().with_commas()}</dd></div>
    <div><dt>"Slates"</dt><dd>{plan.slates().with_commas()}</dd></div>
    <div><dt>"List price"</dt><dd>{wording.pounds(plan.list_price())}</dd></div>
  </dl>
}
