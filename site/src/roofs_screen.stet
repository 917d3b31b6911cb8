// The user's own roofs.
import icons { Icon }
import ../../share/coverage { coverage_of }
import ../../share/laid_slope { slopes_of }
import ../../share/wording
import ../../src/roofs { ListedRoof }
import ./drawing { SlopeDrawing, most_rows_drawn }
import ./layout { Shell }
import ./offer_status { StatusBadge }
import ./roof_form { NewRoofDialog }

view RoofsScreen() at "/roofs" in Shell {
  live listed = await Server.roofs.list()

  <title>"Your roofs"</title>
  <header>
    <hgroup>
      <h1>"Your roofs"</h1>
      <p>"Nobody else sees a roof until you make an offer for its slates."</p>
    </hgroup>
    <NewRoofButton/>
  </header>
  if @listed.is_empty() {
    <p class="empty">"Measure a roof, and see how the quarry's odd lots would cover it."</p>
  }
  <ul class="roof-cards">
    for roof in @listed { <RoofCard roof={roof}/> }
  </ul>
}

pub view NewRoofButton() {
  var is_open = false

  <button class="primary" on.click={@is_open = true}>
    <Icon name={icons.ruler}/>"Measure a roof"
  </button>
  if @is_open { <NewRoofDialog on.close={@is_open = false}/> }
}

view RoofCard(roof: ListedRoof) {
  live plan = roof.plan
  live coverage = coverage_of(@plan)

  <li class="card">
    <div
      class="thumbnail"
      class.two-rows={@plan.slopes.size > 2}
      class.four-across={@plan.slopes.size > 4}
    >
      for at, slope in slopes_of(@plan) key at {
        <SlopeDrawing slope={slope} may_have_rows={@plan.rows() <= most_rows_drawn}/>
      }
    </div>
    <h2><a href="/roofs/{roof.id}">{roof.name}</a></h2>
    <p class="muted">{wording.roof_size(@plan.slopes)}</p>
    <p class="row">
      <span class="badge" class.warning={@coverage is not :full}>{@coverage.badge()}</span>
      if roof.status is some(status) { <StatusBadge status={status}/> }
      <strong class="end number">{wording.pounds(@plan.list_price())}</strong>
    </p>
  </li>
}
