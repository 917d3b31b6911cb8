// The button and the dialog with which a roofer offers for a plan's slates.
import calls
import widgets/dialog { AlertDialog }
import ../../share/coverage { coverage_of }
import ../../share/plan { Plan }
import ../../share/slates { Lot }
import ../../share/wording
import ../../src/offers
import ../../src/stock { Warning }
import ./layout { Field }
import ./warnings { LotWarnings, SparesWarning }

pub view OfferButton(roof_id: Text, plan: Plan, lots: List<Lot>) {
  var is_open = false

  <button class="primary" disabled={plan.loads.is_empty()} on.click={@is_open = true}>
    "Offer for these slates"
  </button>
  if @is_open {
    <OfferDialog roof_id={roof_id} plan={plan} lots={lots} on.close={@is_open = false}/>
  }
}

// If the plan changes while this is open, the next press is stopped, and says so.
view OfferDialog(roof_id: Text, plan: Plan, lots: List<Lot>, on.close) {
  live decision = calls.deciding_on(plan)

  // This has every lot, since one that gives no row yet may join the plan.
  var colours_at_opening = Map.of(lots, lot => (lot.number, lot.colour))
  live new_colours = plan.loads.filter_map(load => {
    was = try @colours_at_opening.get(load.lot)
    if was == load.colour { return none }
    Warning { lot: load.lot, message: wording.colour_change(load, was, load.colour) }
  })

  <AlertDialog aria-label="Make an offer" on.close={on.close()}>
    <h2>"Make an offer"</h2>
    <ul class="list">
      for load in plan.loads {
        <li>
          <div>
            "{load.slates(plan.slopes).with_commas()} × {load.name}"
            <small>"{wording.lot_with_size(load)} · {load.colour.label}"</small>
            if load.spares > 0 {
              <small>"Including {load.spares.with_noun("spare", "spares")}"</small>
            }
          </div>
          <span class="number">{wording.pounds(load.cost(plan.slopes))}</span>
        </li>
      }
      <li>
        <div><strong>"List price"</strong></div>
        <strong class="number">{wording.pounds(plan.list_price())}</strong>
      </li>
    </ul>
    if coverage_of(plan).warning() is some(warning) {
      <p class="alert warning">{warning}</p>
    }
    <SparesWarning plan={plan}/>
    <LotWarnings heading="A lot has changed colour since you opened this." warnings={@new_colours}/>
    <form on.submit={_ = await Server.offers.make(roof_id, @decision.seen, form)}>
      <Field
        label="Your offer (£)"
        name="amount"
        value="{plan.list_price()}"
        inputmode="decimal"
        required
        autofocus
      />
      <label>
        "Message to the quarry"
        <textarea
          name="message"
          placeholder="When you could collect, or a number to ring"
        ></textarea>
      </label>
      <small class="muted">"The slates stay on the board until the quarry accepts."</small>
      <footer>
        <button type="button" on.click={on.close()}>"Cancel"</button>
        <button class="primary">"Send the offer"</button>
      </footer>
    </form>
  </AlertDialog>
}
