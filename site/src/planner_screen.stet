// One roof, which is laid afresh each time that the roofer ticks a lot or the board changes.
import calls
import icons { Icon }
import router
import widgets/dialog
import widgets/toasts
import ../../share/picks { Pick, plan_for }
import ../../share/slates { Lot }
import ../../share/suggesting { replacement }
import ../../share/wording
import ../../src/lots
import ../../src/roofs { OwnRoof, Planner }
import ./layout { Shell }
import ./load_list { LoadList }
import ./lot_chooser { LotChooser }
import ./offer_form { OfferButton }
import ./offer_screen { OfferDetail }
import ./plan_picture { PlanPicture }
import ./roof_form { EditRoofDialog }
import ./schedules { Schedules }

view PlannerScreen(id: Text) at "/roofs/{id}" in Shell {
  live planner = await Server.roofs.planner(id)
  live board = await Server.lots.board()

  <title>{@planner.roof.details.name}</title>
  if @planner.latest_offer is some(offer) and offer.status.stands() {
    <OfferDetail offer={offer}/>
  } else {
    <Planning planner={@planner} board={@board}/>
  }
}

view Planning(planner: Planner, board: List<Lot>) {
  live roof = planner.roof

  // The two queries may be a moment apart, so a lot could be in both.
  live known_lots =
    board + planner.sold_out.filter(lot => not board.any(it => it.number == lot.number))

  // A tick is drawn at once, and goes back if it can't be saved.
  live picked = Server.roofs.set_picks.pending_for(@roof.id)?.picks else planner.picks
  live spares_percent = @roof.details.spares_asked()
  live plan = plan_for(@roof.details.slopes, @picked, @known_lots, @spares_percent)

  fn suggest() {
    suggested = replacement(@roof.details.slopes, @picked, @known_lots, @spares_percent)
      else return toasts.show("Your mix costs less than the suggestion, so it's been kept.")
    if suggested.is_empty() {
      fail calls.invalid("No lot on the board can give this roof a row.")
    }

    // A second press mustn't replace the first one's Undo, which has the roofer's own mix.
    if suggested == @picked { return toasts.show("That mix is already picked.") }
    pick_with_undo(suggested)
  }

  action pick_with_undo(suggested: List<Pick>) {
    restart if running

    (id, earlier) = (copy @roof.id, copy @picked)
    await save_picks(id, suggested)
    if await toasts.show_with_button("Picked the lots that climb most cheaply.", "Undo") {
      await save_picks(id, earlier)
    }
  }

  <RoofHeader roof={@roof}/>
  if planner.latest_offer is some(offer) and offer.status is :declined {
    <p class="alert last-answer">
      "The quarry declined your offer of {wording.pounds(offer.terms.amount)}."
      if not offer.reply.is_blank() { " They said: “{offer.reply}”" }
    </p>
  }
  <div class="beside-plan">
    <div class="stack plan-side">
      <PlanPicture plan={@plan}/>
      if planner.may_offer {
        <OfferButton roof_id={@roof.id} plan={@plan} lots={@known_lots}/>
      }
    </div>
    <div class="stack">
      <div class="row">
        <h2>"Choose lots"</h2>
        <button class="end" on.click={suggest()}>
          <Icon name={icons.sparkles}/>"Suggest a cheap mix"
        </button>
      </div>
      <LotChooser
        lots={@known_lots}
        picks={@picked}
        plan={@plan}
        on.change={tick(@roof.id, value)}
      />
    </div>
  </div>
  <LoadList plan={@plan}/>
  <Schedules plan={@plan}/>
}

// This is outside the view, so that the roofer hears how it went even if they've left the screen.
action tick(roof_id: Text, picks: List<Pick>) {
  overlap if running

  await save_picks(roof_id, picks)
}

fn save_picks(roof_id: Str, picks: List<Pick>) {
  for lot in await Server.roofs.set_picks(roof_id, picks) {
    toasts.show("Lot {lot} is no longer on the board.", kind: :warning)
  }
}

view RoofHeader(roof: OwnRoof) {
  live decision = calls.deciding_on(roof)
  var is_editing = false

  <header>
    <hgroup>
      <h1>{roof.details.name}</h1>
      <p>{wording.roof_size(roof.details.slopes)}</p>
    </hgroup>
    <div class="row">
      <button on.click={@is_editing = true}><Icon name={icons.ruler}/>"Change measurements"</button>
      <button
        class="ghost"
        on.click={
          if await dialog.confirm(
            "Delete {roof.details.name}?",
            accept: "Delete roof",
            is_destructive: true,
          ) {
            await Server.roofs.delete(@decision.seen)
            router.replace("/roofs")
          }
        }
      >
        "Delete"
      </button>
    </div>
  </header>
  if @is_editing {
    <EditRoofDialog roof={roof} on.close={@is_editing = false}/>
  }
}
