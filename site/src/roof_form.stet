// The dialogs in which a roofer measures a roof, and corrects that.
import editing { Draft }
import icons { Icon }
import router
import widgets/dialog { AlertDialog }
import ../../share/plan { Slope, most_slopes }
import ../../share/roof_details { RoofDetails }
import ../../share/wording
import ../../src/roofs { OwnRoof }
import ./layout { Field }

const usual_lap = 75

pub view NewRoofDialog(on.close) {
  var draft = Draft<RoofDetails>.blank().preset((edit new) => {
    edit first = new.slopes.add()
    first.id.set(1)
    first.measurements.lap.set(usual_lap)
  })

  <AlertDialog aria-label="Measure a roof" on.close={on.close()}>
    <h2>"Measure a roof"</h2>
    <form
      edits={edit @draft}
      key={1}
      on.submit={
        id = await Server.roofs.add(form)
        router.push("/roofs/{id}")
      }
    >
      <RoofFields roof={edit @draft}/>
      <footer>
        <button type="button" on.click={on.close()}>"Cancel"</button>
        <button class="primary">"Choose lots"</button>
      </footer>
    </form>
  </AlertDialog>
}

pub view EditRoofDialog(roof: OwnRoof, on.close) {
  var draft = Draft.of(roof.details)

  <AlertDialog aria-label="Change the measurements" on.close={on.close()}>
    <h2>"Change the measurements"</h2>
    <form
      edits={edit @draft}
      key={roof.id}
      on.submit={
        await Server.roofs.update(roof.id, form)
        on.close()
      }
    >
      <RoofFields roof={edit @draft}/>
      <footer>
        <button type="button" on.click={on.close()}>"Cancel"</button>
        <button class="primary">"Save"</button>
      </footer>
    </form>
  </AlertDialog>
}

view RoofFields(edit roof: Draft<RoofDetails>) {
  // The new slope starts with whatever is typed for the one before. There may be none, if another
  // device has removed the slopes that this form kept.
  fn add_slope() {
    before = copy @roof.slopes.last()?.measurements
    edit added = @roof.slopes.add()
    added.id.set(Random.below(1 << 50))
    if before is some(typed) {
      added.measurements = typed
    } else {
      added.measurements.lap.set(usual_lap)
    }
  }

  <Field label="Name" value={edit @roof.name} placeholder="Chapel" required autofocus/>
  for at, slope in @roof.slopes {
    <SlopeFields
      slope={edit @roof.slopes[at]}
      at={at}
      is_alone={@roof.slopes.size == 1}
      on.remove={_ = @roof.slopes.remove(at)}
    />
  }
  <small class="muted">
    "Measure the width along the eaves, and the height along the slope to the ridge. "
    "The lap is how far a slate overlaps the one two rows below."
  </small>
  <div class="row">
    <button type="button" disabled={@roof.slopes.size >= most_slopes} on.click={add_slope()}>
      <Icon name={icons.plus}/>"Add a slope"
    </button>
    if @roof.slopes.size >= most_slopes {
      <small class="muted">"A roof has at most {most_slopes} slopes."</small>
    }
  </div>
  <div class="fields">
    <Field
      label="Spares (%)"
      value={edit @roof.spares_percent}
      inputmode="numeric"
      placeholder="0"
    />
  </div>
  <small class="muted">"Extra slates from each lot in case some break, for the whole roof."</small>
}

view SlopeFields(edit slope: Draft<Slope>, at: Int, is_alone: Bool, on.remove) {
  // Two slopes may have one name, so a field is told from the others by its slope's place.
  live which = if is_alone { "" } else { " of slope {at + 1}" }

  <fieldset class="slope-fields">
    <legend>{wording.slope_name(@slope.name.value() else none, at)}</legend>
    <div class="fields">
      <Field
        label="Width (mm)"
        aria-label="Width (mm){@which}"
        value={edit @slope.measurements.width}
        inputmode="numeric"
        required
      />
      <Field
        label="Height (mm)"
        aria-label="Height (mm){@which}"
        value={edit @slope.measurements.height}
        inputmode="numeric"
        required
      />
      <Field
        label="Lap (mm)"
        aria-label="Lap (mm){@which}"
        value={edit @slope.measurements.lap}
        inputmode="numeric"
        required
      />
    </div>
    <div class="slope-naming">
      <Field
        label="Slope name (optional)"
        aria-label="Slope name (optional){@which}"
        value={edit @slope.name}
        placeholder={wording.slope_name(none, at)}
      />
      if not is_alone {
        <button
          type="button"
          class="ghost"
          aria-label="Remove slope {at + 1}"
          on.click={on.remove()}
        >
          "Remove"
        </button>
      }
    </div>
  </fieldset>
}
