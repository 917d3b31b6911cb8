// The dialogs in which a roofer measures a roof, and corrects that.
import editing { Draft }
import router
import widgets/dialog { AlertDialog }
import ../../src/roofs { OwnRoof, RoofDetails }
import ./layout { Field }

const usual_lap = 75

pub view NewRoofDialog(on.close) {
  var draft = Draft<RoofDetails>.blank().preset((edit new) => {
    edit first = new.slopes.add()
    first.id.set(1)
    first.measurements.lap.set(usual_lap)
  })

  <AlertDialog aria-label="Measure a roof" on.close={on.close()}>
    <h2>"Measure a roof"</h2>
    <form
      edits={edit @draft}
      key={1}
      on.submit={
        id = await Server.roofs.add(form)
        router.push("/roofs/{id}")
      }
    >
      <RoofFields roof={edit @draft}/>
      <footer>
        <button type="button" on.click={on.close()}>"Cancel"</button>
        <button class="primary">"Choose lots"</button>
      </footer>
    </form>
  </AlertDialog>
}

pub view EditRoofDialog(roof: OwnRoof, on.close) {
  var draft = Draft.of(roof.details)

  <AlertDialog aria-label="Change the measurements" on.close={on.close()}>
    <h2>"Change the measurements"</h2>
    <form
      edits={edit @draft}
      key={roof.id}
      on.submit={
        await Server.roofs.update(roof.id, form)
        on.close()
      }
    >
      <RoofFields roof={edit @draft}/>
      <footer>
        <button type="button" on.click={on.close()}>"Cancel"</button>
        <button class="primary">"Save"</button>
      </footer>
    </form>
  </AlertDialog>
}

view RoofFields(edit roof: Draft<RoofDetails>) {
  <Field label="Name" value={edit @roof.name} placeholder="Chapel, south slope" required autofocus/>
  <div class="fields">
    <Field
      label="Width (mm)"
      value={edit @roof.slopes[0].measurements.width}
      inputmode="numeric"
      required
    />
    <Field
      label="Height (mm)"
      value={edit @roof.slopes[0].measurements.height}
      inputmode="numeric"
      required
    />
    <Field
      label="Lap (mm)"
      value={edit @roof.slopes[0].measurements.lap}
      inputmode="numeric"
      required
    />
  </div>
  <small class="muted">
    "Measure the width along the eaves, and the height along the slope to the ridge. "
    "The lap is how far a slate overlaps the one two rows below."
  </small>
}
