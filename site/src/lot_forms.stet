// The dialogs in which staff list a lot and change one.
import editing { Draft }
import widgets/dialog { AlertDialog }
import widgets/toasts
import ../../share/slates { Colour, Lot, LotDetails }
import ../../share/wording
import ../../src/lots
import ./layout { Field }

pub view NewLotDialog(on.close) {
  <AlertDialog aria-label="List a lot" on.close={on.close()}>
    <h2>"List a lot"</h2>
    <form
      on.submit={
        number = await Server.lots.add(form)
        toasts.show("Lot {number} is on the board.", kind: :success)
        on.close()
      }
    >
      <div class="fields">
        <Field label="Name" name="name" placeholder="Countess, best" required autofocus/>
        <label>"Colour" <select name="colour"><ColourOptions/></select></label>
      </div>
      <div class="fields">
        <Field label="Length (mm)" name="length" inputmode="numeric" required/>
        <Field label="Width (mm)" name="width" inputmode="numeric" required/>
      </div>
      <small class="muted">"The size can't be changed once the lot is listed."</small>
      <div class="fields">
        <Field label="Slates left" name="count" inputmode="numeric" required/>
        <Field label="Price each (£)" name="price" inputmode="decimal" required/>
      </div>
      <Field label="Note for roofers" name="note" placeholder="Thickness, holes or condition"/>
      <footer>
        <button type="button" on.click={on.close()}>"Cancel"</button>
        <button class="primary">"Put it on the board"</button>
      </footer>
    </form>
  </AlertDialog>
}

pub view EditLotDialog(lot: Lot, on.close) {
  var draft: Draft<LotDetails> = Draft.of(lot.details())

  <AlertDialog aria-label="Edit lot {lot.number}" on.close={on.close()}>
    <h2>"Lot {lot.number}, {wording.slate_size(lot.slate)}"</h2>
    <form
      edits={edit @draft}
      key={lot.number}
      on.submit={
        await Server.lots.update(lot.number, form)
        on.close()
      }
    >
      <div class="fields">
        <Field label="Name" value={edit @draft.name} required/>
        <label>"Colour" <select value={edit @draft.colour}><ColourOptions/></select></label>
      </div>
      <div class="fields">
        <Field
          label="Slates left"
          value={edit @draft.count}
          inputmode="numeric"
          required
          autofocus
        />
        <Field label="Price each (£)" value={edit @draft.price} inputmode="decimal" required/>
      </div>
      <small class="muted">"To take the lot off the board, set the slates left to 0."</small>
      <Field label="Note for roofers" value={edit @draft.note}/>
      <footer>
        <button type="button" on.click={on.close()}>"Cancel"</button>
        <button class="primary">"Save"</button>
      </footer>
    </form>
  </AlertDialog>
}

view ColourOptions() {
  for colour in Colour.all { <option value={colour.name}>{colour.label}</option> }
}
