// The surplus board: every lot that has slates left. Staff list and change lots here.
import fields
import icons { Icon }
import extra/data_table { DataTable, actions_column, column }
import ../../share/slates { Lot }
import ../../share/wording
import ../../src/account
import ../../src/lots
import ./layout { Shell }
import ./lot_forms { EditLotDialog, NewLotDialog }
import ./lot_title { LotTitle }
import ./roofs_screen { NewRoofButton }

view BoardScreen() at "/" in Shell {
  live board = await Server.lots.board()
  live is_staff = await Server.account.is_staff()
  var is_adding = false

  <title>"Surplus board"</title>
  <header>
    <hgroup>
      <h1>"Surplus board"</h1>
      <p>
        "{wording.slate_count(@board.sum(lot => lot.count))} left over, "
        "in {@board.size.with_noun("lot", "lots")}"
      </p>
    </hgroup>
    if @is_staff {
      <button class="primary" on.click={@is_adding = true}>
        <Icon name={icons.plus}/>"List a lot"
      </button>
    } else {
      <NewRoofButton/>
    }
  </header>
  if @is_adding { <NewLotDialog on.close={@is_adding = false}/> }
  if @is_staff {
    <QuarryLots board={@board}/>
  } else {
    <LotTable label="Lots" shown={@board} may_edit={false}/>
  }
}

// The dialog has to stay open if a sale empties its lot. So it's kept outside both tables, and gets
// its lot from one query, since two may be a moment apart.
view QuarryLots(board: List<Lot>) {
  live fetched = Server.lots.all()
  live all = @fetched else []
  live sold_out = @all.filter(lot => lot.count == 0)
  var edited_number: Int? = none

  <LotTable label="Lots" shown={board} may_edit on.edit={@edited_number = value}/>
  if not @sold_out.is_empty() {
    <section>
      <hgroup>
        <h2>"Off the board"</h2>
        <p>
          "Nobody can tick these until they have slates again. "
          "Anyone who had one ticked still sees it, with its note and price."
        </p>
      </hgroup>
      <LotTable label="Off the board" shown={@sold_out} may_edit on.edit={@edited_number = value}/>
    </section>
  }
  if @all.first_where(it => some(it.number) == @edited_number) is some(lot) {
    <EditLotDialog lot={lot} on.close={@edited_number = none}/>
  }
}

// The table sorts by the lot's own fields. It only searches a row's fields, so whatever else a cell
// shows has to be one of these, and in its column's `also_shows`.
data LotRow {
  lot: Lot,
  detail: Text,
  colour: Text,
  length: Text,
  width: Text,
  count: Text,
  price: Text,
}

LotRow is fields.Fields

fn row_of(lot: Lot) -> LotRow {
  LotRow {
    lot,
    detail: if lot.note.is_blank() { "Lot {lot.number}" } else { "Lot {lot.number} · {lot.note}" },
    colour: lot.colour.label,
    length: "{lot.slate.length} mm",
    width: "{lot.slate.width} mm",
    count: lot.count.with_commas(),
    price: wording.pounds(lot.price),
  }
}

view LotTable(label: Str, shown: List<Lot>, may_edit: Bool, on.edit: Int) {
  live rows = shown.map(row_of)
  live columns: List<data_table.Column> = [
    column("lot.name", "Lot", also_shows: ["detail"]),
    column("lot.colour", "Colour", also_shows: ["colour"]),
    column("lot.slate.length", "Length", also_shows: ["length"]),
    column("lot.slate.width", "Width", also_shows: ["width"]),
    column("lot.count", "Slates left", also_shows: ["count"]),
    column("lot.price", "Price each", also_shows: ["price"]),
    actions_column("Edit"),
  ].filter(it => may_edit or not it.is_actions)
  live table =
    data_table.table(@rows, row => "{row.lot.number}", @columns, default_sort: "-lot.slate.length")

  <DataTable table={@table} label={label} empty="The quarry has no leftover slates just now.">
    view cell(row, field) {
      lot = row.lot
      match field {
        "lot.name" => <LotTitle
          name={lot.name}
          slate={lot.slate}
          colour={lot.colour}
          detail={row.detail}
        />
        "lot.colour" => "{row.colour}"
        "lot.slate.length" => "{row.length}"
        "lot.slate.width" => "{row.width}"
        "lot.count" => "{row.count}"
        "lot.price" => "{row.price}"
        else => <button
          class="ghost icon"
          aria-label="Edit lot {lot.number}"
          on.click={on.edit(lot.number)}
        >
          <Icon name={icons.pencil}/>
        </button>
      }
    }
  </DataTable>
}
