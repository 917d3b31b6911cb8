// The surplus board: every lot that has slates left.
import extra/data_table { DataTable, column }
import ../../share/slates { Lot }
import ../../share/wording
import ../../src/lots
import ./layout { Shell }
import ./lot_title { LotTitle }

view BoardScreen() at "/" in Shell {
  live board = await Server.lots.board()

  <title>"Surplus board"</title>
  <header>
    <hgroup>
      <h1>"Surplus board"</h1>
      <p>
        "{wording.slate_count(@board.sum(lot => lot.count))} left over, "
        "in {@board.size.with_noun("lot", "lots")}"
      </p>
    </hgroup>
  </header>
  <LotTable shown={@board} empty="The quarry has no leftover slates just now."/>
}

view LotTable(shown: List<Lot>, empty: Str) {
  live columns = [
    column("name", "Lot", also_shows: ["note", "number"]),
    column("colour", "Colour"),
    column("slate.length", "Length"),
    column("slate.width", "Width"),
    column("count", "Slates left"),
    column("price", "Price each"),
  ]
  live table =
    data_table.table(shown, lot => "{lot.number}", @columns, default_sort: "-slate.length")

  <DataTable table={@table} label="Lots" empty={empty}>
    view cell(lot, field) {
      match field {
        "name" => <LotTitle
          name={lot.name}
          slate={lot.slate}
          colour={lot.colour}
          detail={detail(lot)}
        />
        "colour" => "{lot.colour.label}"
        "slate.length" => "{lot.slate.length} mm"
        "slate.width" => "{lot.slate.width} mm"
        "count" => "{lot.count.with_commas()}"
        else => "{wording.pounds(lot.price)}"
      }
    }
  </DataTable>
}

fn detail(lot: Lot) -> Text {
  if lot.note.is_blank() { "Lot {lot.number}" } else { "Lot {lot.number} · {lot.note}" }
}
