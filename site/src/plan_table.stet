// The table that a plan's list of lots and its schedules are both drawn with.
import fields
import extra/data_table { Column, column }
import ../../share/plan { Load }
import ../../share/slates { Pounds }
import ../../share/wording
import ./lot_title { LotTitle }

// A column whose cells are worked out as they're drawn.
pub fn plan_column(name: Str, label: Str, is_numeric: Bool = true) -> Column {
  column(name, label, numeric: is_numeric, has_data: false)
}

// Each line starts with its lot, and ends with its price and its cost. `between` has the other
// columns, and `cell_of` writes their cells.
pub view PlanTable<T: fields.Fields + Owned + Copy>(
  label: Str,
  empty: Str,
  lines: List<T>,
  load_of: fn(T) -> Load,
  cost_of: fn(T) -> Pounds,
  between: List<Column>,
  cell_of: fn(T, Str) -> Text,
) {
  live columns = [column("lot", "Lot", width: 260, has_data: false)]
    + between
    + [plan_column("price", "Price each"), plan_column("cost", "Cost")]
  live table = data_table.table(lines, line => "{load_of(line).lot}", @columns, is_paged: false)

  <data_table.Table table={@table} label={label} empty={empty}>
    view cell(line, field) {
      load = load_of(line)
      match field {
        "lot" => <LotTitle
          name={load.name}
          slate={load.slate}
          colour={load.colour}
          detail={wording.lot_with_size(load)}
        />
        "price" => "{wording.pounds(load.price)}"
        "cost" => "{wording.pounds(cost_of(line))}"
        else => "{cell_of(line, field)}"
      }
    }
  </data_table.Table>
}
