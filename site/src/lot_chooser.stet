// The table in which a roofer ticks lots for a roof.
import calls
import extra/data_table { column }
import ../../share/laying { laying_order, rows_in_lot }
import ../../share/picks { Pick, pick_of }
import ../../share/plan { Plan, RowCount }
import ../../share/slates { Lot }
import ../../share/wording
import ./lot_title { LotTitle }

pub view LotChooser(lots: List<Lot>, picks: List<Pick>, plan: Plan, on.change: List<Pick>) {
  live in_order = lots.sorted_by(laying_order)
  live columns = [
    column("name", "Lot", sortable: false),
    column("use", "On this roof", width: 150, cell_class: "wrap", has_data: false),
    column("limit", "Most rows", width: 96, has_data: false),
  ]
  live table = data_table.table(@in_order, lot => "{lot.number}", @columns, is_paged: false)

  fn set(number: Int, pick: Pick?) {
    var changed = picks.filter(it => it.lot != number)
    if pick is some(new) { changed.push(new) }
    on.change(changed)
  }

  <data_table.Table
    table={@table}
    label="Lots to choose"
    empty="The quarry has no leftover slates just now."
    class="lot-chooser"
  >
    view cell(lot, field) {
      pick = pick_of(picks, lot.number)
      match field {
        "name" => <label class="lot-tick">
          <input
            type="checkbox"
            aria-label="Use lot {lot.number}, {lot.name}"
            checked={pick is not none}
            on.change={set(lot.number, if checked { Pick { lot: lot.number } } else { none })}
          />
          <LotTitle
            name={lot.name}
            slate={lot.slate}
            colour={lot.colour}
            detail="{wording.slate_size(lot.slate)} · {wording.pounds(lot.price)}"
            note={lot.note}
          />
        </label>
        "use" => <LotUse lot={lot} plan={plan} is_picked={pick is not none}/>
        else => if pick is some(chosen) {
          <RowLimit
            aria-label="Most rows from lot {lot.number}"
            limit={chosen.row_limit}
            on.limit={set(lot.number, Pick { lot: lot.number, row_limit: value })}
          />
        }
      }
    }
  </data_table.Table>
}

view RowLimit(limit: RowCount?, on.limit: RowCount?, ...input) {
  // The field isn't in a form, so nothing else would say why a number was ignored.
  fn enter(typed: Str) {
    if typed.is_blank() { return on.limit(none) }
    rows = RowCount.of(typed.trim().to_int() else 0)
      else fail calls.invalid("Enter a whole number of rows, from 1 to 100,000.")
    on.limit(rows)
  }

  <input
    class="row-limit"
    inputmode="numeric"
    placeholder="All"
    value={if limit is some(rows) { "{rows}" } else { "" }}
    on.change={enter(value)}
    ...
  />
}

// Says how many rows a lot gives or could give, or else why it can't give any.
view LotUse(lot: Lot, plan: Plan, is_picked: Bool) {
  live possible = rows_in_lot(plan.slopes[0].measurements, lot)

  if plan.loads.first_where(load => load.lot == lot.number) is some(load) {
    <strong>"{load.rows[0]} of {@possible.with_noun("row", "rows")}"</strong>
  } else if @possible == 0 {
    <span class={if is_picked { "warning" } else { "muted" }}>
      {why_no_rows(lot, plan)}
    </span>
  } else if is_picked {
    <span class="muted">"Not needed"</span>
  } else {
    <span class="muted">"Up to {@possible.with_noun("row", "rows")}"</span>
  }
}

fn why_no_rows(lot: Lot, plan: Plan) -> Str {
  if lot.count == 0 { return "None left" }
  if lot.slate.length <= plan.slopes[0].measurements.lap {
    "Too short for the lap"
  } else {
    "Too few for a row"
  }
}
