// The table in which a roofer ticks lots for a roof.
import calls
import extra/data_table { column }
import ../../share/laying { laying_order, rows_in_lot }
import ../../share/picks { Pick, pick_of }
import ../../share/plan { Plan, RowCount, Slope }
import ../../share/slates { Lot }
import ../../share/wording
import ./lot_title { LotTitle }

pub view LotChooser(lots: List<Lot>, picks: List<Pick>, plan: Plan, on.change: List<Pick>) {
  live in_order = lots.sorted_by(laying_order)
  live columns = [
    column("name", "Lot", sortable: false),
    column("use", "On this roof", width: 150, cell_class: "wrap", has_data: false),
    column("limit", "Most rows", width: 96, has_data: false),
  ]
  live table = data_table.table(@in_order, lot => "{lot.number}", @columns, is_paged: false)

  fn set(number: Int, pick: Pick?) {
    var changed = picks.filter(it => it.lot != number)
    if pick is some(new) { changed.push(new) }
    on.change(changed)
  }

  <data_table.Table
    table={@table}
    label="Lots to choose"
    empty="The quarry has no leftover slates just now."
    class="lot-chooser"
  >
    view cell(lot, field) {
      pick = pick_of(picks, lot.number)
      match field {
        "name" => <label class="lot-tick">
          <input
            type="checkbox"
            aria-label="Use lot {lot.number}, {lot.name}"
            checked={pick is not none}
            on.change={set(lot.number, if checked { Pick { lot: lot.number } } else { none })}
          />
          <LotTitle
            name={lot.name}
            slate={lot.slate}
            colour={lot.colour}
            detail="{wording.slate_size(lot.slate)} · {wording.pounds(lot.price)} · {lot.colour.label}"
            note={lot.note}
          />
        </label>
        "use" => <LotUse lot={lot} plan={plan} is_picked={pick is not none}/>
        else => if pick is some(chosen) {
          <RowLimit
            aria-label="Most rows from lot {lot.number}"
            limit={chosen.row_limit}
            on.limit={set(lot.number, Pick { lot: lot.number, row_limit: value })}
          />
        }
      }
    }
  </data_table.Table>
  if plan.loads.any(load => plan.unmet_spares(load) is not none) {
    <small class="warning">
      "A lot's rows come first. Lower its “Most rows” to leave more spares."
    </small>
  }
  if plan.slopes.size > 1 {
    <small class="muted">
      "Each lot is shared among the slopes. “Most rows” is for each slope."
    </small>
  }
}

view RowLimit(limit: RowCount?, on.limit: RowCount?, ...input) {
  // The field isn't in a form, so nothing else would say why a number was ignored.
  fn enter(typed: Str) {
    if typed.is_blank() { return on.limit(none) }
    rows = RowCount.of(typed.trim().to_int() else 0)
      else fail calls.invalid("Enter a whole number of rows, from 1 to 100,000.")
    on.limit(rows)
  }

  <input
    class="row-limit"
    inputmode="numeric"
    placeholder="All"
    value={if limit is some(rows) { "{rows}" } else { "" }}
    on.change={enter(value)}
    ...
  />
}

// Says how many of a lot's slates the roof takes.
view LotUse(lot: Lot, plan: Plan, is_picked: Bool) {
  live load = plan.loads.first_where(it => it.lot == lot.number)
  live taken =
    "{(@load?.slates(plan.slopes) else 0).with_commas()} of {wording.slate_count(lot.count)}"

  <span class="lot-use">
    if @load is none { <span class="muted">{@taken}</span> } else { <strong>{@taken}</strong> }
    <LotRows lot={lot} plan={plan} rows={@load?.all_rows() else 0} is_picked={is_picked}/>
    if @load is some(given) and plan.unmet_spares(given) is some(wanted) {
      <small class="warning">{wording.too_few_spares(given.spares, wanted)}</small>
    }
  </span>
}

// Says how many rows a lot gives or could give, or else why it can't give any.
view LotRows(lot: Lot, plan: Plan, rows: Int, is_picked: Bool) {
  live widest = widest_fitting(lot, plan.slopes)
  live possible = @widest.map(at => rows_in_lot(plan.slopes[at].measurements, lot)) else 0

  if rows > 0 and plan.slopes.size == 1 {
    <small>"{rows} of {@possible.with_noun("row", "rows")}"</small>
  } else if rows > 0 {
    <small>"{rows.with_noun("row", "rows")} in all"</small>
  } else if @possible == 0 {
    <small class={if is_picked { "warning" } else { "muted" }}>
      {why_no_rows(lot, plan.slopes)}
    </small>
  } else if not is_picked {
    <small class="muted">
      "Up to {@possible.with_noun("row", "rows")}"
      if plan.slopes.size > 1 and @widest is some(at) {
        " on {wording.slope_name(plan.slopes[at].name, at)}"
      }
    </small>
  } else if plan.uncovered_slopes().first() is some(at) {
    // It would fit a slope that's covered already, but not one that needs it.
    slope = plan.slopes[at]
    <small class="warning">
      "{why_no_rows(lot, [slope])} on {wording.slope_name(slope.name, at)}"
    </small>
  } else {
    <small class="muted">"Not needed"</small>
  }
}

// The place of the widest slope that the lot can give a row, or the first of those that tie.
fn widest_fitting(lot: Lot, slopes: [Slope]) -> Int? {
  places = List.filled_by(slopes.size, at => Int(at))
  fitting = places.filter(at => rows_in_lot(slopes[at].measurements, lot) > 0)
  fitting.max_by(at => slopes[at].measurements.width)
}

fn why_no_rows(lot: Lot, slopes: [Slope]) -> Str {
  if lot.count == 0 { return "None left" }
  is_too_short = slopes.all(slope => lot.slate.length <= slope.measurements.lap)
  if is_too_short { "Too short for the lap" } else { "Too few for a row" }
}
