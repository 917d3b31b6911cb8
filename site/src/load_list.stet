// Each lot once, with its slates over all the slopes and its spares, which is what the yard loads.
import ../../share/plan { Load, Plan, Slopes }
import ./plan_table { PlanTable, plan_column }
import ./warnings { SparesWarning }

pub view LoadList(plan: Plan) {
  live columns = [
    plan_column("colour", "Colour", is_numeric: false),
    plan_column("laid", "Laid"),
    plan_column("spares", "Spares"),
    plan_column("slates", "Total"),
  ]

  <section>
    <hgroup>
      <h2>"Slates for the whole roof"</h2>
      <p>
        if plan.spares_percent == 0 {
          "Spares are 0%. Nothing is added for breakage, or for a doubled row at the eaves."
        } else {
          "Spares are {plan.spares_percent}% of each lot's laid slates, rounded up. "
          "Nothing is added for a doubled row at the eaves."
        }
      </p>
    </hgroup>
    <PlanTable
      label="Slates for the whole roof"
      empty="No lot gives a row yet."
      lines={plan.loads}
      load_of={load => load}
      cost_of={load => load.cost(plan.slopes)}
      between={@columns}
      cell_of={(load, field) => cell_of(load, field, plan.slopes)}
    />
    <SparesWarning plan={plan}/>
  </section>
}

fn cell_of(load: Load, field: Str, slopes: Slopes) -> Text {
  match field {
    "colour" => load.colour.label
    "laid" => load.laid(slopes).with_commas()
    "spares" => load.spares.with_commas()
    else => load.slates(slopes).with_commas()
  }
}
