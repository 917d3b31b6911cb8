// What a sale takes from the board, which is what staff are asked about before they make it.
import ./plan { Plan, slates_on }

// `slates` is all that leaves the lot, including its `spares`.
pub data SaleLine { lot: Int, slates: Int, spares: Int }

pub type Sale = List<SaleLine>

pub fn sale_of(plan: Plan) -> Sale {
  claim result.size == plan.loads.size and every at, load in plan.loads {
    result[at].lot == load.lot
      and result[at].spares == load.spares
      and result[at].slates == slates_on(load, plan.slopes, plan.slopes.size) + load.spares
  }

  plan.loads.map(load => SaleLine {
    lot: load.lot,
    slates: load.slates(plan.slopes),
    spares: load.spares,
  })
}
