// What a sale takes from the board, which is what staff are asked about before they make it.
import ./plan { Plan }

// `slates` is all that leaves the lot, including its `spares`.
pub data SaleLine { lot: Int, slates: Int, spares: Int }

pub type Sale = List<SaleLine>

pub fn sale_of(plan: Plan) -> Sale {
  plan.loads.map(load => SaleLine {
    lot: load.lot,
    slates: load.slates(plan.slopes),
    spares: load.spares,
  })
}
