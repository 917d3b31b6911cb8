// A roof remembers its lots by number, so that its plan follows the board as that changes.
import ./laying { Choice }
import ./plan { Measurements, Plan, RowCount }
import ./slates { Lot }

pub data Pick { lot: Int, row_limit: RowCount? = none }

pub fn pick_of(picks: [Pick], lot: Int) -> Pick? { picks.first_where(pick => pick.lot == lot) }

// Lays those of `lots` that are picked.
pub fn plan_for(roof: Measurements, picks: [Pick], lots: [Lot]) -> Plan {
  choices = lots.filter_map(lot => {
    pick = try pick_of(picks, lot.number)
    Choice { lot, row_limit: pick.row_limit }
  })

  laying.lay(roof, choices)
}
