// A roof remembers its lots by number, so that its plan follows the board as that changes.
import ./laying { Choice }
import ./plan { Plan, RowCount, Slopes }
import ./slates { Lot }
import ./spares { SparesPercent }

pub data Pick { lot: Int, row_limit: RowCount? = none }

pub fn pick_of(picks: [Pick], lot: Int) -> Pick? { picks.first_where(pick => pick.lot == lot) }

// Each pick with its lot, leaving out any that isn't among `lots`.
pub fn chosen(picks: [Pick], lots: [Lot]) -> List<Choice> {
  picks.filter_map(pick => {
    lot = try lots.first_where(it => it.number == pick.lot)
    Choice { lot, row_limit: pick.row_limit }
  })
}

// Lays those of `lots` that are picked.
pub fn plan_for(slopes: Slopes, picks: [Pick], lots: [Lot], spares_percent: SparesPercent) -> Plan {
  laying.lay(slopes, chosen(picks, lots), spares_percent)
}
