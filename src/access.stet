// Who may see and do what. Queries and mutations get their rows from these functions, and don't
// test the user themselves. An export that takes `Staff` is only for the quarry.
import calls
import server/backend { Staff, User }
import ../share/slates { Lot }
import ./state { State }

// Everyone who is signed in sees the lots that have slates left.
pub fn board(db: State, _user: User) -> List<Lot> {
  db.lots.all().values().filter(lot => lot.count > 0)
}

pub fn sold_out_lots(db: State, _staff: Staff) -> List<Lot> {
  db.lots.all().values().filter(lot => lot.count == 0)
}

pub fn lot(db: State, number: Int) -> Lot {
  db.lots.get(number) else fail calls.not_found("There's no lot with that number.")
}
