// Who may see and do what. Queries and mutations get their rows from these functions, and don't
// test the user themselves. An export that takes `Staff` is only for the quarry.
import calls
import server/backend { Staff, User }
import server/private_rows { Private }
import ../share/slates { Lot }
import ./state { Roof, State }

// ## Lots

// Everyone who is signed in sees the lots that have slates left.
pub fn board(db: State, _user: User) -> List<Lot> {
  db.lots.all().values().filter(lot => lot.count > 0)
}

pub fn sold_out_lots(db: State, _staff: Staff) -> List<Lot> {
  db.lots.all().values().filter(lot => lot.count == 0)
}

pub fn lot(db: State, number: Int) -> Lot {
  db.lots.get(number) else fail calls.not_found("There's no lot with that number.")
}

// ## Roofs

// Returns none if the roof is someone else's, even to staff.
pub fn read_roof(user: User, stored: Private<Roof>) -> Roof? {
  claim (result is not none) == (stored.owner == user.id)

  stored.read(private_rows.read_as(user.id))
}

pub fn own_roof(db: State, user: User, id: Str) -> Roof {
  if db.roofs.get((user.id, id)) is some(stored) and read_roof(user, stored) is some(roof) {
    return roof
  }

  fail calls.not_found("You have no such roof. It may have been deleted.")
}

// Each of the user's roofs and its id, newest first.
pub fn own_roofs(db: State, user: User) -> List<(Text, Roof)> {
  var roofs = List<(Text, Roof)>()
  for row in db.roofs.all().under(user.id).reversed() {
    if read_roof(user, row.value()) is some(roof) { roofs.push((row.key().1, roof)) }
  }

  roofs
}
