// The surplus board, and what the quarry's staff do to it.
import calls
import server/backend { Staff, User }
import ../share/slates { Colour, Lot, Name, Note, Price, Slate, SlateCount }
import ./access
import ./state { State }

// What the quarry says about a lot, apart from the size of its slates.
pub data Details { name: Name, colour: Colour, count: SlateCount, price: Price, note: Note = "" }

fn Details.lot(self, number: Int, slate: Slate) -> Lot {
  Lot { number, slate, name: @name, colour: @colour, count: @count, price: @price, note: @note }
}

export query board(user: User, db: State) -> List<Lot> { access.board(db, user) }

// Returns the new lot's number.
export mutation add(_: Staff, edit db: State, slate: Slate, details: Details) -> Int {
  if details.count == 0 {
    fail calls.invalid("A new lot needs at least one slate.", field: "count")
  }

  number = db.lots.size() + 1  // No lot is ever removed, so this number is new.
  db.lots.insert(number, details.lot(number, slate))
  number
}
