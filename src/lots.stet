// The surplus board, and what the quarry's staff do to it.
import calls { Edit }
import server/backend { Staff, User }
import ../share/slates { Lot, LotDetails, Slate }
import ./access
import ./state { State }

export query board(user: User, db: State) -> List<Lot> { access.board(db, user) }

// This has the lots that are off the board too.
export query all(staff: Staff, db: State) -> List<Lot> { access.all_lots(db, staff) }

// Returns the new lot's number.
export mutation add(_: Staff, edit db: State, slate: Slate, details: LotDetails) -> Int {
  claim if details.count > 0 {
    succeeds
      and db.lots.row(result) is some(listed)
      and listed.slate == slate
      and listed.count == details.count
      and listed.price == details.price
  }

  if details.count == 0 {
    fail calls.invalid("A new lot needs at least one slate.", field: "count")
  }

  number = db.lots.size() + 1  // No lot is ever removed, so this number is new.
  db.add_lot(Lot(number, slate, details))
  number
}

// The Edit is refused if a sale has changed the count since the form began. Otherwise, a new price
// would put the slates that were sold back on the board.
export mutation update(
  _: Staff,
  edit db: State,
  number: Int,
  change: Edit<LotDetails>,
) -> LotDetails {
  claim if succeeds {
    (old db).lots.row(number) is some(was)
      and change.over(was.details()) returns typed
      and db.lots.row(number) is some(now)
      and now.count == typed.count
      and now.price == typed.price
  }

  claim db.lots.differs_only_at(old db.lots, number)

  saved = access.lot(db, number)
  details = change.over(saved.details())
  db.put_lot(number, Lot(number, saved.slate, details))
  details
}
