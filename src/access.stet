// Who may see and do what. Queries and mutations get their rows from these functions, and don't
// test the user themselves. An export that takes `Staff` is only for the quarry.
import calls
import server/backend { Staff, User }
import server/members { Members }
import server/private_rows { Private }
import ../share/slates { Lot }
import ../share/status { Status }
import ./roles { Role }
import ./rules
import ./state { Offer, Roof, State }

fn is_staff(user: User) -> Bool { user.role >= Role.staff.rank() }

pub fn is_disabled(accounts: Members, id: Str) -> Bool { accounts.get(id)?.disabled else false }

// ## Lots

// Everyone who is signed in sees the lots that have slates left.
pub fn board(db: State, _user: User) -> List<Lot> {
  db.lots.all().values().filter(lot => lot.count > 0)
}

pub fn all_lots(db: State, _staff: Staff) -> List<Lot> { db.lots.all().values() }

pub fn lot(db: State, number: Int) -> Lot {
  db.lots.get(number) else fail calls.not_found("There's no lot with that number.")
}

// ## Roofs

// Returns none if the roof is someone else's, even to staff.
pub fn read_roof(user: User, stored: Private<Roof>) -> Roof? {
  claim (result is not none) == (stored.owner == user.id)

  stored.read(private_rows.read_as(user.id))
}

pub fn own_roof(db: State, user: User, id: Str) -> Roof {
  if db.roofs.get((user.id, id)) is some(stored) and read_roof(user, stored) is some(roof) {
    return roof
  }

  fail calls.not_found("You have no such roof. It may have been deleted.")
}

pub fn may_change_roof(db: State, user: User, id: Str) -> Bool {
  // A roof is fixed while its offer is waiting or accepted, and is free again after any other end.
  claim result == (db.roofs.row((user.id, id)) is not none and rules.has_no_offer_standing(db, id))

  spec standing = db.offers.rows_with(it => it.standing, id).keys()
  prove if standing.size > 0 { rules.standing_roof(db, standing[0]) == id }
  db.roofs.has((user.id, id)) and db.offers.count_by(it => it.standing, id) == 0
}

pub fn roof_to_change(db: State, user: User, id: Str) -> Roof {
  roof = own_roof(db, user, id)
  if may_change_roof(db, user, id) { return roof }
  if latest_offer(db, user, id)?.offer.status == :accepted {
    fail calls.invalid("You've already bought the slates for this roof.")
  }

  fail calls.invalid("This roof already has an offer with the quarry. Withdraw that first.")
}

pub fn may_offer(user: User) -> Bool { not is_staff(user) }

pub fn roof_to_offer_for(db: State, user: User, id: Str) -> Roof {
  if not may_offer(user) {
    fail calls.forbidden("The quarry's own staff can't make an offer.")
  }

  roof_to_change(db, user, id)
}

// Each of the user's roofs and its id, newest first.
pub fn own_roofs(db: State, user: User) -> List<(Text, Roof)> {
  var roofs = List<(Text, Roof)>()
  for row in db.roofs.all().under(user.id).reversed() {
    if read_roof(user, row.value()) is some(roof) { roofs.push((row.key().1, roof)) }
  }

  roofs
}

// ## Offers

pub data FoundOffer { id: Text, roofer_id: Text, offer: Offer }

// Returns none unless the user made the offer, or works for the quarry.
pub fn read_offer(user: User, id: Str, stored: Private<Offer>) -> FoundOffer? {
  claim (result is not none) == (stored.owner == user.id or user.role >= Role.staff.rank())

  reader = private_rows.read_as(if is_staff(user) { stored.owner } else { user.id })
  FoundOffer { id, roofer_id: stored.owner, offer: try stored.read(reader) }
}

// The offers that the user may see, newest first. Anyone can add to these, and a request has no
// room for all their plans, so this gives ids, for the caller to open one at a time.
pub fn offer_ids(db: State, user: User) -> List<Text> {
  ids = if is_staff(user) {
    db.offers.all().keys()
  } else {
    db.offers.all_with_key(it => it.roofer, user.id).keys()
  }

  ids.reversed()
}

pub fn offer(db: State, user: User, id: Str) -> FoundOffer {
  if db.offers.get(id) is some(stored) and read_offer(user, id, stored) is some(found) {
    return found
  }

  fail calls.not_found("You have no such offer.")
}

pub fn latest_offer(db: State, user: User, roof_id: Str) -> FoundOffer? {
  newest = db.offers.all_with_key(it => it.roof, roof_id).reversed().limit(1).keys()
  offer(db, user, try newest.first())
}

pub type OfferAction = withdraw | answer

// Returns why the user may not do this to an offer, or none if they may. The page shows a button
// only where this allows it.
pub fn offer_refusal(user: User, found: FoundOffer, action: OfferAction) -> Str? {
  offer_rules(action, found.roofer_id == user.id, is_staff(user), found.offer.status)
}

// The first row that matches wins.
table offer_rules(action: OfferAction, is_own: Bool, is_staff: Bool, status: Status) -> Str? {
  :withdraw | false | _     | _          => "Only the roofer who made an offer can withdraw it."
  :answer   | _     | false | _          => "Only the quarry can answer an offer."
  :answer   | true  | _     | _          => "You can't answer your own offer."
  _         | _     | _     | :accepted  => "This offer has already been accepted."
  _         | _     | _     | :declined  => "This offer has already been declined."
  _         | _     | _     | :withdrawn => "This offer has been withdrawn."
  _         | _     | _     | :waiting   => none
}

pub fn offer_to(db: State, user: User, id: Str, action: OfferAction) -> FoundOffer {
  // The rules about closing an offer are proved from this.
  claim if succeeds {
    result.id == id
      and db.offers.row(id) == Private(result.roofer_id, result.offer)
      and result.offer.status is :waiting
  }

  found = offer(db, user, id)
  if offer_refusal(user, found, action) is some(reason) { fail calls.forbidden(reason) }
  found
}

// The waiting offers that the user could answer, oldest first.
pub fn offer_ids_to_answer(db: State, user: User) -> List<Text> {
  if not is_staff(user) { return [] }
  own = Set.of(db.offers.all_with_key(it => it.roofer, user.id).keys())
  db.offers.all_by(it => it.waiting).keys().filter(id => not own.has(id))
}

// Those of them whose roofer is disabled.
pub fn disabled_offer_ids(db: State, user: User, accounts: Members) -> List<Text> {
  offer_ids_to_answer(db, user).filter(id => {
    db.offers.read(id, stored => is_disabled(accounts, stored.owner)) == true
  })
}

pub fn waiting_offer_ids(db: State, user: User, roofer_id: Str) -> List<Text> {
  claim succeeds == (user.role >= Role.staff.rank())
  claim if succeeds {
    every id: Text {
      result.has(id) == rules.is_waiting_offer_of(db, roofer_id, id)
    }
  }

  roles.check_at_least(user.role, :staff)
  db.offers.all_with_key(it => it.waiting_roofer, roofer_id).keys()
}
