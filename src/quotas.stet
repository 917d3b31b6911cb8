// How much one account may add. Anyone can join, and the server keeps every row in memory, so
// without these one roofer could fill it for everyone.
import calls
import ./state { State }

pub const most_unbought_roofs = 500
pub const most_daily_offers = 100

// A roof that's bought can't be deleted, and takes the quarry's consent, so it doesn't count.
pub fn unbought_roofs(db: State, roofer_id: Str) -> Int {
  db.roofs.count_under(roofer_id) - db.offers.count_by(it => it.buyer, roofer_id)
}

// An offer is never removed, so this counts those that are closed too.
pub fn daily_offers(db: State, roofer_id: Str, now: Moment) -> Int {
  db.offers.all_by(it => it.made).under(roofer_id).after((roofer_id, now - 24h)).count()
}

pub fn check_room_for_roof(db: State, roofer_id: Str) {
  if unbought_roofs(db, roofer_id) >= most_unbought_roofs {
    fail calls.invalid(
      "You have {most_unbought_roofs} roofs that you haven't bought slates for. Delete one first."
    )
  }
}

pub fn check_room_for_offer(db: State, roofer_id: Str, now: Moment) {
  if daily_offers(db, roofer_id, now) >= most_daily_offers {
    fail calls.invalid(
      "You've made {most_daily_offers} offers in the last 24 hours. Try again tomorrow."
    )
  }
}
