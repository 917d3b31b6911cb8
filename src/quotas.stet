// How much one account may add. Anyone can join, and the server keeps every row in memory, so
// without these one roofer could fill it for everyone.
import ./state { State }

pub const most_unbought_roofs = 500
pub const most_daily_offers = 100

// A roof that's bought can't be deleted, and takes the quarry's consent, so it doesn't count.
pub fn unbought_roofs(db: State, roofer_id: Str) -> Int {
  db.roofs.count_under(roofer_id) - db.offers.count_by(it => it.buyer, roofer_id)
}

// An offer is never removed, so this counts those that are closed too.
pub fn daily_offers(db: State, roofer_id: Str, now: Moment) -> Int {
  db.offers.all_by(it => it.made).under(roofer_id).after((roofer_id, now - 24h)).count()
}
