// The quarry's answers to offers. An offer's terms never change, so its id says all that staff saw.
import server/backend { Tx, User }
import server/private_rows { Private }
import ../share/slates { Note }
import ./access
import ./state { Offer, State }
import ./stock

// The stock is tested and taken in one transaction, so of two offers for the same slates, the one
// that's accepted second fails.
export mutation accept(user: User, edit db: State, edit tx: Tx, id: Text, reply: Note) {
  found = access.offer_to(db, user, id, :answer)
  stock.take_slates(edit db, found.offer.terms.plan)
  accepted = Offer { ..found.offer, status: :accepted, reply, closed_at: tx.now }
  db.offers.put(id, Private(found.roofer_id, accepted))
}

export mutation decline(user: User, edit db: State, edit tx: Tx, id: Text, reply: Note) {
  found = access.offer_to(db, user, id, :answer)
  declined = Offer { ..found.offer, status: :declined, reply, closed_at: tx.now }
  db.offers.put(id, Private(found.roofer_id, declined))
}
