// The quarry's answers to offers. An offer's terms never change, so its id says all that staff saw.
import server/backend { Tx, User }
import server/private_rows { Private }
import ../share/slates { Note }
import ./access { FoundOffer }
import ./answer_mail
import ./state { Offer, State, Status }
import ./stock

// The stock is tested and taken in one transaction, so of two offers for the same slates, the one
// that's accepted second fails.
export mutation accept(user: User, edit db: State, edit tx: Tx, id: Text, reply: Note) {
  found = access.offer_to(db, user, id, :answer)
  stock.take_slates(edit db, found.offer.terms.plan)
  save_answer(edit db, edit tx, found, :accepted, reply)
}

export mutation decline(user: User, edit db: State, edit tx: Tx, id: Text, reply: Note) {
  found = access.offer_to(db, user, id, :answer)
  save_answer(edit db, edit tx, found, :declined, reply)
}

fn save_answer(edit db: State, edit tx: Tx, found: FoundOffer, status: Status, reply: Note) {
  answered = Offer { ..found.offer, status, reply, closed_at: tx.now }
  answer_mail.queue(edit tx, found.id, found.roofer_id, answered)
  db.offers.put(found.id, Private(found.roofer_id, answered))
}
