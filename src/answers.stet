// The quarry's answers to offers.
import calls
import server/backend { Tx, User }
import server/private_rows { Private }
import ../share/sale { Sale, sale_of }
import ../share/slates { Note }
import ../share/status { Status }
import ./access { FoundOffer }
import ./answer_mail
import ./roles { Role }
import ./rules { saved_offer }
import ./state { Offer, State }
import ./stock

// Whether the user is on the staff, and the offer is someone else's and is waiting.
spec fn may_answer(db: State, user: User, id: Str) -> Bool {
  user.role >= Role.staff.rank()
    and db.offers.row(id)?.owner != user.id
    and saved_offer(db, id)?.status == :waiting
}

// Whether each of the offer's lots has enough slates, of the colour that was offered for.
spec fn is_in_stock(db: State, id: Str) -> Bool {
  saved_offer(db, id)?.terms.plan is some(plan) and every load in plan.loads {
    db.lots.row(load.lot) is some(lot)
      and load.slates(plan.slopes) <= lot.count
      and lot.colour == load.colour
  }
}

spec fn has_disabled_roofer(db: State, tx: Tx, id: Str) -> Bool {
  db.offers.row(id) is some(stored) and tx.members.get(stored.owner)?.disabled == true
}

// Whether each lot has lost just the slates that `sale` gives for it, and no other lot has changed.
spec fn is_all_that_left(sale: Sale, before: State, after: State) -> Bool {
  (every line in sale {
    before.slates_left(line.lot) - after.slates_left(line.lot) == line.slates
  })
    and every number: Int {
      sale.any(line => line.lot == number)
        or identical(after.lots.row(number), before.lots.row(number))
    }
}

// The account and the stock are tested in the transaction that takes the slates, so of two offers
// for the same slates, the one that's accepted second fails. An offer's terms never change, but a
// page from another release may count them differently, so it sends what it `asked` staff about.
export mutation accept(
  user: User,
  edit db: State,
  edit tx: Tx,
  id: Text,
  asked: Sale,
  reply: Note,
) {
  // A sale takes exactly the slates that staff were asked about, or nothing.
  claim if succeeds { is_all_that_left(asked, old db, db) }
  claim succeeds
    == (may_answer(old db, user, id)
      and saved_offer(old db, id) is some(offer)
      and asked == sale_of(offer.terms.plan)
      and is_in_stock(old db, id)
      and not has_disabled_roofer(old db, old tx, id))
  claim if succeeds {
    saved_offer(db, id) is some(saved) and saved.status is :accepted and saved.reply == reply
  }

  claim if fails { identical(db, old db) and answer_mail.queue never called }

  found = access.offer_to(db, user, id, :answer)
  if asked != sale_of(found.offer.terms.plan) {
    fail calls.invalid(
      "Nothing was sold. This page shows other slates than the offer's. Reload it."
    )
  }

  if access.is_disabled(tx.members, found.roofer_id) {
    fail calls.invalid("Nothing was sold. The roofer's account is disabled.")
  }

  stock.take_slates(edit db, found.offer.terms.plan)
  save_answer(edit db, edit tx, found, :accepted, reply)
}

export mutation decline(user: User, edit db: State, edit tx: Tx, id: Text, reply: Note) {
  claim succeeds == may_answer(old db, user, id)
  claim if succeeds {
    saved_offer(db, id) is some(saved) and saved.status is :declined and saved.reply == reply
  }

  claim db.offers.differs_only_at(old db.offers, id)

  found = access.offer_to(db, user, id, :answer)
  save_answer(edit db, edit tx, found, :declined, reply)
}

// Whether the offer has been declined with the reply for a disabled account, and is otherwise as it
// was.
pub spec fn is_declined_on_disabling(before: State, after: State, id: Str) -> Bool {
  saved_offer(before, id) is some(was)
    and saved_offer(after, id) is some(now)
    and after.offers.row(id)?.owner == before.offers.row(id)?.owner
    and identical(now.terms, was.terms)
    and now.status is :declined
    and now.reply == "This account was disabled."
}

// Declines every waiting offer of a roofer who is being disabled, and mails them nothing.
pub fn decline_all(user: User, edit db: State, now: Moment, roofer_id: Str) {
  claim if succeeds {
    every id: Text {
      if rules.is_waiting_offer_of(old db, roofer_id, id) {
        is_declined_on_disabling(old db, db, id)
      } else {
        identical(db.offers.row(id), old db.offers.row(id))
      }
    }
  }

  claim identical(db.lots, old db.lots) and identical(db.roofs, old db.roofs)

  reply: Note = "This account was disabled."
  ids = access.waiting_offer_ids(db, user, roofer_id)
  for done, id in ids {
    invariant every other: Text {
      if ids[..done].has(other) {
        is_declined_on_disabling(old db, db, other)
      } else {
        identical(db.offers.row(other), old db.offers.row(other))
      }
    }

    found = access.offer_to(db, user, id, :answer)
    declined = Offer { ..found.offer, status: :declined, reply, closed_at: now }
    db.offers.put(id, Private(found.roofer_id, declined))
    prove is_declined_on_disabling(old db, db, id)
  }
}

fn save_answer(edit db: State, edit tx: Tx, found: FoundOffer, status: Status, reply: Note) {
  // The rules about a sale are proved from these, and the search for those is lost without them.
  claim identical(db.lots, old db.lots) and db.offers.differs_only_at(old db.offers, found.id)
  claim db.offers.row(found.id)?.owner == found.roofer_id
  claim saved_offer(db, found.id) is some(saved)
    and identical(saved.terms, found.offer.terms)
    and saved.status == status

  answered = Offer { ..found.offer, status, reply, closed_at: tx.now }
  answer_mail.queue(edit tx, found.id, found.roofer_id, answered)
  db.offers.put(found.id, Private(found.roofer_id, answered))
}
