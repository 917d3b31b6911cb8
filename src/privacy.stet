// Proves that a reply or a refusal doesn't give away someone else's roof or offer. Nothing calls
// this code. A proof can't follow a walk of a table that has changed, so access.tests has the rest.
import server/backend { Tx, User }
import server/members { Members }
import server/private_rows { Private }
import ../share/sale { Sale }
import ../share/slates { Lot, Note }
import ./access
import ./answers
import ./lots
import ./offers { ListedOffer, ShownOffer }
import ./roles { Role }
import ./roofs { Planner }
import ./state { Roof, State }

type Outcome<T, E> = replied(T) | refused(E)

fn outcome<T, E>(f: fn() -> T fails E) -> Outcome<T, E> {
  :replied(f() catch failure { return :refused(failure) })
}

// Every query that reads a lot, a roof or an offer, but for roofs.list and the staff's
// lots.all. Add a case for each new one.
pub type Query =
  | board
  | planner(id: Text)
  | offer(id: Text)
  | offers
  | count_to_answer
  | count_waiting(roofer_id: Text)
  | of_disabled_roofers(Members)

type Reply =
  | board(List<Lot>)
  | planner(Planner)
  | offer(ShownOffer)
  | offers(List<ListedOffer>)
  | count(Int)
  | ids(List<Text>)

fn reply_to(user: User, db: State, asked: Query) -> Reply {
  match asked {
    :board => :board(lots.board(user, db))
    :planner(id) => :planner(roofs.planner(user, db, id))
    :offer(id) => :offer(offers.one(user, db, id))
    :offers => :offers(offers.list(user, db))
    :count_to_answer => :count(offers.count_to_answer(user, db))
    :count_waiting(roofer_id) => :count(offers.count_waiting(user, db, roofer_id))
    :of_disabled_roofers(accounts) => :ids(access.disabled_offer_ids(db, user, accounts))
  }
}

// Adding, changing or deleting a roof makes no difference to anyone else, even on the staff.
pub fn others_roof_changes_no_reply(
  edit db: State,
  user: User,
  asked: Query,
  key: (Text, Text),
  changed: Private<Roof>?,
) -> ProofOnly<Bool> fails nothing {
  claim result

  if key.0 == user.id { return proof_only(true) }
  before = outcome(() => reply_to(user, db, asked))
  if changed is some(roof) { db.roofs.put(key, roof) } else { db.roofs.remove(key) }
  after = outcome(() => reply_to(user, db, asked))
  proof_only(identical(before, after))
}

// Every export that takes an offer's id.
pub type Attempt = open | withdraw | accept(Sale, Note) | decline(Note)

fn attempt(user: User, edit db: State, edit tx: Tx, id: Text, tried: Attempt) {
  match tried {
    :open => _ = offers.one(user, db, id)
    :withdraw => offers.withdraw(user, edit db, edit tx, id)
    :accept(asked, reply) => answers.accept(user, edit db, edit tx, id, asked, reply)
    :decline(reply) => answers.decline(user, edit db, edit tx, id, reply)
  }
}

// A roofer who tries another's offer is refused just as if there were no such offer.
pub fn others_offer_seems_missing(
  edit db: State,
  edit tx: Tx,
  user: User,
  id: Text,
  tried: Attempt,
) -> ProofOnly<Bool> fails nothing {
  claim result

  if user.role >= Role.staff.rank() or db.offers.get(id)?.owner == user.id {
    return proof_only(true)
  }

  var without = copy db, other_tx = copy tx

  // allow(lost-edit): this is a dry run
  without.offers.remove(id)
  if_there = outcome(() => attempt(user, edit db, edit tx, id, tried))

  // allow(lost-edit): so is this
  if_missing = outcome(() => attempt(user, edit without, edit other_tx, id, tried))
  proof_only(if_there is :refused(_) and identical(if_there, if_missing))
}
