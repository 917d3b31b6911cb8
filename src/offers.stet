// A roofer's offers for the slates of a roof.
import calls { Seen }
import fields
import server/backend { Request, Tx, User }
import server/private_rows { Private }
import ../share/plan { Plan }
import ../share/slates { Amount, Note, Pounds }
import ../share/status { Status }
import ./access { FoundOffer }
import ./account
import ./quotas
import ./roles { Role }
import ./roofs
import ./rules { saved_offer, saved_roof }
import ./state { Offer, State, Terms, database }
import ./stock { Summary, Warning }

// An offer, as a line in a list.
pub data ListedOffer {
  key id: Text,
  roofer: Text,
  roof_name: Text,
  slates: Int,
  list_price: Pounds,
  list_price_today: Pounds?,
  amount: Pounds,
  made_at: Moment,
  status: Status,
  is_short: Bool,
  has_changed_colour: Bool,
}

pub ListedOffer is fields.Fields

// What has happened to an offer's lots since it was made. `list_price_today` is none unless a price
// has changed.
pub data Warnings {
  shortages: List<Warning> = [],
  colours: List<Warning> = [],
  prices: List<Warning> = [],
  list_price_today: Pounds? = none,
}

pub data ShownOffer {
  id: Text,
  roofer: Text,
  terms: Terms,
  status: Status,
  reply: Text,
  closed_at: Moment?,
  warnings: Warnings,
  rivals: List<ListedOffer>,
  may_withdraw: Bool,
  may_answer: Bool,
  may_revise_roof: Bool,
}

// Once an offer is closed, it no longer matters what's in the yard.
fn warnings_for(db: State, offer: Offer) -> Warnings {
  if offer.status is not :waiting { return Warnings {} }
  plan = offer.terms.plan
  Warnings {
    shortages: stock.shortages(db, plan),
    colours: stock.colour_changes(db, plan),
    prices: stock.price_changes(db, plan),
    list_price_today: stock.summary(db, plan).list_price_today,
  }
}

fn listed(db: State, found: FoundOffer) -> ListedOffer {
  terms = found.offer.terms
  Summary { is_short, has_changed_colour, list_price_today } = if found.offer.status is :waiting {
    stock.summary(db, terms.plan)
  } else {
    Summary {}
  }

  ListedOffer {
    id: found.id,
    roofer: account.name_of(db, found.roofer_id),
    roof_name: terms.roof_name,
    slates: terms.plan.slates(),
    list_price: terms.plan.list_price(),
    list_price_today,
    amount: terms.amount,
    made_at: terms.made_at,
    status: found.offer.status,
    is_short,
    has_changed_colour,
  }
}

// The offers that accepting this one would leave short, of those that the user could answer.
fn rivals_of(db: State, user: User, found: FoundOffer) -> List<ListedOffer> {
  if found.offer.status is not :waiting { return [] }
  access.offer_ids_to_answer(db, user).filter_map(id => {
    other = access.offer(db, user, id)
    is_rival =
      id != found.id and stock.are_rivals(db, found.offer.terms.plan, other.offer.terms.plan)
    if is_rival { listed(db, other) } else { none }
  })
}

pub fn shown(db: State, user: User, found: FoundOffer) -> ShownOffer {
  Offer { terms, status, reply, closed_at } = found.offer
  ShownOffer {
    id: found.id,
    roofer: account.name_of(db, found.roofer_id),
    terms,
    status,
    reply,
    closed_at,
    warnings: warnings_for(db, found.offer),
    rivals: rivals_of(db, user, found),
    may_withdraw: access.offer_refusal(user, found, :withdraw) is none,
    may_answer: access.offer_refusal(user, found, :answer) is none,
    may_revise_roof: access.may_change_roof(db, user, found.offer.terms.roof_id),
  }
}

export query one(user: User, db: State, id: Text) -> ShownOffer {
  shown(db, user, access.offer(db, user, id))
}

// Gives the newest first.
export query list(user: User, db: State) -> List<ListedOffer> {
  access.offer_ids(db, user).map(id => listed(db, access.offer(db, user, id)))
}

export query count_to_answer(user: User, db: State) -> Int {
  access.offer_ids_to_answer(db, user).size
}

// How many offers would be declined if this roofer were disabled.
export query count_waiting(user: User, db: State, roofer_id: Text) -> Int {
  access.waiting_offer_ids(db, user, roofer_id).size
}

// The ids of the offers that the user could answer, whose roofer is disabled. A query that reads
// the accounts is run again every two seconds, so this is kept out of `one` and `list`.
export query of_disabled_roofers(user: User, request: Request) -> List<Text> {
  accounts = database.members()
  database.read(request, db => access.disabled_offer_ids(db, user, accounts))
}

// The server lays the roof itself. `seen` is only compared with that, so that the roofer isn't
// held to slates that they didn't see. Returns the offer's id.
export mutation make(
  user: User,
  edit db: State,
  edit tx: Tx,
  roof_id: Text,
  seen: Seen<Plan>,
  amount: Amount,
  message: Note,
) -> Text {
  // A roofer who is within their quota is only refused if the roof isn't theirs, has an offer
  // standing, has no rows, or isn't laid as they saw it.
  claim if user.role < Role.staff.rank()
      and quotas.daily_offers(old db, user.id, old tx.now) < quotas.most_daily_offers
      and saved_roof(old db, user.id, roof_id) is some(saved)
      and rules.has_no_offer_standing(old db, roof_id)
      and roofs.current_plan(old db, saved) returns plan
      and not plan.loads.is_empty()
      and seen.check_unchanged(plan) succeeds {
    succeeds
  }

  claim if succeeds {
    saved_offer(db, result)?.terms is some(saved)
      and saved.roof_id == roof_id
      and saved.plan == seen.value
      and saved.amount == amount
  }

  roof = access.roof_to_offer_for(db, user, roof_id)
  quotas.check_room_for_offer(db, user.id, tx.now)
  laid = roofs.current_plan(db, roof)
  seen.check_unchanged(
    laid,
    message: "The slates for this roof have changed. Check them, and send the offer again.",
  )
  if laid.loads.is_empty() {
    fail calls.invalid("Choose a lot that gives at least one row.")
  }

  email = tx.members.get(user.id)?.name else panic("the caller has an account")
  terms = Terms {
    roof_id,
    roof_name: roof.name,
    plan: laid,
    amount,
    message,
    email,
    made_at: tx.now,
  }

  id = tx.new_id()
  db.offers.insert(id, Private(user.id, Offer { terms }))
  id
}

// An offer's terms never change, so its id says all that the roofer saw.
export mutation withdraw(user: User, edit db: State, edit tx: Tx, id: Text) {
  claim succeeds
    == ((old db).offers.row(id)?.owner == user.id and saved_offer(old db, id)?.status == :waiting)
  claim if succeeds { saved_offer(db, id)?.status == :withdrawn }
  claim db.offers.differs_only_at(old db.offers, id)

  found = access.offer_to(db, user, id, :withdraw)
  db.offers.put(id, Private(found.roofer_id, Offer {
    ..found.offer,
    status: :withdrawn,
    closed_at: tx.now,
  }))
}
