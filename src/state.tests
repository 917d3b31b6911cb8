// These tests break each rule in `State.rules` on purpose. The mutations never do, so nothing else
// would notice if a rule were weakened or removed.
import ../share/plan { Band }
import ../share/slates { Slate }

const duchess = Lot {
  number: 1,
  slate: Slate { length: 600, width: 300 },
  name: "Duchess",
  colour: :heather,
  count: 100,
  price: 4.00,
}

const shed = Roof {
  name: "Shed",
  measurements: Measurements { width: 3_000, height: 2_000, lap: 100 },
}

// Three rows of ten slates, for Ann's porch.
const terms = Terms {
  roof_id: "porch",
  roof_name: "Porch",
  plan: Plan { roof: shed.measurements, bands: [Band(duchess, 3)] },
  amount: 100.00,
  message: "",
  email: "ann@example.com",
  made_at: Moment.epoch(),
}

fn offer_by(roofer_id: Str, status: Status, roof_id: Str = "porch") -> Private<Offer> {
  Private(roofer_id, Offer { terms: Terms { ..terms, roof_id }, status })
}

// Sam is on the quarry's staff, and everyone else is a roofer.
fn is_allowed(user_id: Str, make_edit: fn(edit State)) -> Bool {
  var before = State {}
  before.lots.insert(1, duchess)
  before.lots.insert(2, Lot { ..duchess, number: 2 })
  before.roofs.insert(("ann", "shed"), Private("ann", shed))
  before.roofs.insert(("ann", "porch"), Private("ann", shed))
  before.offers.insert("waiting", offer_by("ann", :waiting))
  before.offers.insert("declined", offer_by("ann", :declined, roof_id: "shed"))
  before.offers.insert("sam's", offer_by("sam", :waiting, roof_id: "hut"))
  before.offers.insert("rival", offer_by("bo", :waiting, roof_id: "forge"))
  role: Role = if user_id == "sam" { :staff } else { :roofer }
  var after = copy before, tx = saved_state.fake_tx(user_id, Moment.epoch(), role.rank())
  make_edit(edit after)
  saved_state.run_rules(before, after, edit tx)
  tx.broken_rule is none
}

test "only staff can set someone else's name" {
  expect is_allowed(each("ann", "sam"), db => db.names.put("ann", "Ann"))
  expect not is_allowed("bo", db => db.names.put("ann", "Ann"))
}

test "only staff list a lot or change one" {
  lot = Lot { ..duchess, number: each(1, 3), price: 0.01 }
  expect is_allowed("sam", db => db.lots.put(lot.number, lot))
  expect not is_allowed("ann", db => db.lots.put(lot.number, lot))
}

test "a lot is never removed, and keeps its slate size" {
  shorter = Lot { ..duchess, slate: Slate { length: 500, width: 300 } }
  expect not is_allowed("sam", db => db.lots.put(1, shorter))
  expect not is_allowed("sam", db => db.lots.remove(1))
}

test "only its roofer changes a roof" {
  expect is_allowed("ann", db => db.roofs.put(("ann", "barn"), Private("ann", shed)))
  expect is_allowed("ann", db => db.roofs.remove(("ann", "shed")))
  expect not is_allowed(each("bo", "sam"), db => db.roofs.remove(("ann", "shed")))
  expect not is_allowed("bo", db => db.roofs.put(("ann", "shed"), Private("bo", shed)))
  expect not is_allowed("bo", db => db.roofs.put(("bo", "shed"), Private("ann", shed)))
}

test "a roof stays as it is while its offer stands" {
  expect not is_allowed("ann", db => db.roofs.remove(("ann", "porch")))
}

test "an offer keeps its terms, and is closed only once" {
  cheaper = Private("ann", Offer { terms: Terms { ..terms, amount: 1.00 } })
  expect not is_allowed("ann", db => db.offers.put("waiting", cheaper))
  expect not is_allowed("bo", db => db.offers.put("waiting", offer_by("bo", :waiting)))
  expect not is_allowed("ann", db => db.offers.remove("waiting"))
  reopened = offer_by("ann", each(:waiting, :withdrawn), roof_id: "shed")
  expect not is_allowed("ann", db => db.offers.put("declined", reopened))
}

test "a roofer makes and withdraws an offer, and other staff answer it" {
  user = each("ann", "bo", "sam")
  expect is_allowed(user, db => db.offers.put("new", offer_by("ann", :waiting, roof_id: "shed")))
    == (user == "ann")
  expect is_allowed(user, db => db.offers.put("waiting", offer_by("ann", :withdrawn)))
    == (user == "ann")
  expect is_allowed(user, db => db.offers.put("waiting", offer_by("ann", :declined)))
    == (user == "sam")
  expect not is_allowed(
    "sam",
    db => db.offers.put("new", offer_by("sam", :waiting, roof_id: "barn")),
  )
  expect not is_allowed(
    "sam",
    db => db.offers.put("sam's", offer_by("sam", :declined, roof_id: "hut")),
  )
}

fn accept(edit db: State, slates_taken: Int) {
  db.offers.put("waiting", offer_by("ann", :accepted))
  db.lots.put(1, Lot { ..duchess, count: 100 - slates_taken })
}

test "accepting an offer takes all its slates together" {
  expect is_allowed("sam", db => accept(edit db, 30))
  expect not is_allowed("sam", db => accept(edit db, each(0, 29, 31)))
  expect not is_allowed("sam", db => {
    accept(edit db, 0)
    db.lots.put(2, Lot { ..duchess, number: 2, count: 70 })
  })
}

test "a sale changes no other offer or lot" {
  expect not is_allowed("sam", db => {
    accept(edit db, 30)
    db.lots.put(2, Lot { ..duchess, number: 2, count: 70 })
  })

  expect not is_allowed("sam", db => {
    accept(edit db, 30)
    db.offers.put("rival", offer_by("bo", :accepted, roof_id: "forge"))
  })
}
