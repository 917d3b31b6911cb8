// These tests break each rule in `State.rules` on purpose. The mutations never do, so nothing else
// would notice if a rule were weakened or removed. Each names the rule that it expects to break, so
// that another can't stand in for it.
import ../share/plan { Load, Measurements, Slope }
import ../share/sharing { RowCountOrZero }
import ../share/slates { Colour, Slate }

const duchess = Lot {
  number: 1,
  slate: Slate { length: 600, width: 300 },
  name: "Duchess",
  colour: :heather,
  count: 100,
  price: 4.00,
}

const shed = Roof {
  name: "Shed",
  slopes: one_slope(Measurements { width: 3_000, height: 2_000, lap: 100 }),
  picks: [Pick { lot: 1, row_limit: 3 }],
}

// Three rows of ten slates, for Ann's porch.
const terms = Terms {
  roof_id: "porch",
  roof_name: "Shed",
  plan: Plan { slopes: shed.slopes, loads: [Load(duchess, [3], 0)] },
  amount: 100.00,
  message: "",
  email: "ann@example.com",
  made_at: Moment.epoch(),
}

fn offer_by(roofer_id: Str, status: Status, roof_id: Str = "porch") -> Private<Offer> {
  Private(roofer_id, Offer { terms: Terms { ..terms, roof_id }, status })
}

// Sam is on the quarry's staff, and everyone else is a roofer. Returns the first rule that the edit
// breaks.
fn broken_rule(user_id: Str, make_edit: fn(edit State)) -> Text? {
  broken_rule_among(State {}, user_id, make_edit)
}

// The same, with more rows to begin with.
fn broken_rule_among(take before: State, user_id: Str, make_edit: fn(edit State)) -> Text? {
  if not before.lots.has(1) { before.lots.insert(1, duchess) }
  before.lots.insert(2, Lot { ..duchess, number: 2 })
  before.roofs.insert(("ann", "shed"), Private("ann", shed))
  before.roofs.insert(("ann", "porch"), Private("ann", shed))
  before.roofs.insert(("ann", "bare"), Private("ann", Roof { ..shed, picks: [] }))
  before.roofs.insert(("ann", "chapel"), Private("ann", shed))
  before.roofs.insert(("bo", "forge"), Private("bo", shed))
  before.roofs.insert(("sam", "barn"), Private("sam", shed))
  before.offers.insert("waiting", offer_by("ann", :waiting))
  before.offers.insert("declined", offer_by("ann", :declined, roof_id: "shed"))
  before.offers.insert("sold", offer_by("ann", :accepted, roof_id: "chapel"))
  before.offers.insert("sam's", offer_by("sam", :waiting, roof_id: "hut"))
  before.offers.insert("rival", offer_by("bo", :waiting, roof_id: "forge"))
  role: Role = if user_id == "sam" { :staff } else { :roofer }
  var after = copy before, tx = saved_state.fake_tx(user_id, Moment.epoch(), role.rank())
  make_edit(edit after)
  saved_state.run_rules(before, after, edit tx)
  tx.broken_rule.map(rule => "{rule.text()}")
}

fn is_allowed(user_id: Str, make_edit: fn(edit State)) -> Bool {
  broken_rule(user_id, make_edit) is none
}

test "only staff can set someone else's name" {
  expect is_allowed(each("ann", "sam"), db => db.names.put("ann", "Ann"))
  expect broken_rule("bo", db => db.names.put("ann", "Ann"))
    == "only staff can set someone else's name"
}

test "only staff list a lot or change one" {
  lot = Lot { ..duchess, number: each(1, 3), price: 0.01 }
  expect is_allowed("sam", db => db.lots.put(lot.number, lot))
  expect broken_rule("ann", db => db.lots.put(lot.number, lot))
    == "only staff list a lot or change one"
}

test "a lot is never removed, and keeps its slate size" {
  rule = "a lot is never removed, and keeps its slate size"
  shorter = Lot { ..duchess, slate: Slate { length: 500, width: 300 } }
  expect broken_rule("sam", db => db.lots.put(1, shorter)) == rule
  expect broken_rule("sam", db => db.lots.remove(1)) == rule
}

test "only its roofer changes a roof" {
  rule = "only its roofer changes a roof"
  expect is_allowed("ann", db => db.roofs.put(("ann", "barn"), Private("ann", shed)))
  expect is_allowed("ann", db => db.roofs.remove(("ann", "shed")))
  expect broken_rule(each("bo", "sam"), db => db.roofs.remove(("ann", "shed"))) == rule
  expect broken_rule("bo", db => db.roofs.put(("ann", "shed"), Private("bo", shed))) == rule
  expect broken_rule("bo", db => db.roofs.put(("bo", "shed"), Private("ann", shed))) == rule
}

test "a roof's ticked lots exist, and none is ticked twice" {
  (lots, is_fair) = each(([2, 1], true), ([1, 1], false), ([1, 9], false))
  roof = Private("ann", Roof { ..shed, picks: lots.map(lot => Pick { lot }) })
  broken = broken_rule("ann", db => db.roofs.put(("ann", "shed"), roof))
  expect if is_fair {
    broken is none
  } else {
    broken == "a roof's ticked lots exist, and none is ticked twice"
  }
}

test "a roof stays as it is while its offer stands" {
  rule = "a roof stays as it is while its offer stands"
  key: (Text, Text) = ("ann", each("porch", "chapel"))
  expect broken_rule("ann", db => db.roofs.remove(key)) == rule
  expect broken_rule("ann", db => db.roofs.put(key, Private("ann", Roof { ..shed, picks: [] })))
    == rule
}

test "an offer keeps its terms, and is closed only once" {
  rule = "an offer keeps its terms, and is closed only once"
  cheaper = Private("ann", Offer { terms: Terms { ..terms, amount: 1.00 } })
  expect broken_rule("ann", db => db.offers.put("waiting", cheaper)) == rule
  var padded = copy terms
  padded.plan.loads[0].spares = 1
  with_spares = Private("ann", Offer { terms: padded })
  expect broken_rule("ann", db => db.offers.put("waiting", with_spares)) == rule
  expect broken_rule("bo", db => db.offers.put("waiting", offer_by("bo", :waiting))) == rule
  expect broken_rule("ann", db => db.offers.remove("waiting")) == rule
  reopened = offer_by("ann", each(:waiting, :withdrawn), roof_id: "shed")
  expect broken_rule("ann", db => db.offers.put("declined", reopened)) == rule
  unsold = offer_by("ann", :declined, roof_id: "chapel")
  expect broken_rule("sam", db => db.offers.put("sold", unsold)) == rule
}

// The rule that's broken if Ann offers for her shed on these terms.
fn broken_by_offering(change: fn(edit Terms)) -> Text? {
  var offered = Terms { ..terms, roof_id: "shed" }
  change(edit offered)
  broken_rule("ann", db => db.offers.put("new", Private("ann", Offer { terms: offered })))
}

test "a new offer is for its roofer's roof, laid from the lots on the board" {
  rule = "a new offer is for its roofer's roof, laid from the lots on the board"
  expect broken_by_offering(it => it.amount = 1.00) is none
  expect broken_by_offering(it => it.roof_id = each("forge", "nowhere")) == rule
  expect broken_by_offering(it => it.roof_name = "Chapel") == rule
  expect broken_by_offering(it => it.plan.slopes[0].measurements.width = 300) == rule

  loads: List<Load> = each(
    [],
    [Load(duchess, [2], 0)],
    [Load(duchess, [4], 0)],
    [Load(Lot { ..duchess, price: 0.01 }, [3], 0)],
    [Load(Lot { ..duchess, slate: Slate { length: 900, width: 300 } }, [3], 0)],
    [Load(Lot { ..duchess, number: 2 }, [3], 0)],
  )
  expect broken_by_offering(it => it.plan = Plan { slopes: shed.slopes, loads }) == rule

  bare = Terms { ..terms, roof_id: "bare", plan: Plan { slopes: shed.slopes, loads: [] } }

  expect broken_rule("ann", db => db.offers.put("new", Private("ann", Offer { terms: bare })))
    == rule
}

const two_slopes: Slopes = [shed.slopes[0], Slope { ..shed.slopes[0], id: 2 }]

test "a new offer can't lay the same slates on two slopes, or leave a slope out" {
  var more = State {}
  more.roofs.insert(("ann", "hall"), Private("ann", Roof {
    ..shed,
    slopes: two_slopes,
    picks: [Pick { lot: 1 }],
  }))

  // Either slope alone would take eight rows, of the ten that the lot has.
  (rows, is_fair): (List<RowCountOrZero>, Bool) =
    each(([5, 5], true), ([8, 8], false), ([8, 2], false), ([8], false))
  plan = Plan { slopes: two_slopes[..rows.size], loads: [Load(duchess, rows, 0)] }
  offer = Private("ann", Offer { terms: Terms { ..terms, roof_id: "hall", plan } })
  broken = broken_rule_among(more, "ann", db => db.offers.put("new", offer))
  expect if is_fair {
    broken is none
  } else {
    broken == "a new offer is for its roofer's roof, laid from the lots on the board"
  }
}

test "a new offer has the spares that its roof asks for" {
  var more = State {}
  more.roofs.insert(("ann", "hall"), Private("ann", Roof { ..shed, spares_percent: 5 }))
  (spares_percent, spares) = (each(0, 4, 5), each(0, 1, 2, 3))
  plan = Plan { slopes: shed.slopes, loads: [Load(duchess, [3], spares)], spares_percent }
  offer = Private("ann", Offer { terms: Terms { ..terms, roof_id: "hall", plan } })
  broken = broken_rule_among(more, "ann", db => db.offers.put("new", offer))
  expect if spares_percent == 5 and spares == 2 {
    broken is none
  } else {
    broken == "a new offer is for its roofer's roof, laid from the lots on the board"
  }
}

test "a lot is saved under its own number" {
  expect broken_rule("sam", db => db.lots.put(each(2, 3), duchess))
    == "a lot is saved under its own number"
}

test "a roofer makes and withdraws an offer, and other staff answer it" {
  rule = "a roofer makes and withdraws an offer, and other staff answer it"
  (id, offer, actor) = each(
    ("new", offer_by("ann", :waiting, roof_id: "shed"), "ann"),
    ("waiting", offer_by("ann", :withdrawn), "ann"),
    ("waiting", offer_by("ann", :declined), "sam"),
    ("new", offer_by("sam", :waiting, roof_id: "barn"), "nobody"),
    ("sam's", offer_by("sam", :declined, roof_id: "hut"), "nobody"),
  )

  user = each("ann", "bo", "sam")
  broken = broken_rule(user, db => db.offers.put(id, offer))
  expect if user == actor { broken is none } else { broken == rule }
}

fn accept(edit db: State, slates_taken: Int) {
  db.offers.put("waiting", offer_by("ann", :accepted))
  db.lots.put(1, Lot { ..duchess, count: 100 - slates_taken })
}

test "accepting an offer takes all its slates together" {
  rule = "accepting an offer takes all its slates together"
  expect is_allowed("sam", db => accept(edit db, 30))
  expect broken_rule("sam", db => accept(edit db, each(0, 29, 31))) == rule
  expect rule == broken_rule("sam", db => {
    accept(edit db, 0)
    db.lots.put(2, Lot { ..duchess, number: 2, count: 70 })
  })
}

test "accepting an offer takes the slates for every slope, and its spares" {
  (spares_percent, spares) = each((0, 0), (5, 3))
  plan = Plan { slopes: two_slopes, loads: [Load(duchess, [3, 2], spares)], spares_percent }
  offer = Offer { terms: Terms { ..terms, roof_id: "hall", plan } }
  var more = State {}
  more.offers.insert("hall", Private("ann", offer))
  taken = each(20, 30, 50, 53)
  broken = broken_rule_among(more, "sam", db => {
    db.offers.put("hall", Private("ann", Offer { ..offer, status: :accepted }))
    db.lots.put(1, Lot { ..duchess, count: 100 - taken })
  })

  expect if taken == 50 + spares {
    broken is none
  } else {
    broken == "accepting an offer takes all its slates together"
  }
}

test "a roofer is only sold the colour that they offered for" {
  (was, now) = (each(Colour.heather, :green), each(Colour.heather, :green))
  var more = State {}
  more.lots.insert(1, Lot { ..duchess, colour: was })
  broken = broken_rule_among(more, "sam", db => {
    db.offers.put("waiting", offer_by("ann", :accepted))
    db.lots.put(1, Lot { ..duchess, colour: now, count: 70 })
  })

  expect if was is :heather and now is :heather {
    broken is none
  } else {
    broken == "a roofer is only sold the colour that they offered for"
  }
}

test "no slates are sold to a disabled account" {
  (is_disabled, status) = (each(true, false), each(Status.accepted, :declined))
  var tx = saved_state.fake_tx("sam", Moment.epoch(), Role.staff.rank())
  cy = members.add_account(edit tx, "cy@example.com", members.no_password(), database)
  if is_disabled {
    members.disable(edit tx, cy.id, members.allowed_by_app(), database)
  }

  var before = State {}
  before.lots.insert(1, duchess)
  before.offers.insert("cy's", offer_by(cy.id, :waiting))
  var after = copy before
  after.offers.put("cy's", offer_by(cy.id, status))
  if status is :accepted { after.lots.put(1, Lot { ..duchess, count: 70 }) }
  saved_state.run_rules(before, after, edit tx)
  expect if is_disabled and status is :accepted {
    tx.broken_rule?.text() == "no slates are sold to a disabled account"
  } else {
    tx.broken_rule is none
  }
}

test "a sale changes no other offer or lot" {
  rule = "a sale changes no other offer or lot"
  expect rule == broken_rule("sam", db => {
    accept(edit db, 30)
    db.lots.put(2, Lot { ..duchess, number: 2, count: 70 })
  })

  expect rule == broken_rule("sam", db => {
    accept(edit db, 30)
    db.offers.put("rival", offer_by("bo", :accepted, roof_id: "forge"))
  })
}

test "an offer that isn't accepted changes no lot" {
  lot = each(
    Lot { ..duchess, count: 70 },
    Lot { ..duchess, count: 130 },
    Lot { ..duchess, number: 3 },
  )
  expect "an offer that isn't accepted changes no lot" == broken_rule("sam", db => {
    db.offers.put("waiting", offer_by("ann", :declined))
    db.lots.put(lot.number, lot)
  })
}

test "a new roof is within its roofer's quota" {
  // Ann has three other roofs that aren't bought.
  (count, is_fair) = each((496, true), (497, false))
  var more = State {}
  for i in 0..count { more.roofs.insert(("ann", "{i}"), Private("ann", shed)) }
  broken = broken_rule_among(more, "ann", db => db.roofs.put(("ann", "new"), Private("ann", shed)))
  expect if is_fair { broken is none } else { broken == "a new roof is within its roofer's quota" }
}

test "a new offer is within its roofer's quota" {
  rule = "a new offer is within its roofer's quota"
  expect broken_by_offering(it => it.made_at = it.made_at - 25h) == rule

  // Ann has made three other offers.
  (count, is_fair) = each((96, true), (97, false))
  var more = State {}
  for i in 0..count { more.offers.insert("{i}", offer_by("ann", :withdrawn)) }
  new = offer_by("ann", :waiting, roof_id: "shed")
  broken = broken_rule_among(more, "ann", db => db.offers.put("new", new))
  expect if is_fair { broken is none } else { broken == rule }
}
