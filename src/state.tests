// These tests break each rule in `State.rules` on purpose. The mutations never do, so nothing else
// would notice if a rule were weakened or removed.
import ../share/slates { Slate }

const duchess = Lot {
  number: 1,
  slate: Slate { length: 600, width: 300 },
  name: "Duchess",
  colour: :heather,
  count: 100,
  price: 4.00,
}

const shed = Roof {
  name: "Shed",
  measurements: Measurements { width: 3_000, height: 2_000, lap: 100 },
}

// Sam is on the quarry's staff, and everyone else is a roofer.
fn is_allowed(user_id: Str, make_edit: fn(edit State)) -> Bool {
  var before = State {}
  before.lots.insert(1, duchess)
  before.roofs.insert(("ann", "shed"), Private("ann", shed))
  role: Role = if user_id == "sam" { :staff } else { :roofer }
  var after = copy before, tx = saved_state.fake_tx(user_id, Moment.epoch(), role.rank())
  make_edit(edit after)
  saved_state.run_rules(before, after, edit tx)
  tx.broken_rule is none
}

test "only staff can set someone else's name" {
  expect is_allowed(each("ann", "sam"), db => db.names.put("ann", "Ann"))
  expect not is_allowed("bo", db => db.names.put("ann", "Ann"))
}

test "only staff list a lot or change one" {
  lot = Lot { ..duchess, number: each(1, 2), price: 0.01 }
  expect is_allowed("sam", db => db.lots.put(lot.number, lot))
  expect not is_allowed("ann", db => db.lots.put(lot.number, lot))
}

test "a lot is never removed, and keeps its slate size" {
  shorter = Lot { ..duchess, slate: Slate { length: 500, width: 300 } }
  expect not is_allowed("sam", db => db.lots.put(1, shorter))
  expect not is_allowed("sam", db => db.lots.remove(1))
}

test "only its roofer changes a roof" {
  expect is_allowed("ann", db => db.roofs.put(("ann", "barn"), Private("ann", shed)))
  expect is_allowed("ann", db => db.roofs.remove(("ann", "shed")))
  expect not is_allowed(each("bo", "sam"), db => db.roofs.remove(("ann", "shed")))
  expect not is_allowed("bo", db => db.roofs.put(("ann", "shed"), Private("bo", shed)))
  expect not is_allowed("bo", db => db.roofs.put(("bo", "shed"), Private("ann", shed)))
}
