import calls { Edit, Seen }
import server/access_test { Customer }
import server/request_search
import server/scenarios { anonymous }
import server/two_worlds
import ../share/picks { Pick }
import ../share/plan { Slope }
import ../share/roof_details { RoofDetails }
import ./answers
import ./helpers {
  accept_offer, add_roof, change_lot, invited, joined, list_lot, offer_for, plan_of, quarry_with,
  signed_in, three_lots,
}
import ./lots
import ./main { play }
import ./offers
import ./people
import ./roofs

// This fails if a user can see or change what's another's, or use what's only for staff. It finds
// each export by itself, so only what's meant to be shared is listed here.
test "each route keeps users apart" with scenarios {
  set_time_limit(5m)
  access_test.run(play, set_up_users, [
    :shared("/_calls/account/join"),
    :shared("/_calls/reset/*"),
    :shared("/_calls/lots/board"),
    :shared_input("POST /_calls/roofs/set_picks", "lot"),  // Any roofer may pick any lot.
  ])
}

// The test above lets a `:shared` route send anything. This one plays a scene twice, changing only
// a secret, and fails if any route then sends an outsider something different.
test "only staff can tell what a member's email address is" with scenarios {
  set_time_limit(5m)
  two_worlds.run(play, worlds => {
    (admin, (bo, _)) = (signed_in("admin"), invited("bo"))
    shed = add_roof(bo, "Shed", [list_lot(admin, "Countess", 500, 250, 100, 2.50)])
    _ = worlds.secretly_either(
      owner: admin,
      outsiders: [bo, anonymous()],
      () => admin.post_call(Server.people.invite("Ann", "ann@example.com", :roofer)),
      () => admin.post_call(Server.people.invite("Ann", "amy@example.com", :roofer)),
    )

    // The test can't make up a plan by itself.
    offering = Server.offers.make(shed, Seen.of(plan_of(bo, shed)), 100.00, "")
    for outsider in [bo, anonymous()] { _ = outsider.post_call(offering) }
  })
}

test "nobody else can tell what a roofer's roof is called or built from" with scenarios {
  set_time_limit(5m)
  two_worlds.run(play, worlds => {
    (quarry, ann, bo) = (quarry_with(three_lots), joined("ann"), joined("bo"))
    _ = worlds.secretly_either(
      owner: ann,
      outsiders: [quarry, bo, anonymous()],
      () => ann.post_call(Server.roofs.set_picks(add_roof(ann, "Chapel", [1]), [])),
      () => ann.post_call(Server.roofs.set_picks(add_roof(ann, "Stables", []), [Pick { lot: 2 }])),
    )
  })
}

// A call that says what its sender saw is refused if that's out of date, which could confirm a
// guess.
test "nobody else can test a guess at a roof" with scenarios {
  set_time_limit(5m)
  two_worlds.run(play, worlds => {
    (quarry, ann, bo) = (quarry_with(three_lots), joined("ann"), joined("bo"))
    roof = ann.send(Server.roofs.planner(add_roof(ann, "Shed", [1]))).roof
    plan = plan_of(ann, roof.id)
    var wider = copy roof.details
    wider.slopes[0].measurements.width = 5_000
    _ = worlds.secretly(owner: ann, outsiders: [quarry, bo, anonymous()], () => {
      ann.post_call(Server.roofs.update(roof.id, Edit.of(roof.details, wider)))
    })

    for outsider in [quarry, bo] {
      _ = outsider.post_call(Server.offers.make(roof.id, Seen.of(plan), 1.00, ""))
      _ = outsider.post_call(Server.roofs.update(roof.id, Edit.of(roof.details, wider)))
      _ = outsider.post_call(Server.roofs.delete(Seen.of(roof)))
    }
  })
}

test "a roofer who hadn't ticked a lot learns nothing of it once it's off the board"
    with scenarios {
  set_time_limit(5m)
  two_worlds.run(play, worlds => {
    (quarry, ann) = (quarry_with(three_lots), joined("ann"))
    shed = add_roof(ann, "Shed", [2])
    change_lot(quarry, 1, lot => lot.count = 0)
    seen = quarry.send(Server.lots.all())[0].details()
    var held = copy seen
    held.note = "Held for Evans"
    held.price = 1.80
    _ = worlds.secretly(owner: quarry, outsiders: [ann, anonymous()], () => {
      quarry.post_call(Server.lots.update(1, Edit.of(seen, held)))
    })

    _ = ann.post_call(Server.roofs.set_picks(shed, [Pick { lot: 1 }, Pick { lot: 2 }]))
    _ = ann.post_call(Server.roofs.planner(shed))
    _ = offer_for(ann, shed, 100.00)
  })
}

test "a roofer can't tell that another has offered for the same slates" with scenarios {
  set_time_limit(5m)
  two_worlds.run(play, worlds => {
    (_, ann, bo) = (quarry_with(three_lots), joined("ann"), joined("bo"))
    (anns_shed, bos_shed) = (add_roof(ann, "Shed", [1, 2]), add_roof(bo, "Forge", [1, 2]))
    seen = ann.send(Server.roofs.planner(anns_shed)).roof
    _ = offer_for(bo, add_roof(bo, "Barn", [2]), 150.00)
    _ = worlds.secretly(owner: ann, outsiders: [bo, anonymous()], () => {
      ann.post_call(Server.offers.make(anns_shed, Seen.of(plan_of(ann, anns_shed)), 400.00, "Cash"))
    })

    _ = offer_for(bo, bos_shed, 350.00)

    // These would be refused in other words if they looked for Ann's offer first.
    _ = bo.post_call(Server.roofs.update(seen.id, Edit.of(seen.details, seen.details)))
    _ = bo.post_call(Server.roofs.delete(Seen.of(seen)))
  })
}

// The search sends thousands of generated calls, and fails if one breaks a rule or panics.
test "no call gets past a refusal to a rule" (seed: request_search.Seed) with scenarios {
  set_time_limit(10m)
  request_search.run(play, seed, set_up_users)
}

// List what a lower role may use after `except`, so that a route that's added later is refused too.
const only_for_admins = """
  /_calls/people/* except /_calls/people/list /_calls/people/invite /_calls/people/withdraw
  /_calls/people/set_disabled
  """

// This is called for each of two users, on one server. If the test can't make an export work, it
// prints a line to add here, and a release waits for that.
fn set_up_users(name: Str) -> Customer {
  (user, signed_out, admin) = (joined(name), joined("old-{name}"), signed_in("admin"))
  expect signed_out.post("/_calls/sign_out", "").status() == 204
  ((clerk, _), (leaver, leaver_id)) =
    (invited("clerk-{name}", :staff), invited("left-{name}", :staff))
  lot = list_lot(admin, "Countess", 500, 250, 320, 2.50)
  change_lot(admin, lot, details => details.price = 2.60)
  other_lot = list_lot(admin, "Ladies", 400, 200, 500, 1.10)
  shed = user.send(Server.roofs.planner(add_roof(user, "Shed of {name}", [lot, other_lot]))).roof
  north = Slope { ..shed.details.slopes[0], id: 2, name: "North of {name}" }
  renamed = RoofDetails {
    name: "Hut of {name}",
    slopes: [shed.details.slopes[0], north],
    spares_percent: 5,
  }

  _ = user.send(Server.roofs.update(shed.id, Edit.of(shed.details, renamed)))
  (barn, forge) =
    (add_roof(user, "Barn of {name}", [lot]), add_roof(user, "Forge of {name}", [lot]))
  user.send(Server.offers.withdraw(offer_for(user, barn, 100.00)))
  admin.send(Server.answers.decline(offer_for(user, barn, 200.00), "Too low, {name}."))
  accept_offer(admin, offer_for(user, forge, 400.00), reply: "Bay 3, {name}.")
  _ = offer_for(user, barn, 300.00)
  Customer {
    people: [user],
    staff: [copy admin, copy clerk],  // They may see every user's data.
    staff_only: [
      "/_calls/people/*", "/_calls/answers/*", "/_calls/lots/add", "/_calls/lots/update",
      "/_calls/lots/all", "/_calls/offers/count_waiting",
    ],
    refused: [(signed_out, "/_calls/account/my_name"), (clerk, only_for_admins)],
    leavers: [(leaver, admin.new_call(Server.people.set_disabled(leaver_id, true)))],
  }
}
