// A roofer offers for the slates of a roof.
import calls { Seen }
import tasks
import test_tabs { BrowserTab, css }
import server/scenarios { becomes_true, kill, start, wait }
import ../share/picks { Pick }
import ../share/slates { Colour, Lot }
import ./helpers {
  accept_offer, add_cottage, add_cottage_with_spares, add_roof, change_lot, change_slopes,
  cottage_lots, counts, joined, list_lot, offer_for, plan_of, quarry_with, rows_of, set_spares,
  statuses, three_lots,
}
import ./main { play }
import ./offers
import ./roofs

test "an offer is for the slates used, holds none, and keeps its prices" with scenarios {
  play(() => {
    (quarry, ann) = (quarry_with(three_lots), joined("ann"))
    _ = offer_for(ann, add_roof(ann, "Shed", [1, 2, 3]), 380.00)
    expect counts(ann) == [100, 50, 1_200]
    change_lot(quarry, 1, lot => lot.price = 9.00)
    [offer] = quarry.send(Server.offers.list()) else panic("there's one offer")
    expect offer.roofer == "ann" and offer.slates == 135
    expect offer.amount == 380.00 and offer.list_price == 403.50
    expect statuses(joined("bo")).is_empty()
  })
}

test "an offer is refused if its slates aren't the ones that the roofer saw" with scenarios {
  play(() => {
    (quarry, ann) = (quarry_with(three_lots), joined("ann"))
    shed = add_roof(ann, "Shed", [1, 2])
    offering = Server.offers.make(shed, Seen.of(plan_of(ann, shed)), 380.00, "")
    change_lot(quarry, 2, lot => lot.count = 43)
    expect ann.send(offering) fails e
      and e.message.starts_with("The slates for this roof have changed")

    // A change that leaves the plan as it was doesn't get in the way.
    change_lot(quarry, 2, lot => lot.count = 44)
    _ = ann.send(offering)
  })
}

test "an offer is refused if a slope isn't as the roofer saw it" with scenarios {
  play(() => {
    (_, ann) = (quarry_with(cottage_lots), joined("ann"))
    id = add_cottage(ann)
    offering = Server.offers.make(id, Seen.of(plan_of(ann, id)), 600.00, "")

    // At 2,399 mm, North has the very same rows.
    height = each(2_000, 2_399)
    change_slopes(ann, id, slopes => slopes[1].measurements.height = height)
    expect ann.send(offering) fails e and e.code == "changed_elsewhere"
    expect statuses(ann).is_empty()
  })
}

test "an offer is refused if its spares aren't those that the roofer saw" with scenarios {
  play(() => {
    (quarry, ann) = (quarry_with(cottage_lots), joined("ann"))
    id = add_cottage_with_spares(ann, 5)
    offering = Server.offers.make(id, Seen.of(plan_of(ann, id)), 640.00, "")

    // Neither changes a row.
    if each(true, false) {
      set_spares(ann, id, 1)
    } else {
      change_lot(quarry, 1, lot => lot.count = 95)
    }

    expect ann.send(offering) fails e and e.code == "changed_elsewhere"
    expect statuses(ann).is_empty()
  })
}

test "nobody offers for no slates, for another's roof, or as the quarry's staff" with scenarios {
  play(() => {
    (quarry, ann) = (quarry_with(three_lots), joined("ann"))
    expect offer_for(ann, add_roof(ann, "Bare", []), 1.00) fails e
      and e.message == "Choose a lot that gives at least one row."
    shed = add_roof(ann, "Shed", [1])
    expect joined("bo")
        .send(Server.offers.make(shed, Seen.of(plan_of(ann, shed)), 1.00, "")) fails e
      and e.kind is :not_found
    expect offer_for(quarry, add_roof(quarry, "Office", [1]), 1.00) fails e
      and e.message == "The quarry's own staff can't make an offer."
  })
}

test "an offer needs a row on some slope, but not on all" with scenarios {
  play(() => {
    (quarry, ann) = (quarry_with(cottage_lots), joined("ann"))
    id = add_cottage(ann)
    change_slopes(ann, id, slopes => slopes[0].measurements.width = 50_000)
    _ = ann.send(Server.roofs.set_picks(id, []))
    expect offer_for(ann, id, 1.00) fails e
      and e.message == "Choose a lot that gives at least one row."
    _ = ann.send(Server.roofs.set_picks(id, [Pick { lot: 1 }]))
    expect rows_of(plan_of(ann, id)) == [[0, 7]]
    accept_offer(quarry, offer_for(ann, id, 200.00))
    expect counts(ann) == [9, 400]
  })
}

test "staff can plan a roof, but have no button to offer for it" with scenarios, test_tabs {
  play(() => {
    quarry = quarry_with(three_lots)
    tab = quarry.open_tab("/roofs/{add_roof(quarry, "Office", [1])}")
    expect tab.count(css(".course")) == 7 and not tab.is_visible("Offer for these slates")
  })
}

test "an offer is made once, even if it's sent again after a restart" with scenarios {
  play(() => {
    (_, ann) = (quarry_with(three_lots), joined("ann"))
    shed = add_roof(ann, "Shed", [1])
    offering = Server.offers.make(shed, Seen.of(plan_of(ann, shed)), 200.00, "")
    same_call = ann.with_header("idempotency-key", "first-offer")
    id = same_call.send(offering)
    kill()
    start([])
    expect same_call.send(offering) == id and statuses(ann) == [:waiting]
  })
}

// ## Races

test "a roof is offered for from three devices at once, and one offer stands" with scenarios {
  play(() => {
    (_, ann) = (quarry_with(three_lots), joined("ann"))
    shed = add_roof(ann, "Shed", [1])
    offering = Server.offers.make(shed, Seen.of(plan_of(ann, shed)), 200.00, "")
    simulate(only: [], () => {
      replies = tasks.map_index(3, _ => ann.post_call(offering))
      expect replies.map(reply => reply.status()).sorted() == [200, 400, 400]
    })

    expect statuses(ann) == [:waiting]
  })
}

test "a roof is deleted as it's offered for, and only one of those happens" with scenarios {
  play(() => {
    (_, ann) = (quarry_with(three_lots), joined("ann"))
    roof = ann.send(Server.roofs.planner(add_roof(ann, "Shed", [1]))).roof
    offering = Server.offers.make(roof.id, Seen.of(plan_of(ann, roof.id)), 200.00, "")
    simulate(only: [], () => {
      codes = tasks.map_index(2, i => {
        if i == 0 {
          ann.post_call(offering).status()
        } else {
          ann.post_call(Server.roofs.delete(Seen.of(roof))).status()
        }
      })

      left = (ann.send(Server.roofs.list()).size, statuses(ann).size)
      expect (codes == [200, 400] and left == (1, 1)) or (codes == [404, 200] and left == (0, 0))
    })
  })
}

// ## A lot changes while "Make an offer" is open

test "if the slates change while an offer is being written, the roofer is stopped once"
    with scenarios, test_tabs {
  play(() => {
    (quarry, ann) = (quarry_with(three_lots), joined("ann"))
    tab = ann.open_tab("/roofs/{add_roof(ann, "Shed", [1])}")
    tab.click("Offer for these slates")
    tab.type("Your offer (£)", "200")
    change_lot(quarry, 1, lot => lot.count = 30)
    fewer = "26 × Countess Lot 1 · 500 × 250 mm · Heather £65.00"
    expect becomes_true(15s, () => tab.texts(css("dialog li"))[0] == fewer)
    tab.click("Send the offer")
    expect tab.has_text(css("dialog"), "changed") and statuses(ann).is_empty()
    tab.click("Send the offer")
    expect ann.send(Server.offers.list()).map(it => it.slates) == [26]
  })
}

fn colour_warnings(tab: BrowserTab) -> List<Text> { tab.texts(css("dialog .warnings p")) }

test "a roofer is told of a lot's new colour, and is stopped once" with scenarios, test_tabs {
  has_arrived = each(true, false)
  play(() => {
    (quarry, ann) = (quarry_with(cottage_lots), joined("ann"))
    change_lot(quarry, 2, lot => lot.colour = :green)
    tab = ann.open_tab("/roofs/{add_cottage(ann)}")
    tab.resize(390, 800)
    tab.click("Offer for these slates")
    expect tab.has_text(css("dialog"), "Lot 2 · 400 × 200 mm · Sea green")
    tab.type("Your offer (£)", "600.00")
    tab.type("Message to the quarry", "Friday suits.")

    // The press may be on its way before the page has heard of the change.
    if has_arrived {
      change_lot(quarry, 2, lot => lot.colour = :rustic)
      wait(5s)
      tab.click("Send the offer")
    } else {
      tab.set_network(:late_request(2s))
      tab.click("Send the offer")
      change_lot(quarry, 2, lot => lot.colour = :rustic)
      tab.set_network(:ok)
      wait(5s)
    }

    expect colour_warnings(tab) == ["Lot 2 (Ladies) was Sea green, and is now Rustic."]
    expect statuses(ann).is_empty() and tab.value("Your offer (£)") == "600.00"
    expect tab.value("Message to the quarry") == "Friday suits."

    tab.click("Send the offer")
    terms = ann.send(Server.offers.one(ann.send(Server.offers.list())[0].id)).terms
    expect terms.amount == 600.00 and terms.message == "Friday suits."
    expect terms.plan.loads.map(load => load.colour) == [:heather, :rustic]
  })
}

// Lot 3 is ticked, but gives no row until another runs low.
table StockedLot | number: Int | title: Str | size: Str {
  countess       | 1           | "Countess" | "500 × 250 mm"
  ladies         | 2           | "Ladies"   | "400 × 200 mm"
  doubles        | 3           | "Doubles"  | "300 × 200 mm"
}

type Change = recolour(StockedLot, Colour) | run_low(StockedLot)
type Changes = List<Change> where it.size <= 6

fn expect_told_of(changes: [Change]) {
  play(() => {
    (quarry, ann) = (quarry_with(cottage_lots), joined("ann"))
    _ = list_lot(quarry, "Doubles", 300, 200, 1_000, 0.10)
    roof = add_cottage(ann)
    _ = ann.send(Server.roofs.set_picks(roof, [1, 2, 3].map(lot => Pick { lot })))

    // All were Heather as the screen opened, and lot 2 changes before the dialog does.
    tab = ann.open_tab("/roofs/{roof}")
    change_lot(quarry, 2, lot => lot.colour = :green)
    wait(5s)
    tab.click("Offer for these slates")
    at_opening: [Colour; 3] = [:heather, :green, :heather]

    for change in changes {
      match change {
        :recolour(lot, colour) => change_lot(quarry, lot.number, it => it.colour = colour)
        :run_low(lot) => change_lot(quarry, lot.number, it => it.count = 1)
      }

      wait(5s)
      var lines = List<Text>(), warnings = List<Text>()
      for load in plan_of(ann, roof).loads {
        (lot, was, now) = (StockedLot.all[load.lot - 1], at_opening[load.lot - 1], load.colour)
        lines.push("Lot {lot.number} · {lot.size} · {now.label}")
        if now != was {
          warnings.push("Lot {lot.number} ({lot.title}) was {was.label}, and is now {now.label}.")
        }
      }

      expect tab.texts(css("dialog li small")) == lines and colour_warnings(tab) == warnings
    }
  })
}

test "the dialog describes each lot that it offers for, and names just those of a new colour" (
  changes: Changes,
) with scenarios, test_tabs {
  set_time_limit(2m)
  expect_told_of(changes)
}

test "a new colour is named if its lot joins the offer later, and not once it's put back"
    with scenarios, test_tabs {
  expect_told_of([
    :recolour(:doubles, :rustic),
    :run_low(:countess),
    :run_low(:ladies),
    :recolour(:doubles, :charcoal),
    :recolour(:doubles, :heather),
  ])
}
