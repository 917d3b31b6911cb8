// Staff change a lot while a roofer has "Make an offer" open.
import test_tabs { BrowserTab, css }
import server/scenarios { wait }
import ../share/picks { Pick }
import ../share/slates { Colour, Lot }
import ./helpers {
  add_cottage, change_lot, cottage_lots, joined, list_lot, plan_of, quarry_with, statuses,
}
import ./main { play }
import ./offers
import ./roofs

fn colour_warnings(tab: BrowserTab) -> List<Text> { tab.texts(css("dialog .warnings p")) }

test "a roofer is told of a lot's new colour, and is stopped once" with scenarios, test_tabs {
  has_arrived = each(true, false)
  play(() => {
    (quarry, ann) = (quarry_with(cottage_lots), joined("ann"))
    change_lot(quarry, 2, lot => lot.colour = :green)
    tab = ann.open_tab("/roofs/{add_cottage(ann)}")
    tab.resize(390, 800)
    tab.click("Offer for these slates")
    expect tab.has_text(css("dialog"), "Lot 2 · 400 × 200 mm · Sea green")
    tab.type("Your offer (£)", "600.00")
    tab.type("Message to the quarry", "Friday suits.")

    // The press may be on its way before the page has heard of the change.
    if has_arrived {
      change_lot(quarry, 2, lot => lot.colour = :rustic)
      wait(5s)
      tab.click("Send the offer")
    } else {
      tab.set_network(:late_request(2s))
      tab.click("Send the offer")
      change_lot(quarry, 2, lot => lot.colour = :rustic)
      tab.set_network(:ok)
      wait(5s)
    }

    expect colour_warnings(tab) == ["Lot 2 (Ladies) was Sea green, and is now Rustic."]
    expect statuses(ann).is_empty() and tab.value("Your offer (£)") == "600.00"
    expect tab.value("Message to the quarry") == "Friday suits."

    tab.click("Send the offer")
    terms = ann.send(Server.offers.one(ann.send(Server.offers.list())[0].id)).terms
    expect terms.amount == 600.00 and terms.message == "Friday suits."
    expect terms.plan.loads.map(load => load.colour) == [:heather, :rustic]
  })
}

// Lot 3 is ticked, but gives no row until another runs low.
table Pile | number: Int | title: Str | size: Str {
  countess | 1           | "Countess" | "500 × 250 mm"
  ladies   | 2           | "Ladies"   | "400 × 200 mm"
  doubles  | 3           | "Doubles"  | "300 × 200 mm"
}

type Change = recolour(Pile, Colour) | run_low(Pile)
type Changes = List<Change> where it.size <= 6

fn expect_told_of(changes: [Change]) {
  play(() => {
    (quarry, ann) = (quarry_with(cottage_lots), joined("ann"))
    _ = list_lot(quarry, "Doubles", 300, 200, 1_000, 0.10)
    roof = add_cottage(ann)
    _ = ann.send(Server.roofs.set_picks(roof, [1, 2, 3].map(lot => Pick { lot })))

    // All were Heather as the screen opened, and lot 2 changes before the dialog does.
    tab = ann.open_tab("/roofs/{roof}")
    change_lot(quarry, 2, lot => lot.colour = :green)
    wait(5s)
    tab.click("Offer for these slates")
    at_opening: [Colour; 3] = [:heather, :green, :heather]

    for change in changes {
      match change {
        :recolour(pile, colour) => change_lot(quarry, pile.number, lot => lot.colour = colour)
        :run_low(pile) => change_lot(quarry, pile.number, lot => lot.count = 1)
      }

      wait(5s)
      var lines = List<Text>(), warnings = List<Text>()
      for load in plan_of(ann, roof).loads {
        (pile, was, now) = (Pile.all[load.lot - 1], at_opening[load.lot - 1], load.colour)
        lines.push("Lot {pile.number} · {pile.size} · {now.label}")
        if now != was {
          warnings.push("Lot {pile.number} ({pile.title}) was {was.label}, and is now {now.label}.")
        }
      }

      expect tab.texts(css("dialog li small")) == lines and colour_warnings(tab) == warnings
    }
  })
}

test "the dialog describes each lot that it offers for, and names just those of a new colour" (
  changes: Changes,
) with scenarios, test_tabs {
  set_time_limit(2m)
  expect_told_of(changes)
}

test "a new colour is named if its lot joins the offer later, and not once it's put back"
    with scenarios, test_tabs {
  expect_told_of([
    :recolour(:doubles, :rustic),
    :run_low(:countess),
    :run_low(:ladies),
    :recolour(:doubles, :charcoal),
    :recolour(:doubles, :heather),
  ])
}
