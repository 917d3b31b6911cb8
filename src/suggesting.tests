// "Suggest a cheap mix" on a roof for which it isn't the cheapest.
import test_tabs { BrowserTab }
import server/scenarios
import ../share/picks { Pick }
import ../share/plan { Measurements }
import ../share/samples { lot_of, unnamed }
import ../share/slates { Lot }
import ./helpers { add_roof_with, figures, joined, list_lot, quarry_with, signed_in }
import ./main { play }
import ./roofs { RoofDetails }

const hall_lots: List<Lot> = [
  Lot { ..lot_of(1, 500, 250, 1_000), name: "Countess", price: 3.80 },
  Lot { ..lot_of(2, 450, 250, 600), name: "Viscountess", price: 0.90 },
  Lot { ..lot_of(3, 400, 250, 1_900), name: "Ladies", price: 3.10 },
]

// For this roof, the suggestion isn't the cheapest mix of those lots.
const hall = RoofDetails {
  name: "Hall",
  slopes: unnamed([
    Measurements { width: 6_000, height: 1_500, lap: 75 },
    Measurements { width: 8_000, height: 2_500, lap: 75 },
    Measurements { width: 3_000, height: 5_000, lap: 75 },
  ]),
}

// What's uncovered, and the list price.
fn outcome(tab: BrowserTab) -> (Text, Text) { (figures(tab)[0], figures(tab)[3]) }

const kept = "Your mix costs less than the suggestion, so it's been kept."

test "a mix that covers the roof for less than the suggestion is kept" with scenarios, test_tabs {
  play(() => {
    (_, ann) = (quarry_with(hall_lots), joined("ann"))
    id = add_roof_with(ann, hall, [2, 3])
    tab = ann.open_tab("/roofs/{id}")
    tab.click("Suggest a cheap mix")
    expect outcome(tab) == ("None", "£1,780.00")
    expect tab.is_visible(kept) and not tab.is_visible("Undo")
    expect ann.send(Server.roofs.planner(id)).picks == [Pick { lot: 2 }, Pick { lot: 3 }]
  })
}

test "a mix that's barer or dearer is replaced, and Undo brings it back" with scenarios, test_tabs {
  (lot, own): (Int, (Text, Text)) =
    each((2, ("On 2 slopes", "£540.00")), (1, ("None", "£3,283.20")))
  play(() => {
    (_, ann) = (quarry_with(hall_lots), joined("ann"))
    id = add_roof_with(ann, hall, [lot])
    tab = ann.open_tab("/roofs/{id}")
    tab.click("Suggest a cheap mix")
    expect outcome(tab) == ("None", "£2,980.80") and not tab.is_visible(kept)
    expect ann.send(Server.roofs.planner(id)).picks
      == [Pick { lot: 2 }, Pick { lot: 1, row_limit: 15 }]
    tab.click("Undo")
    expect outcome(tab) == own and ann.send(Server.roofs.planner(id)).picks == [Pick { lot }]
  })
}

test "the two mixes are compared with their spares" with scenarios, test_tabs {
  // The roof takes 40 slates, which leaves lot 2 no spares to give.
  (spares_percent, price): (Int, Text) = each((0, "£40.00"), (25, "£44.00"))
  play(() => {
    (quarry, ann) = (signed_in("admin"), joined("ann"))
    _ = list_lot(quarry, "Countess", 500, 250, 1_000, 1.00)
    _ = list_lot(quarry, "Bests", 500, 250, 40, 1.10)
    slopes = unnamed([Measurements { width: 1_000, height: 2_000, lap: 100 }])
    tab = ann.open_tab(
      "/roofs/{ann.send(Server.roofs.add(RoofDetails { name: "Shed", slopes, spares_percent }))}"
    )
    tab.click("Use lot 2, Bests")
    tab.click("Suggest a cheap mix")
    expect outcome(tab) == ("None", price) and tab.is_visible(kept) == (spares_percent == 25)
  })
}
