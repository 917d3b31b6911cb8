// A roofer presses "Suggest a cheap mix".
import test_tabs { BrowserTab, css }
import server/scenarios { becomes_true, wait }
import ../share/picks { Pick }
import ../share/plan { Measurements, Slope }
import ../share/roof_details { RoofDetails }
import ../share/samples { lot_of, unnamed }
import ../share/slates { Lot }
import ./helpers {
  add_cottage, add_roof, add_roof_with, change_lot, cottage, cottage_lots, figures, joined,
  list_lot, quarry_with, signed_in, three_lots,
}
import ./main { play }
import ./roofs

test "a roofer asks for a cheap mix, and can undo it" with scenarios, test_tabs {
  play(() => {
    ann = joined("ann")
    tab = ann.open_tab("/roofs/{add_roof(ann, "Bare", [])}")
    tab.click("Suggest a cheap mix")
    expect tab.has_text(css("body"), "No lot on the board can give this roof a row.")

    _ = quarry_with(three_lots)
    tab.visit("/roofs/{add_roof(ann, "Shed", [2])}")
    tab.click("Suggest a cheap mix")
    expect figures(tab) == ["None", "15", "240", "£264.00"]
    tab.click("Undo")
    expect figures(tab) == ["1,350 mm", "4", "44", "£176.00"]
  })
}

test "Undo brings back the roofer's own mix, however often they press Suggest"
    with scenarios, test_tabs {
  set_time_limit(2m)
  (presses, is_slow) = (each(1..=3), each(false, true))
  play(() => {
    (_, ann) = (quarry_with(three_lots), joined("ann"))
    (id, own) = (add_roof(ann, "Shed", []), [Pick { lot: 2, row_limit: 3 }, Pick { lot: 1 }])
    _ = ann.send(Server.roofs.set_picks(id, own))
    tab = ann.open_tab("/roofs/{id}")
    if is_slow { tab.set_network(:late_request(2s)) }
    for _ in 0..presses { tab.click("Suggest a cheap mix") }
    tab.set_network(:ok)
    expect becomes_true(15s, () => tab.is_visible("Undo"))
    expect ann.send(Server.roofs.planner(id)).picks == [Pick { lot: 3 }]
    tab.click("Undo")
    expect ann.send(Server.roofs.planner(id)).picks == own
  })
}

test "a suggestion is undone even if one of the earlier lots has sold out"
    with scenarios, test_tabs {
  play(() => {
    (quarry, ann) = (quarry_with(three_lots), joined("ann"))
    tab = ann.open_tab("/roofs/{add_roof(ann, "Shed", [1, 2])}")
    change_lot(quarry, 2, lot => lot.count = 0)
    expect becomes_true(15s, () => tab.is_visible("None left"))
    tab.click("Suggest a cheap mix")
    tab.click("Undo")
    expect figures(tab) == ["912.5 mm", "7", "91", "£227.50"]
    expect tab.has_text(css("body"), "Lot 2 is no longer on the board.")
  })
}

test "a cheap mix covers every slope" with scenarios, test_tabs {
  play(() => {
    (quarry, ann) = (quarry_with(cottage_lots), joined("ann"))
    tab = ann.open_tab("/roofs/{add_cottage(ann)}")
    ticks = ["Use lot 1, Countess", "Use lot 2, Ladies"]
    for lot in ticks { tab.click(lot) }
    tab.click("Suggest a cheap mix")
    expect ticks.all(lot => tab.is_checked(lot))
      and figures(tab) == ["None", "28", "430", "£617.40"]

    change_lot(
      quarry,
      list_lot(quarry, "Doubles", 300, 200, 1_000, 0.10),
      it => it.colour = :rustic,
    )
    wait(5s)
    tab.click("Suggest a cheap mix")
    expect not ticks.any(lot => tab.is_checked(lot))
      and figures(tab) == ["None", "44", "704", "£70.40"]
    expect tab.texts(css(".labels text")) == ["Doubles · 22 rows", "Doubles · 22 rows"]
  })
}

test "the ticks stay if they're the suggestion already, or no lot can give a row"
    with scenarios, test_tabs {
  play(() => {
    (quarry, ann) = (quarry_with(cottage_lots), joined("ann"))
    id = add_roof_with(ann, cottage, [])
    tab = ann.open_tab("/roofs/{id}")
    for _ in 0..2 { tab.click("Suggest a cheap mix") }
    expect tab.is_visible("That mix is already picked.")
    expect figures(tab) == ["None", "28", "430", "£617.40"]

    change_lot(quarry, 1, lot => lot.count = 12)
    change_lot(quarry, 2, lot => lot.count = 15)
    wait(5s)
    tab.click("Suggest a cheap mix")
    expect tab.has_text(css("body"), "No lot on the board can give this roof a row.")
    expect ann.send(Server.roofs.planner(id)).picks
      == [Pick { lot: 2 }, Pick { lot: 1, row_limit: 3 }]
  })
}

test "the largest roof is suggested for and drawn" with scenarios, test_tabs {
  (width, expected): (Int, List<Text>) = each(
    (300, ["None", "320,000", "320,000", "£320,000,000.00"]),
    (50_000, ["On 8 slopes", "2,392", "399,464", "£399,464,000.00"]),
  )
  play(() => {
    (quarry, ann) = (signed_in("admin"), joined("ann"))
    for _ in 0..4 { _ = list_lot(quarry, "Slivers", 301, 300, 100_000, 1_000.00) }
    measurements = Measurements { width, height: 20_000, lap: 300 }
    slopes = List.filled_by(8, id => Slope { id, measurements })
    tab = ann.open_tab("/roofs/{ann.send(Server.roofs.add(RoofDetails { name: "Keep", slopes }))}")
    tab.click("Suggest a cheap mix")
    expect figures(tab) == expected and tab.count(css(".slope-drawing")) == 8
  })
}

// ## Keeping the roofer's own mix

const hall_lots: List<Lot> = [
  Lot { ..lot_of(1, 500, 250, 1_000), name: "Countess", price: 3.80 },
  Lot { ..lot_of(2, 450, 250, 600), name: "Viscountess", price: 0.90 },
  Lot { ..lot_of(3, 400, 250, 1_900), name: "Ladies", price: 3.10 },
]

// For this roof, the suggestion isn't the cheapest mix of those lots.
const hall = RoofDetails {
  name: "Hall",
  slopes: unnamed([
    Measurements { width: 6_000, height: 1_500, lap: 75 },
    Measurements { width: 8_000, height: 2_500, lap: 75 },
    Measurements { width: 3_000, height: 5_000, lap: 75 },
  ]),
}

// What's uncovered, and the list price.
fn outcome(tab: BrowserTab) -> (Text, Text) { (figures(tab)[0], figures(tab)[3]) }

const kept = "Your mix costs less than the suggestion, so it's been kept."

test "a mix that covers the roof for less than the suggestion is kept" with scenarios, test_tabs {
  play(() => {
    (_, ann) = (quarry_with(hall_lots), joined("ann"))
    id = add_roof_with(ann, hall, [2, 3])
    tab = ann.open_tab("/roofs/{id}")
    tab.click("Suggest a cheap mix")
    expect outcome(tab) == ("None", "£1,780.00")
    expect tab.is_visible(kept) and not tab.is_visible("Undo")
    expect ann.send(Server.roofs.planner(id)).picks == [Pick { lot: 2 }, Pick { lot: 3 }]
  })
}

test "a mix that's barer or dearer is replaced, and Undo brings it back" with scenarios, test_tabs {
  (lot, own): (Int, (Text, Text)) =
    each((2, ("On 2 slopes", "£540.00")), (1, ("None", "£3,283.20")))
  play(() => {
    (_, ann) = (quarry_with(hall_lots), joined("ann"))
    id = add_roof_with(ann, hall, [lot])
    tab = ann.open_tab("/roofs/{id}")
    tab.click("Suggest a cheap mix")
    expect outcome(tab) == ("None", "£2,980.80") and not tab.is_visible(kept)
    expect ann.send(Server.roofs.planner(id)).picks
      == [Pick { lot: 2 }, Pick { lot: 1, row_limit: 15 }]
    tab.click("Undo")
    expect outcome(tab) == own and ann.send(Server.roofs.planner(id)).picks == [Pick { lot }]
  })
}

test "the two mixes are compared with their spares" with scenarios, test_tabs {
  // The roof takes 40 slates, which leaves lot 2 no spares to give.
  (spares_percent, price): (Int, Text) = each((0, "£40.00"), (25, "£44.00"))
  play(() => {
    (quarry, ann) = (signed_in("admin"), joined("ann"))
    _ = list_lot(quarry, "Countess", 500, 250, 1_000, 1.00)
    _ = list_lot(quarry, "Bests", 500, 250, 40, 1.10)
    slopes = unnamed([Measurements { width: 1_000, height: 2_000, lap: 100 }])
    tab = ann.open_tab(
      "/roofs/{ann.send(Server.roofs.add(RoofDetails { name: "Shed", slopes, spares_percent }))}"
    )
    tab.click("Use lot 2, Bests")
    tab.click("Suggest a cheap mix")
    expect outcome(tab) == ("None", price) and tab.is_visible(kept) == (spares_percent == 25)
  })
}
