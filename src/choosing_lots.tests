// A roofer ticks lots for a roof, and limits their rows.
import test_tabs { css }
import server/scenarios { becomes_true, wait }
import ../share/picks { Pick }
import ../share/plan { Measurements, Slope }
import ../share/roof_details { RoofDetails }
import ../share/samples { usual_measurements }
import ./helpers {
  add_cottage, add_cottage_with_spares, add_roof, change_lot, change_slopes, cottage, cottage_lots,
  enter_spares, figures, joined, list_lot, plan_of, quarry_with, table_rows, three_lots,
}
import ./main { play }
import ./roofs

test "a roof's plan follows the board" with scenarios {
  play(() => {
    (quarry, ann) = (quarry_with(three_lots), joined("ann"))
    id = add_roof(ann, "Shed", [1, 2])
    expect plan_of(ann, id).slates() == 44 + 91 and plan_of(ann, id).uncovered(0) == 0.0
    change_lot(quarry, 2, lot => lot.count = 0)
    expect plan_of(ann, id).slates() == 91 and plan_of(ann, id).uncovered(0) == 912.5
  })
}

test "a lot can't be picked twice, or once it has left the board" with scenarios {
  play(() => {
    (quarry, ann) = (quarry_with(three_lots), joined("ann"))
    expect add_roof(ann, "Shed", [1, 1]) fails e and e.message == "Lot 1 can only be chosen once."
    expect add_roof(ann, "Shed", [9]) fails e and e.kind is :not_found

    id = add_roof(ann, "Shed", [2])
    change_lot(quarry, 2, lot => lot.count = 0)
    (barn, both) = (add_roof(ann, "Barn", []), [Pick { lot: 2 }, Pick { lot: 3 }])
    expect ann.send(Server.roofs.set_picks(barn, both)) == [2]
    expect ann.send(Server.roofs.planner(barn)).picks == [Pick { lot: 3 }]

    // One that was ticked while it was on the board stays ticked.
    expect ann.send(Server.roofs.set_picks(id, both)).is_empty()
    expect ann.send(Server.roofs.planner(id)).picks == both
  })
}

test "ticking lots lays them longest first, and the figures follow" with scenarios, test_tabs {
  play(() => {
    (_, ann) = (quarry_with(three_lots), joined("ann"))
    tab = ann.open_tab("/roofs/{add_roof(ann, "Shed", [])}")
    tab.click("Use lot 1, Countess")
    expect figures(tab) == ["912.5 mm", "7", "91", "£227.50"]
    expect tab.texts(css(".labels text")) == ["Countess · 7 rows", "912.5 mm uncovered"]
    expect tab.attribute(css(".labels text", text: "912.5 mm uncovered"), "y") == "456.3"

    tab.click("Use lot 3, Ladies")
    tab.click("Use lot 2, Duchess")
    tab.type("Most rows from lot 1", "1")
    tab.press("tab")
    tab.reload()
    expect figures(tab) == ["None", "12", "169", "£331.70"]
    expect table_rows(tab, "Schedule for Slope 1") == [
      "Duchess Lot 2 · 600 × 300 mm | 1 to 4 | 262.5 mm | 1,050 mm | 11 | 44 | £4.00 | £176.00",
      "Countess Lot 1 · 500 × 250 mm | 5 | 212.5 mm | 1,262.5 mm | 13 | 13 | £2.50 | £32.50",
      "Ladies Lot 3 · 400 × 200 mm | 6 to 12 | 162.5 mm | 2,400 mm | 16 | 112 | £1.10 | £123.20",
    ]

    tab.click("Use lot 2, Duchess")
    tab.type("Most rows from lot 1", "")
    tab.press("tab")
    expect figures(tab) == ["None", "13", "187", "£333.10"]
  })
}

test "a tick is drawn at once, and goes back if it can't be saved" with scenarios, test_tabs {
  play(() => {
    (_, ann) = (quarry_with(three_lots), joined("ann"))
    tab = ann.open_tab("/roofs/{add_roof(ann, "Shed", [])}")
    tab.set_network(:offline)
    tab.click("Use lot 1, Countess")
    tab.click("Use lot 2, Duchess")
    expect tab.count(css(".course")) == 11
    wait(2m)
    expect tab.count(css(".course")) == 0 and tab.has_text(css("body"), "can't be reached")
  })
}

test "a lot that sells out as it's ticked doesn't take later ticks with it"
    with scenarios, test_tabs {
  play(() => {
    (quarry, ann) = (quarry_with(three_lots), joined("ann"))
    tab = ann.open_tab("/roofs/{add_roof(ann, "Shed", [])}")
    tab.set_network(:offline)
    for label in ["Use lot 2, Duchess", "Use lot 1, Countess", "Use lot 3, Ladies"] {
      tab.click(label)
    }

    change_lot(quarry, 2, lot => lot.count = 0)
    tab.set_network(:ok)
    expect becomes_true(20s, () => tab.has_text(css("body"), "Lot 2 is no longer on the board."))
    tab.reload()
    expect figures(tab) == ["None", "13", "187", "£333.10"]
  })
}

test "a limit of no rows isn't saved, and the roofer is told why" with scenarios, test_tabs {
  play(() => {
    (_, ann) = (quarry_with(three_lots), joined("ann"))
    tab = ann.open_tab("/roofs/{add_roof(ann, "Shed", [1])}")
    for typed in ["3", each("0", "2.5")] {
      tab.type("Most rows from lot 1", typed)
      tab.press("tab")
    }

    expect figures(tab)[1] == "3"
    expect tab.has_text(css("body"), "Enter a whole number of rows, from 1 to 100,000.")
  })
}

// ## What the chooser says of each lot

test "each lot says what it gives this roof, or why it gives nothing" with scenarios, test_tabs {
  play(() => {
    (quarry, ann) = (quarry_with(three_lots), joined("ann"))
    _ = (
      list_lot(quarry, "Scraps", 300, 150, 20, 0.50),
      list_lot(quarry, "Singles", 250, 125, 100, 0.30),
    )
    tab = ann.open_tab("/roofs/{add_roof(ann, "Shed", [1, 2, 3])}")
    uses = css(".lot-use small")
    expect tab.texts(css(".lot-use > :first-child")) == [
      "44 of 50 slates", "91 of 100 slates", "0 of 1,200 slates", "0 of 20 slates",
      "0 of 100 slates",
    ]
    expect tab.texts(uses)
      == ["4 of 4 rows", "7 of 7 rows", "Not needed", "Too few for a row", "Up to 4 rows"]

    change_lot(quarry, 2, lot => lot.count = 0)
    expect becomes_true(15s, () => tab.is_visible("None left"))
    tab.click("Change measurements")
    tab.type("Lap (mm)", "250")
    tab.click("Save")
    expect tab.texts(uses)
      == ["None left", "7 of 7 rows", "21 of 75 rows", "Too few for a row", "Too short for the lap"]
  })
}

test "the chooser gives each lot's colour, and what the whole roof takes of it"
    with scenarios, test_tabs {
  play(() => {
    (quarry, ann) = (quarry_with(cottage_lots), joined("ann"))
    change_lot(
      quarry,
      list_lot(quarry, "Doubles", 300, 200, 1_000, 0.10),
      it => it.colour = :rustic,
    )
    id = add_cottage(ann)
    tab = ann.open_tab("/roofs/{id}")
    expect table_rows(tab, "Lots to choose") == [
      "Countess 500 × 250 mm · £2.50 · Heather | 91 of 100 slates 7 rows in all | ",
      "Ladies 400 × 200 mm · £1.20 · Heather | 336 of 400 slates 21 rows in all | ",
      "Doubles 300 × 200 mm · £0.10 · Rustic | 0 of 1,000 slates Up to 62 rows on South | ",
    ]

    tab.click("Use lot 3, Doubles")
    expect tab.texts(css(".lot-use small"))[2] == "Not needed"

    // South is still covered, and North now needs more than lots 1 and 2 have.
    change_slopes(ann, id, slopes => slopes[1].measurements.lap = 300)
    wait(5s)
    expect tab.texts(css(".lot-use small"))[2] == "Too short for the lap on North"
  })
}

test "a lot that wasn't needed takes over from one that has none left" with scenarios, test_tabs {
  play(() => {
    (quarry, ann) = (quarry_with(cottage_lots), joined("ann"))
    _ = list_lot(quarry, "Viscountess", 457, 229, 12, 2.50)
    _ = list_lot(quarry, "Doubles", 300, 200, 1_000, 0.10)
    tab = ann.open_tab("/roofs/{add_cottage(ann)}")
    uses = css(".lot-use small")
    expect tab.texts(uses)
      == ["7 rows in all", "Too few for a row", "21 rows in all", "Up to 62 rows on South"]
    tab.click("Use lot 4, Doubles")
    expect tab.texts(uses)[3] == "Not needed"

    change_lot(quarry, 1, lot => lot.count = 0)
    wait(5s)
    expect tab.is_checked("Use lot 1, Countess") and tab.texts(uses)[0] == "None left"
    expect tab.texts(css(".lot-use"))[3] == "112 of 1,000 slates 7 rows in all"
    expect figures(tab) == ["None", "32", "512", "£491.20"]
  })
}

test "an unticked lot counts rows of the widest slope that it can give one"
    with scenarios, test_tabs {
  (south, north) = (cottage.slopes[0], cottage.slopes[1])
  porch = Slope { id: 3, measurements: Measurements { width: 1_000, height: 900, lap: 100 } }

  // Lot 1 is too few for a row of the barn, which takes 101.
  barn = Slope {
    id: 4,
    name: "Barn",
    measurements: Measurements { ..usual_measurements, width: 25_001 },
  }

  (slopes, expected): (List<Slope>, List<Text>) = each(
    ([south, north, porch], ["Up to 7 rows on South", "Up to 25 rows on South"]),
    ([porch, north, south], ["Up to 7 rows on North", "Up to 25 rows on North"]),
    ([barn, porch], ["Up to 25 rows on Slope 2", "Up to 3 rows on Barn"]),
    ([south], ["Up to 7 rows", "Up to 25 rows"]),
  )
  play(() => {
    (_, ann) = (quarry_with(cottage_lots), joined("ann"))
    id = ann.send(Server.roofs.add(RoofDetails { ..cottage, slopes }))
    expect ann.open_tab("/roofs/{id}").texts(css(".lot-use small")) == expected
  })
}

test "the chooser counts spares, from just the lots that give a row" with scenarios, test_tabs {
  play(() => {
    (quarry, ann) = (quarry_with(cottage_lots), joined("ann"))
    _ = list_lot(quarry, "Doubles", 300, 200, 1_000, 0.10)
    tab = ann.open_tab("/roofs/{add_cottage_with_spares(ann, 5)}")
    tab.click("Use lot 3, Doubles")
    expect tab.texts(css(".lot-use > :first-child"))
      == ["96 of 100 slates", "353 of 400 slates", "0 of 1,000 slates"]
    expect figures(tab) == ["None", "28", "449", "£663.60"]

    for lot in ["Use lot 1, Countess", "Use lot 2, Ladies"] { tab.click(lot) }
    enter_spares(tab, "25")
    expect table_rows(tab, "Slates for the whole roof")
      == ["Doubles Lot 3 · 300 × 200 mm | Heather | 704 | 176 | 880 | £0.10 | £88.00"]
  })
}

test "both sides are told of a lot with too few spares, and fewer rows free them"
    with scenarios, test_tabs {
  warning = "The rows leave too few slates for 10% spares. Lot 1 (Countess) gives 9 of 10 spares."
  play(() => {
    (quarry, ann) = (quarry_with(cottage_lots), joined("ann"))
    tab = ann.open_tab("/roofs/{add_cottage_with_spares(ann, 10)}")
    expect tab.texts(css(".lot-use"))
      == ["100 of 100 slates 7 rows in all 9 of 10 spares", "370 of 400 slates 21 rows in all"]
    expect tab.is_visible("A lot's rows come first. Lower its “Most rows” to leave more spares.")
    expect tab.texts(css(".too-few-spares")) == [warning]

    // Lot 1 then lays 78, and lot 2 lays 352.
    tab.type("Most rows from lot 1", "3")
    tab.press("tab")
    expect tab.texts(css(".lot-use"))
      == ["86 of 100 slates 6 rows in all", "388 of 400 slates 22 rows in all"]
    expect tab.count(css(".warning")) == 0

    tab.type("Most rows from lot 1", "")
    tab.press("tab")
    tab.click("Offer for these slates")
    expect tab.texts(css("dialog .too-few-spares")) == [warning]
    tab.click("Send the offer")
    office = quarry.open_tab("/offers", browser: "office")
    office.click("Cottage")
    expect office.texts(css(".too-few-spares")) == [warning] and not office.is_disabled("Accept")
  })
}
