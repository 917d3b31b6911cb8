import test_tabs { css }
import server/scenarios { becomes_true, wait }
import ../share/plan { Measurements, one_slope }
import ./helpers {
  add_roof, change_lot, figures, joined, list_lot, plan_of, quarry_with, signed_in, table_rows,
  three_lots,
}
import ./main { play }

test "a roof's plan follows the board" with scenarios {
  play(() => {
    (quarry, ann) = (quarry_with(three_lots), joined("ann"))
    id = add_roof(ann, "Shed", [1, 2])
    expect plan_of(ann, id).slates() == 44 + 91 and plan_of(ann, id).uncovered(0) == 0.0
    change_lot(quarry, 2, lot => lot.count = 0)
    expect plan_of(ann, id).slates() == 91 and plan_of(ann, id).uncovered(0) == 912.5
  })
}

test "a lot can't be picked twice, or once it has left the board" with scenarios {
  play(() => {
    (quarry, ann) = (quarry_with(three_lots), joined("ann"))
    expect add_roof(ann, "Shed", [1, 1]) fails e and e.message == "Lot 1 can only be chosen once."
    expect add_roof(ann, "Shed", [9]) fails e and e.kind is :not_found

    id = add_roof(ann, "Shed", [2])
    change_lot(quarry, 2, lot => lot.count = 0)
    (barn, both) = (add_roof(ann, "Barn", []), [Pick { lot: 2 }, Pick { lot: 3 }])
    expect ann.send(Server.roofs.set_picks(barn, both)) == [2]
    expect ann.send(Server.roofs.planner(barn)).picks == [Pick { lot: 3 }]

    // One that was ticked while it was on the board stays ticked.
    expect ann.send(Server.roofs.set_picks(id, both)).is_empty()
    expect ann.send(Server.roofs.planner(id)).picks == both
  })
}

test "neither staff nor another roofer can open, change or delete a roof" with scenarios {
  play(() => {
    (quarry, ann) = (quarry_with(three_lots), joined("ann"))
    roof = ann.send(Server.roofs.planner(add_roof(ann, "Shed", [1]))).roof
    change = Edit.of(roof.details, RoofDetails { ..roof.details, name: "Mine" })
    for other in [quarry, joined("bo")] {
      expect other.send(Server.roofs.list()).is_empty()
      expect other.send(Server.roofs.planner(roof.id)) fails e and e.kind is :not_found
      expect other.send(Server.roofs.update(roof.id, change)) fails e and e.kind is :not_found
      expect other.send(Server.roofs.set_picks(roof.id, [])) fails e and e.kind is :not_found
      expect other.send(Server.roofs.delete(Seen.of(roof))) fails e and e.kind is :not_found
    }
  })
}

// ## Through the page

test "a roofer measures a roof, after a mistake, and finds it listed" with scenarios, test_tabs {
  play(() => {
    tab = joined("ann").open_tab("/roofs")
    expect tab.has_text(css(".empty"), "Measure a roof, and see how")
    tab.click("Measure a roof")
    tab.type("Name", "Shed")
    tab.type("Width (mm)", "3")
    tab.type("Height (mm)", "2400")
    tab.click("Choose lots")
    expect tab.is_visible("Enter a width from 300 to 50,000 mm.")
    tab.type("Width (mm)", "3100")
    tab.click("Choose lots")
    expect tab.is_visible("Choose lots") and tab.is_visible("No rows are laid yet.")
    tab.click("Roofs")
    expect tab.is_visible("1 slope, 3,100 mm wide, 2,400 mm high, 75 mm lap")
    expect tab.is_visible("2,400 mm uncovered")
  })
}

test "each roof's card has its coverage and its price, newest first" with scenarios, test_tabs {
  play(() => {
    (_, ann) = (quarry_with(three_lots), joined("ann"))
    _ = (add_roof(ann, "Shed", [1, 2]), add_roof(ann, "Barn", [1]))
    tab = ann.open_tab("/roofs")
    expect tab.texts(css(".card h2")) == ["Barn", "Shed"]
    expect tab.texts(css(".card .badge")) == ["912.5 mm uncovered", "Fully covered"]
    expect tab.texts(css(".card strong")) == ["£227.50", "£403.50"]
  })
}

test "the drawing has each row at its height, with its slates' width" with scenarios, test_tabs {
  play(() => {
    (_, ann) = (quarry_with(three_lots), joined("ann"))
    _ = add_roof(ann, "Shed", [1, 2])
    tab = ann.open_tab("/roofs")
    expect tab.count(css(".course")) == 11

    // Each row's lower edge, down from the ridge, with its climb and the spacing of its joints.
    for (band, row, edge, climb, joints) in [
      (1, 1, "2400.0", "262.5", "10 290"),
      (1, 4, "1612.5", "262.5", "10 290"),
      (2, 1, "1350.0", "212.5", "8 242"),
      (2, 7, "75.0", "212.5", "8 242"),
    ] {
      course: Text = ".band:nth-of-type({band}) .course:nth-of-type({row})"
      expect tab.attribute(css("{course} .edge"), "d") == "M 0 {edge} H 3100"
      expect tab.attribute(css(course), "stroke-width") == climb
      expect tab.attribute(css("{course} .joints"), "stroke-dasharray") == joints
    }

    // The second row is half a slate along, and each band's colour starts at its top row.
    second_row = ".band:nth-of-type(1) .course:nth-of-type(2) .joints"
    expect tab.attribute(css(second_row), "stroke-dashoffset") == "150"
    expect tab.attribute(css(".band:nth-of-type(1) > rect"), "y") == "1350.0"
    expect tab.attribute(css(".band:nth-of-type(2) > rect"), "y") == "-137.5"
  })
}

test "ticking lots lays them longest first, and the figures follow" with scenarios, test_tabs {
  play(() => {
    (_, ann) = (quarry_with(three_lots), joined("ann"))
    tab = ann.open_tab("/roofs/{add_roof(ann, "Shed", [])}")
    tab.click("Use lot 1, Countess")
    expect figures(tab) == ["912.5 mm", "7", "91", "£227.50"]
    expect tab.texts(css(".labels text")) == ["Countess · 7 rows", "912.5 mm uncovered"]
    expect tab.attribute(css(".labels text", text: "912.5 mm uncovered"), "y") == "456.3"

    tab.click("Use lot 3, Ladies")
    tab.click("Use lot 2, Duchess")
    tab.type("Most rows from lot 1", "1")
    tab.press("tab")
    tab.reload()
    expect figures(tab) == ["None", "12", "169", "£331.70"]
    expect table_rows(tab, "Schedule for Slope 1") == [
      "Duchess Lot 2 · 600 × 300 mm | 1 to 4 | 262.5 mm | 1,050 mm | 11 | 44 | £4.00 | £176.00",
      "Countess Lot 1 · 500 × 250 mm | 5 | 212.5 mm | 1,262.5 mm | 13 | 13 | £2.50 | £32.50",
      "Ladies Lot 3 · 400 × 200 mm | 6 to 12 | 162.5 mm | 2,400 mm | 16 | 112 | £1.10 | £123.20",
    ]

    tab.click("Use lot 2, Duchess")
    tab.type("Most rows from lot 1", "")
    tab.press("tab")
    expect figures(tab) == ["None", "13", "187", "£333.10"]
  })
}

test "each lot says what it gives this roof, or why it gives nothing" with scenarios, test_tabs {
  play(() => {
    (quarry, ann) = (quarry_with(three_lots), joined("ann"))
    _ = (
      list_lot(quarry, "Scraps", 300, 150, 20, 0.50),
      list_lot(quarry, "Singles", 250, 125, 100, 0.30),
    )
    tab = ann.open_tab("/roofs/{add_roof(ann, "Shed", [1, 2, 3])}")
    uses = css(".lot-use small")
    expect tab.texts(css(".lot-use > :first-child")) == [
      "44 of 50 slates", "91 of 100 slates", "0 of 1,200 slates", "0 of 20 slates",
      "0 of 100 slates",
    ]
    expect tab.texts(uses)
      == ["4 of 4 rows", "7 of 7 rows", "Not needed", "Too few for a row", "Up to 4 rows"]

    change_lot(quarry, 2, lot => lot.count = 0)
    expect becomes_true(15s, () => tab.is_visible("None left"))
    tab.click("Change measurements")
    tab.type("Lap (mm)", "250")
    tab.click("Save")
    expect tab.texts(uses)
      == ["None left", "7 of 7 rows", "21 of 75 rows", "Too few for a row", "Too short for the lap"]
  })
}

test "a tick is drawn at once, and goes back if it can't be saved" with scenarios, test_tabs {
  play(() => {
    (_, ann) = (quarry_with(three_lots), joined("ann"))
    tab = ann.open_tab("/roofs/{add_roof(ann, "Shed", [])}")
    tab.set_network(:offline)
    tab.click("Use lot 1, Countess")
    tab.click("Use lot 2, Duchess")
    expect tab.count(css(".course")) == 11
    wait(2m)
    expect tab.count(css(".course")) == 0 and tab.has_text(css("body"), "can't be reached")
  })
}

test "a roofer deletes a roof, once they've confirmed it" with scenarios, test_tabs {
  play(() => {
    ann = joined("ann")
    tab = ann.open_tab("/roofs/{add_roof(ann, "Shed", [])}")
    tab.click("Delete")
    tab.click("Delete roof")
    expect tab.address() == "/roofs" and ann.send(Server.roofs.list()).is_empty()
  })
}

test "a roofer asks for a cheap mix, and can undo it" with scenarios, test_tabs {
  play(() => {
    ann = joined("ann")
    tab = ann.open_tab("/roofs/{add_roof(ann, "Bare", [])}")
    tab.click("Suggest a cheap mix")
    expect tab.has_text(css("body"), "No lot on the board can give this roof a row.")

    _ = quarry_with(three_lots)
    tab.visit("/roofs/{add_roof(ann, "Shed", [2])}")
    tab.click("Suggest a cheap mix")
    expect figures(tab) == ["None", "15", "240", "£264.00"]
    tab.click("Undo")
    expect figures(tab) == ["1,350 mm", "4", "44", "£176.00"]
  })
}

test "Undo brings back the roofer's own mix, however often they press Suggest"
    with scenarios, test_tabs {
  set_time_limit(2m)
  (presses, is_slow) = (each(1..=3), each(false, true))
  play(() => {
    (_, ann) = (quarry_with(three_lots), joined("ann"))
    (id, own) = (add_roof(ann, "Shed", []), [Pick { lot: 2, row_limit: 3 }, Pick { lot: 1 }])
    _ = ann.send(Server.roofs.set_picks(id, own))
    tab = ann.open_tab("/roofs/{id}")
    if is_slow { tab.set_network(:late_request(2s)) }
    for _ in 0..presses { tab.click("Suggest a cheap mix") }
    tab.set_network(:ok)
    expect becomes_true(15s, () => tab.is_visible("Undo"))
    expect ann.send(Server.roofs.planner(id)).picks == [Pick { lot: 3 }]
    tab.click("Undo")
    expect ann.send(Server.roofs.planner(id)).picks == own
  })
}

test "a suggestion is undone even if one of the earlier lots has sold out"
    with scenarios, test_tabs {
  play(() => {
    (quarry, ann) = (quarry_with(three_lots), joined("ann"))
    tab = ann.open_tab("/roofs/{add_roof(ann, "Shed", [1, 2])}")
    change_lot(quarry, 2, lot => lot.count = 0)
    expect becomes_true(15s, () => tab.is_visible("None left"))
    tab.click("Suggest a cheap mix")
    tab.click("Undo")
    expect figures(tab) == ["912.5 mm", "7", "91", "£227.50"]
    expect tab.has_text(css("body"), "Lot 2 is no longer on the board.")
  })
}

test "a lot that sells out as it's ticked doesn't take later ticks with it"
    with scenarios, test_tabs {
  play(() => {
    (quarry, ann) = (quarry_with(three_lots), joined("ann"))
    tab = ann.open_tab("/roofs/{add_roof(ann, "Shed", [])}")
    tab.set_network(:offline)
    for label in ["Use lot 2, Duchess", "Use lot 1, Countess", "Use lot 3, Ladies"] {
      tab.click(label)
    }

    change_lot(quarry, 2, lot => lot.count = 0)
    tab.set_network(:ok)
    expect becomes_true(20s, () => tab.has_text(css("body"), "Lot 2 is no longer on the board."))
    tab.reload()
    expect figures(tab) == ["None", "13", "187", "£333.10"]
  })
}

test "a limit of no rows isn't saved, and the roofer is told why" with scenarios, test_tabs {
  play(() => {
    (_, ann) = (quarry_with(three_lots), joined("ann"))
    tab = ann.open_tab("/roofs/{add_roof(ann, "Shed", [1])}")
    for typed in ["3", each("0", "2.5")] {
      tab.type("Most rows from lot 1", typed)
      tab.press("tab")
    }

    expect figures(tab)[1] == "3"
    expect tab.has_text(css("body"), "Enter a whole number of rows, from 1 to 100,000.")
  })
}

test "a roof of the most rows that the limits allow is still drawn" with scenarios, test_tabs {
  play(() => {
    ann = joined("ann")
    lot = list_lot(signed_in("admin"), "Slivers", 301, 300, 100_000, 1_000.00)
    slopes = one_slope(Measurements { width: 300, height: 20_000, lap: 300 })
    tab = ann.open_tab("/roofs/{ann.send(Server.roofs.add(RoofDetails { name: "Spire", slopes }))}")
    tab.click("Use lot {lot}, Slivers")
    expect figures(tab) == ["None", "40,000", "40,000", "£40,000,000.00"]
    expect tab.count(css(".band")) == 1 and tab.count(css(".course")) == 0
  })
}
