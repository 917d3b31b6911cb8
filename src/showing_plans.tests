// A plan's drawings, figures and tables, in the planner, in an offer and on its roof's card.
import test_tabs { BrowserTab, css }
import server/scenarios
import ../share/plan { Measurements, Slope, one_slope }
import ../share/roof_details { RoofDetails }
import ./helpers {
  accept_offer, add_cottage, add_cottage_with_spares, add_roof, change_lot, change_slopes,
  cottage_lots, counts, figures, joined, list_lot, offer_for, quarry_with, signed_in, table_rows,
  three_lots,
}
import ./main { play }
import ./roofs

test "each roof's card has its coverage and its price, newest first" with scenarios, test_tabs {
  play(() => {
    (_, ann) = (quarry_with(three_lots), joined("ann"))
    _ = (add_roof(ann, "Shed", [1, 2]), add_roof(ann, "Barn", [1]))
    tab = ann.open_tab("/roofs")
    expect tab.texts(css(".card h2")) == ["Barn", "Shed"]
    expect tab.texts(css(".card .badge")) == ["912.5 mm uncovered", "Fully covered"]
    expect tab.texts(css(".card strong")) == ["£227.50", "£403.50"]
  })
}

test "the drawing has each row at its height, with its slates' width" with scenarios, test_tabs {
  play(() => {
    (_, ann) = (quarry_with(three_lots), joined("ann"))
    _ = add_roof(ann, "Shed", [1, 2])
    tab = ann.open_tab("/roofs")
    expect tab.count(css(".course")) == 11

    // Each row's lower edge, down from the ridge, with its climb and the spacing of its joints.
    for (band, row, edge, climb, joints) in [
      (1, 1, "2400.0", "262.5", "10 290"),
      (1, 4, "1612.5", "262.5", "10 290"),
      (2, 1, "1350.0", "212.5", "8 242"),
      (2, 7, "75.0", "212.5", "8 242"),
    ] {
      course: Text = ".band:nth-of-type({band}) .course:nth-of-type({row})"
      expect tab.attribute(css("{course} .edge"), "d") == "M 0 {edge} H 3100"
      expect tab.attribute(css(course), "stroke-width") == climb
      expect tab.attribute(css("{course} .joints"), "stroke-dasharray") == joints
    }

    // The second row is half a slate along, and each band's colour starts at its top row.
    second_row = ".band:nth-of-type(1) .course:nth-of-type(2) .joints"
    expect tab.attribute(css(second_row), "stroke-dashoffset") == "150"
    expect tab.attribute(css(".band:nth-of-type(1) > rect"), "y") == "1350.0"
    expect tab.attribute(css(".band:nth-of-type(2) > rect"), "y") == "-137.5"
  })
}

test "both tables follow a new width, even if the rows stay as they were"
    with scenarios, test_tabs {
  play(() => {
    (_, ann) = (quarry_with(cottage_lots), joined("ann"))
    tab = ann.open_tab("/roofs/{add_roof(ann, "Shed", [2])}")
    expect figures(tab) == ["None", "15", "240", "£288.00"]
    tab.click("Change measurements")
    tab.type("Width (mm)", "2000")
    tab.click("Save")
    expect table_rows(tab, "Slates for the whole roof")
      == ["Ladies Lot 2 · 400 × 200 mm | Heather | 150 | 0 | 150 | £1.20 | £180.00"]
    expect table_rows(tab, "Schedule for Slope 1") == [
      "Ladies Lot 2 · 400 × 200 mm | 1 to 15 | 162.5 mm | 2,437.5 mm | 10 | 150 | £1.20 | £180.00",
    ]
  })
}

test "a roof of the most rows that the limits allow is still drawn" with scenarios, test_tabs {
  play(() => {
    ann = joined("ann")
    lot = list_lot(signed_in("admin"), "Slivers", 301, 300, 100_000, 1_000.00)
    slopes = one_slope(Measurements { width: 300, height: 20_000, lap: 300 })
    tab = ann.open_tab("/roofs/{ann.send(Server.roofs.add(RoofDetails { name: "Spire", slopes }))}")
    tab.click("Use lot {lot}, Slivers")
    expect figures(tab) == ["None", "40,000", "40,000", "£40,000,000.00"]
    expect tab.count(css(".band")) == 1 and tab.count(css(".course")) == 0
  })
}

// ## Several slopes

// Each slope's name, coverage and size, as they are above its drawing.
fn headings(tab: BrowserTab) -> List<Text> { tab.texts(css(".slope-pictures .slope-heading > *")) }

const usual_size = "3,100 mm wide, 2,400 mm high, 75 mm lap"

test "the planner and the offer show each slope, and each lot once" with scenarios, test_tabs {
  play(() => {
    (quarry, ann) = (quarry_with(cottage_lots), joined("ann"))
    change_lot(quarry, 2, lot => lot.colour = :green)
    roof = add_cottage(ann)
    tab = if each(true, false) {
      ann.open_tab("/roofs/{roof}")
    } else {
      quarry.open_tab("/offers/{offer_for(ann, roof, 600.00)}")
    }

    expect headings(tab)
      == ["South", "Fully covered", usual_size, "North", "Fully covered", usual_size]
    expect tab.texts(css(".labels text"))
      == ["Countess · 4 rows", "Ladies · 10 rows", "Countess · 3 rows", "Ladies · 11 rows"]
    expect figures(tab) == ["None", "28", "427", "£630.70"] and tab.count(css(".course")) == 28
    expect table_rows(tab, "Slates for the whole roof") == [
      "Countess Lot 1 · 500 × 250 mm | Heather | 91 | 0 | 91 | £2.50 | £227.50",
      "Ladies Lot 2 · 400 × 200 mm | Sea green | 336 | 0 | 336 | £1.20 | £403.20",
    ]
    expect table_rows(tab, "Schedule for South") == [
      "Countess Lot 1 · 500 × 250 mm | 1 to 4 | 212.5 mm | 850 mm | 13 | 52 | £2.50 | £130.00",
      "Ladies Lot 2 · 400 × 200 mm | 5 to 14 | 162.5 mm | 2,475 mm | 16 | 160 | £1.20 | £192.00",
    ]
    expect table_rows(tab, "Schedule for North") == [
      "Countess Lot 1 · 500 × 250 mm | 1 to 3 | 212.5 mm | 637.5 mm | 13 | 39 | £2.50 | £97.50",
      "Ladies Lot 2 · 400 × 200 mm | 4 to 14 | 162.5 mm | 2,425 mm | 16 | 176 | £1.20 | £211.20",
    ]
  })
}

test "a slope is scheduled by its own measurements, with just the lots that it has"
    with scenarios, test_tabs {
  play(() => {
    (_, ann) = (quarry_with(cottage_lots), joined("ann"))
    (id, porch) = (add_cottage(ann), Measurements { width: 1_000, height: 900, lap: 100 })
    change_slopes(ann, id, slopes => slopes.push(Slope { id: 3, measurements: porch }))
    tab = ann.open_tab("/roofs/{id}")
    expect headings(tab)[6..]
      == ["Slope 3", "Fully covered", "1,000 mm wide, 900 mm high, 100 mm lap"]
    expect figures(tab) == ["None", "33", "450", "£667.40"]
    expect table_rows(tab, "Schedule for Slope 3")
      == ["Countess Lot 1 · 500 × 250 mm | 1 to 5 | 200 mm | 1,000 mm | 4 | 20 | £2.50 | £50.00"]
  })
}

test "a roof with one slope left bare isn't called covered, and both sides see which"
    with scenarios, test_tabs {
  play(() => {
    (quarry, ann) = (quarry_with(cottage_lots), joined("ann"))
    (id, _, _) = (add_cottage(ann), add_cottage(ann), add_roof(ann, "Shed", [1, 2]))
    tab = ann.open_tab("/roofs/{id}")
    tab.type("Most rows from lot 1", "2")
    tab.press("tab")
    expect figures(tab) == ["On 1 slope", "29", "452", "£610.00"]
    tab.click("Offer for these slates")
    expect tab.texts(css("dialog li")) == [
      "52 × Countess Lot 1 · 500 × 250 mm · Heather £130.00",
      "400 × Ladies Lot 2 · 400 × 200 mm · Heather £480.00",
      "List price £610.00",
    ]
    expect tab.is_visible("These slates leave 25 mm uncovered on North.")
    tab.click("Send the offer")
    expect not tab.is_visible("Change measurements")

    tab.click("Roofs")
    expect tab.texts(css(".card > .muted")) == ["1 slope, {usual_size}", "2 slopes", "2 slopes"]
    expect tab.count(css(".thumbnail > svg")) == 5
    expect tab.texts(css(".card .row")) == [
      "Fully covered £342.70",
      "Fully covered £630.70",
      "Uncovered height on 1 slope Waiting £610.00",
    ]

    office = quarry.open_tab("/offers", browser: "office")
    expect table_rows(office, "Offers")
      == ["Cottage | ann | now | 452 | £610.00 | £610.00 | Waiting"]
    office.click("Cottage")
    office.resize(390, 800)
    expect headings(office)
      == ["South", "Fully covered", usual_size, "North", "25 mm uncovered", usual_size]
    expect office.texts(css(".schedule .badge")) == ["Fully covered", "25 mm uncovered"]
    office.click("Accept")
    expect office.is_visible("Sell 452 slates for £610.00?")
  })
}

test "two bare slopes are counted, and each is named before an offer" with scenarios, test_tabs {
  play(() => {
    (_, ann) = (quarry_with(cottage_lots), joined("ann"))
    tab = ann.open_tab("/roofs/{add_cottage(ann)}")
    tab.type("Most rows from lot 1", "1")
    tab.press("tab")
    rows = css(".schedule tbody tr > :nth-child(2)")
    expect tab.texts(rows) == ["1", "2 to 14", "1", "2 to 13"]
    expect figures(tab) == ["On 2 slopes", "27", "426", "£545.00"]
    tab.click("Offer for these slates")
    expect tab.is_visible(
      "These slates leave 75 mm uncovered on South, and 237.5 mm uncovered on North."
    )
    tab.visit("/roofs")
    expect tab.texts(css(".card .row")) == ["Uncovered height on 2 slopes £545.00"]
  })
}

// ## Spares

// What's said under "Slates for the whole roof".
fn allowance(tab: BrowserTab) -> List<Text> { tab.texts(css("section hgroup p")) }

test "the planner and the offer list each lot's spares, but don't lay them"
    with scenarios, test_tabs {
  play(() => {
    (quarry, ann) = (quarry_with(cottage_lots), joined("ann"))
    roof = add_cottage_with_spares(ann, 5)
    tab = if each(true, false) {
      ann.open_tab("/roofs/{roof}")
    } else {
      quarry.open_tab("/offers/{offer_for(ann, roof, 640.00)}")
    }

    expect figures(tab) == ["None", "28", "449", "£663.60"] and tab.count(css(".course")) == 28
    expect allowance(tab) == [
      "Spares are 5% of each lot's laid slates, rounded up. Nothing is added for a doubled row at the eaves.",
    ]
    expect table_rows(tab, "Slates for the whole roof") == [
      "Countess Lot 1 · 500 × 250 mm | Heather | 91 | 5 | 96 | £2.50 | £240.00",
      "Ladies Lot 2 · 400 × 200 mm | Heather | 336 | 17 | 353 | £1.20 | £423.60",
    ]
    expect table_rows(tab, "Schedule for South") == [
      "Countess Lot 1 · 500 × 250 mm | 1 to 4 | 212.5 mm | 850 mm | 13 | 52 | £2.50 | £130.00",
      "Ladies Lot 2 · 400 × 200 mm | 5 to 14 | 162.5 mm | 2,475 mm | 16 | 160 | £1.20 | £192.00",
    ]
  })
}

test "the page says that nothing is added for breakage at 0%" with scenarios, test_tabs {
  play(() => {
    (_, ann) = (quarry_with(cottage_lots), joined("ann"))
    expect allowance(ann.open_tab("/roofs/{add_cottage(ann)}"))
      == ["Spares are 0%. Nothing is added for breakage, or for a doubled row at the eaves."]
  })
}

test "the card, the offer, the list and the question before a sale all count spares"
    with scenarios, test_tabs {
  play(() => {
    (quarry, ann) = (quarry_with(cottage_lots), joined("ann"))
    _ = add_cottage_with_spares(ann, 5)
    tab = ann.open_tab("/roofs")
    expect tab.texts(css(".card .row")) == ["Fully covered £663.60"]
    tab.click("Cottage")
    tab.click("Offer for these slates")
    expect tab.texts(css("dialog li")) == [
      "96 × Countess Lot 1 · 500 × 250 mm · Heather Including 5 spares £240.00",
      "353 × Ladies Lot 2 · 400 × 200 mm · Heather Including 17 spares £423.60",
      "List price £663.60",
    ]
    expect tab.value("Your offer (£)") == "663.60"
    tab.type("Your offer (£)", "640")
    tab.click("Send the offer")
    expect tab.is_visible("£23.60 below list") and not tab.is_visible("Change measurements")

    change_lot(quarry, 2, lot => lot.price = 1.00)
    office = quarry.open_tab("/offers", browser: "office")
    expect table_rows(office, "Offers")
      == ["Cottage | ann | now | 449 | £663.60 £593.00 today | £640.00 | Waiting"]
    office.click("Cottage")
    expect office.is_visible("The list price was £663.60, and is £593.00 at today's prices.")
    office.click("Accept")
    expect office.is_visible("Sell 449 slates for £640.00?")
  })
}

test "the largest lots give spares up to their last slate" with scenarios, test_tabs {
  play(() => {
    (quarry, ann) = (signed_in("admin"), joined("ann"))
    for _ in 0..4 { _ = list_lot(quarry, "Slivers", 301, 300, 100_000, 1_000.00) }
    measurements = Measurements { width: 300, height: 20_000, lap: 300 }
    slopes = List.filled_by(8, id => Slope { id, measurements })
    id = ann.send(Server.roofs.add(RoofDetails { name: "Keep", slopes, spares_percent: 25 }))
    tab = ann.open_tab("/roofs/{id}")
    tab.click("Suggest a cheap mix")

    // Three lots are laid whole, and the fourth lays 20,000.
    expect figures(tab) == ["None", "320,000", "325,000", "£325,000,000.00"]
    expect tab.texts(css(".lot-use .warning")) == List.filled(3, Text("0 of 25,000 spares"))
    accept_offer(quarry, offer_for(ann, id, 10_000_000.00))
    expect counts(ann) == [75_000]
  })
}
