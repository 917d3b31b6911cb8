// Spares for breakage, from asking for them to buying them.
import test_tabs { BrowserTab, css }
import server/scenarios
import ../share/plan { Measurements, Slope }
import ./helpers {
  accept_offer, add_cottage, add_cottage_with_spares, change_lot, cottage_lots, counts, figures,
  joined, list_lot, offer_for, plan_of, quarry_with, signed_in, table_rows,
}
import ./main { play }
import ./roofs { RoofDetails }

// A roof's details as JSON, since its type can't hold a percentage that's outside the limits.
fn details_json(percent: Str) -> Text {
  slope = `{"id":1,"measurements":{"width":3100,"height":2400,"lap":75}}`
  "\{\"name\":\"Hall\",\"slopes\":[{slope}],\"spares_percent\":{percent}}"
}

test "the percentage is a whole number from 0 to 25" with scenarios {
  percent = each("25", "26", "-1", "2.5")
  (was, now) = (details_json("5"), details_json(percent))
  play(() => {
    ann = joined("ann")
    expect ann.post("/_calls/roofs/add", "\{\"details\":{was}}").status() == 200
    id = ann.send(Server.roofs.list())[0].id
    change = "\{\"id\":\"{id}\",\"change\":\{\"was\":{was},\"now\":{now}}}"
    codes = [
      ann.post("/_calls/roofs/add", "\{\"details\":{now}}").status(),
      ann.post("/_calls/roofs/update", change).status(),
    ]
    saved = ann.send(Server.roofs.list()).map(roof => Int(roof.plan.spares_percent))
    expect (codes, saved)
      == if percent == "25" { ([200, 200], [25, 25]) } else { ([400, 400], [5]) }
  })
}

// ## Through the page

fn enter_spares(tab: BrowserTab, typed: Str) {
  tab.click("Change measurements")
  tab.type("Spares (%)", typed)
  tab.click("Save")
}

test "a new roof starts at 0%, and blank means 0" with scenarios, test_tabs {
  (typed, saved) = each(("25", 25), ("", 0))
  play(() => {
    ann = joined("ann")
    tab = ann.open_tab("/roofs")
    tab.click("Measure a roof")
    expect tab.value("Spares (%)") == "0"
    tab.type("Name", "Hall")
    tab.type("Width (mm)", "3100")
    tab.type("Height (mm)", "2400")
    tab.type("Spares (%)", typed)
    tab.click("Choose lots")
    expect ann.send(Server.roofs.list()).map(roof => Int(roof.plan.spares_percent)) == [saved]
  })
}

test "the figures follow the percentage, and the ticks stay" with scenarios, test_tabs {
  play(() => {
    (_, ann) = (quarry_with(cottage_lots), joined("ann"))
    tab = ann.open_tab("/roofs/{add_cottage(ann)}")
    enter_spares(tab, "5")
    expect figures(tab) == ["None", "28", "449", "£663.60"]
    enter_spares(tab, "1")
    expect figures(tab) == ["None", "28", "432", "£638.00"]
    enter_spares(tab, "")
    expect figures(tab) == ["None", "28", "427", "£630.70"]

    // The blank isn't taken for someone else's change.
    enter_spares(tab, "5")
    expect figures(tab) == ["None", "28", "449", "£663.60"]
  })
}

test "a wrong percentage is shown at its field, and what was typed stays"
    with scenarios, test_tabs {
  typed = each("26", "-1", "2.5")
  message = if typed == "2.5" {
    "Enter a whole number."
  } else {
    "Enter a whole number from 0 to 25."
  }

  play(() => {
    (_, ann) = (quarry_with(cottage_lots), joined("ann"))
    id = add_cottage_with_spares(ann, 5)
    tab = ann.open_tab("/roofs/{id}")
    enter_spares(tab, typed)
    expect tab.texts(css(".field-error")) == [message]
    expect tab.is_focused("Spares (%)") and tab.value("Spares (%)") == typed
    expect plan_of(ann, id).spares_percent == 5
  })
}

// What's said under "Slates for the whole roof".
fn allowance(tab: BrowserTab) -> List<Text> { tab.texts(css("section hgroup p")) }

test "the planner and the offer list each lot's spares, but don't lay them"
    with scenarios, test_tabs {
  play(() => {
    (quarry, ann) = (quarry_with(cottage_lots), joined("ann"))
    roof = add_cottage_with_spares(ann, 5)
    tab = if each(true, false) {
      ann.open_tab("/roofs/{roof}")
    } else {
      quarry.open_tab("/offers/{offer_for(ann, roof, 640.00)}")
    }

    expect figures(tab) == ["None", "28", "449", "£663.60"] and tab.count(css(".course")) == 28
    expect allowance(tab) == [
      "Spares are 5% of each lot's laid slates, rounded up. Nothing is added for a doubled row at the eaves.",
    ]
    expect table_rows(tab, "Slates for the whole roof") == [
      "Countess Lot 1 · 500 × 250 mm | Heather | 91 | 5 | 96 | £2.50 | £240.00",
      "Ladies Lot 2 · 400 × 200 mm | Heather | 336 | 17 | 353 | £1.20 | £423.60",
    ]
    expect table_rows(tab, "Schedule for South") == [
      "Countess Lot 1 · 500 × 250 mm | 1 to 4 | 212.5 mm | 850 mm | 13 | 52 | £2.50 | £130.00",
      "Ladies Lot 2 · 400 × 200 mm | 5 to 14 | 162.5 mm | 2,475 mm | 16 | 160 | £1.20 | £192.00",
    ]
  })
}

test "the page says that nothing is added for breakage at 0%" with scenarios, test_tabs {
  play(() => {
    (_, ann) = (quarry_with(cottage_lots), joined("ann"))
    expect allowance(ann.open_tab("/roofs/{add_cottage(ann)}"))
      == ["Spares are 0%. Nothing is added for breakage, or for a doubled row at the eaves."]
  })
}

test "the chooser counts spares, from just the lots that give a row" with scenarios, test_tabs {
  play(() => {
    (quarry, ann) = (quarry_with(cottage_lots), joined("ann"))
    _ = list_lot(quarry, "Doubles", 300, 200, 1_000, 0.10)
    tab = ann.open_tab("/roofs/{add_cottage_with_spares(ann, 5)}")
    tab.click("Use lot 3, Doubles")
    expect tab.texts(css(".lot-use > :first-child"))
      == ["96 of 100 slates", "353 of 400 slates", "0 of 1,000 slates"]
    expect figures(tab) == ["None", "28", "449", "£663.60"]

    for lot in ["Use lot 1, Countess", "Use lot 2, Ladies"] { tab.click(lot) }
    enter_spares(tab, "25")
    expect table_rows(tab, "Slates for the whole roof")
      == ["Doubles Lot 3 · 300 × 200 mm | Heather | 704 | 176 | 880 | £0.10 | £88.00"]
  })
}

test "the card, the offer, the list and the question before a sale all count spares"
    with scenarios, test_tabs {
  play(() => {
    (quarry, ann) = (quarry_with(cottage_lots), joined("ann"))
    _ = add_cottage_with_spares(ann, 5)
    tab = ann.open_tab("/roofs")
    expect tab.texts(css(".card .row")) == ["Fully covered £663.60"]
    tab.click("Cottage")
    tab.click("Offer for these slates")
    expect tab.texts(css("dialog li")) == [
      "96 × Countess Lot 1 · 500 × 250 mm · Heather Including 5 spares £240.00",
      "353 × Ladies Lot 2 · 400 × 200 mm · Heather Including 17 spares £423.60",
      "List price £663.60",
    ]
    expect tab.value("Your offer (£)") == "663.60"
    tab.type("Your offer (£)", "640")
    tab.click("Send the offer")
    expect tab.is_visible("£23.60 below list") and not tab.is_visible("Change measurements")

    change_lot(quarry, 2, lot => lot.price = 1.00)
    office = quarry.open_tab("/offers", browser: "office")
    expect table_rows(office, "Offers")
      == ["Cottage | ann | now | 449 | £663.60 £593.00 today | £640.00 | Waiting"]
    office.click("Cottage")
    expect office.is_visible("The list price was £663.60, and is £593.00 at today's prices.")
    office.click("Accept")
    expect office.is_visible("Sell 449 slates for £640.00?")
  })
}

test "both sides are told of a lot with too few spares, and fewer rows free them"
    with scenarios, test_tabs {
  warning = "The rows leave too few slates for 10% spares. Lot 1 (Countess) gives 9 of 10 spares."
  play(() => {
    (quarry, ann) = (quarry_with(cottage_lots), joined("ann"))
    tab = ann.open_tab("/roofs/{add_cottage_with_spares(ann, 10)}")
    expect tab.texts(css(".lot-use"))
      == ["100 of 100 slates 7 rows in all 9 of 10 spares", "370 of 400 slates 21 rows in all"]
    expect tab.is_visible("A lot's rows come first. Lower its “Most rows” to leave more spares.")
    expect tab.texts(css(".too-few-spares")) == [warning]

    // Lot 1 then lays 78, and lot 2 lays 352.
    tab.type("Most rows from lot 1", "3")
    tab.press("tab")
    expect tab.texts(css(".lot-use"))
      == ["86 of 100 slates 6 rows in all", "388 of 400 slates 22 rows in all"]
    expect tab.count(css(".warning")) == 0

    tab.type("Most rows from lot 1", "")
    tab.press("tab")
    tab.click("Offer for these slates")
    expect tab.texts(css("dialog .too-few-spares")) == [warning]
    tab.click("Send the offer")
    office = quarry.open_tab("/offers", browser: "office")
    office.click("Cottage")
    expect office.texts(css(".too-few-spares")) == [warning] and not office.is_disabled("Accept")
  })
}

test "the largest lots give spares up to their last slate" with scenarios, test_tabs {
  play(() => {
    (quarry, ann) = (signed_in("admin"), joined("ann"))
    for _ in 0..4 { _ = list_lot(quarry, "Slivers", 301, 300, 100_000, 1_000.00) }
    measurements = Measurements { width: 300, height: 20_000, lap: 300 }
    slopes = List.filled_by(8, id => Slope { id, measurements })
    id = ann.send(Server.roofs.add(RoofDetails { name: "Keep", slopes, spares_percent: 25 }))
    tab = ann.open_tab("/roofs/{id}")
    tab.click("Suggest a cheap mix")

    // Three lots are laid whole, and the fourth lays 20,000.
    expect figures(tab) == ["None", "320,000", "325,000", "£325,000,000.00"]
    expect tab.texts(css(".lot-use .warning")) == List.filled(3, Text("0 of 25,000 spares"))
    accept_offer(quarry, offer_for(ann, id, 10_000_000.00))
    expect counts(ann) == [75_000]
  })
}
