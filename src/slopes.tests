// A roof of several slopes, from measuring it to buying its slates.
import calls { Edit }
import test_tabs { BrowserTab, css }
import server/scenarios { TestClient, wait }
import ../share/plan { Measurements, Slope }
import ../share/samples { usual_measurements }
import ./helpers {
  add_cottage, add_roof, change_lot, change_slopes, cottage, cottage_lots, figures, joined,
  list_lot, offer_for, plan_of, quarry_with, rows_of, signed_in, table_rows,
}
import ./main { play }
import ./roofs { RoofDetails }

test "a roof's slopes share its lots, and the ticks stay when one is removed" with scenarios {
  play(() => {
    (_, ann) = (quarry_with(cottage_lots), joined("ann"))
    id = add_cottage(ann)
    expect rows_of(plan_of(ann, id)) == [[4, 3], [10, 11]]
    change_slopes(ann, id, slopes => slopes.truncate(1))
    expect rows_of(plan_of(ann, id)) == [[7], [6]] and plan_of(ann, id).list_price() == 342.70
  })
}

// A roof's details as JSON, since its type can't hold one that's outside the limits.
fn details_json(widths: [Int], slope_name: Str) -> Text {
  slopes = List.filled_by(widths.size, at => {
    sizes = "\{\"width\":{widths[at]},\"height\":2400,\"lap\":75}"
    "\{\"id\":{at},\"name\":\"{slope_name}\",\"measurements\":{sizes}}"
  })

  "\{\"name\":\"Hall\",\"slopes\":[{slopes.join(",")}]}"
}

test "a roof needs 1 to 8 slopes, each within the limits" with scenarios {
  (widths, name_size, is_fair): (List<Int>, Int, Bool) = each(
    (List.filled(8, 300), 60, true),
    ([], 60, false),
    (List.filled(9, 300), 60, false),
    ([3_100, 299], 60, false),
    ([3_100, 300], 61, false),
  )
  (was, now) = (details_json([3_100], "South"), details_json(widths, "é".repeat(name_size)))
  play(() => {
    ann = joined("ann")
    expect ann.post("/_calls/roofs/add", "\{\"details\":{was}}").status() == 200
    id = ann.send(Server.roofs.list())[0].id
    change = "\{\"id\":\"{id}\",\"change\":\{\"was\":{was},\"now\":{now}}}"
    codes = [
      ann.post("/_calls/roofs/add", "\{\"details\":{now}}").status(),
      ann.post("/_calls/roofs/update", change).status(),
    ]
    saved = ann.send(Server.roofs.list()).map(roof => Int(roof.plan.slopes.size))
    expect (codes, saved) == if is_fair { ([200, 200], [8, 8]) } else { ([400, 400], [1]) }
  })
}

// ## Measuring, through the page

fn sizes_typed(tab: BrowserTab, place: Int) -> List<Text> {
  ["Width", "Height", "Lap"].map(size => tab.value("{size} (mm) of slope {place}"))
}

// Each slope's name and width.
fn slopes_saved(roofer: TestClient) -> List<Text> {
  roofer.send(Server.roofs.list())[0].plan.slopes
    .map(it => { "{it.name else "unnamed"} {it.measurements.width}" })
}

test "a roofer measures up to eight slopes, and each starts as the one before"
    with scenarios, test_tabs {
  play(() => {
    ann = joined("ann")
    tab = ann.open_tab("/roofs")
    tab.click("Measure a roof")
    tab.type("Name", "Hall")
    tab.type("Width (mm)", "3100")
    tab.type("Height (mm)", "2400")
    tab.type("Slope name (optional)", "South")
    tab.click("Add a slope")
    expect sizes_typed(tab, 2) == ["3100", "2400", "75"]
    tab.type("Width (mm) of slope 2", "1000")
    tab.type("Lap (mm) of slope 2", "100")
    tab.type("Slope name (optional) of slope 2", "  ")
    for _ in 2..8 { tab.click("Add a slope") }
    expect sizes_typed(tab, 1) == ["3100", "2400", "75"]
    expect sizes_typed(tab, 8) == ["1000", "2400", "100"] and tab.is_disabled("Add a slope")
    tab.click("Choose lots")
    expect slopes_saved(ann) == ["South 3100"] + List.filled(7, Text("unnamed 1000"))
  })
}

test "a roofer adds a slope and removes others, but not the last" with scenarios, test_tabs {
  play(() => {
    (_, ann) = (quarry_with(cottage_lots), joined("ann"))
    id = add_cottage(ann)
    tab = ann.open_tab("/roofs/{id}")
    tab.click("Change measurements")
    tab.click("Add a slope")
    expect sizes_typed(tab, 3) == ["3100", "2400", "75"]
    expect tab.texts(css("legend")) == ["South", "North", "Slope 3"]
    for (size, typed) in [("Width", "1000"), ("Height", "900"), ("Lap", "100")] {
      tab.type("{size} (mm) of slope 3", typed)
    }

    tab.click("Save")
    expect rows_of(plan_of(ann, id)) == [[3, 3, 5], [11, 11, 0]]

    tab.click("Change measurements")
    tab.click("Remove slope 1")
    expect tab.texts(css("legend")) == ["North", "Slope 2"]
    expect sizes_typed(tab, 2) == ["1000", "900", "100"]
    tab.click("Remove slope 2")
    expect not tab.is_visible("Remove slope 1")
    tab.click("Save")
    expect slopes_saved(ann) == ["North 3100"] and rows_of(plan_of(ann, id)) == [[7], [6]]
  })
}

test "a mistake is shown at its slope, and what was typed stays" with scenarios, test_tabs {
  play(() => {
    (_, ann) = (quarry_with(cottage_lots), joined("ann"))
    tab = ann.open_tab("/roofs/{add_cottage(ann)}")
    tab.click("Change measurements")
    tab.type("Height (mm) of slope 1", "2500")
    tab.type("Width (mm) of slope 2", "299")
    tab.click("Save")
    expect tab.count(css(".field-error")) == 1 and tab.is_focused("Width (mm) of slope 2")
    expect tab.has_text(css("fieldset:has(.field-error)"), "Enter a width from 300 to 50,000 mm.")
    expect tab.texts(css("fieldset:has(.field-error) legend")) == ["North"]
    expect sizes_typed(tab, 1) == ["3100", "2500", "75"]
    expect sizes_typed(tab, 2) == ["299", "2400", "75"]
    expect slopes_saved(ann) == ["South 3100", "North 3100"]
  })
}

test "a slope that's removed on another device doesn't move an edit to the wrong slope"
    with scenarios, test_tabs {
  play(() => {
    (_, ann) = (quarry_with(cottage_lots), joined("ann"))
    id = add_cottage(ann)
    tab = ann.open_tab("/roofs/{id}")
    tab.click("Change measurements")
    tab.type("Width (mm) of slope 2", "4000")
    change_slopes(ann, id, slopes => _ = slopes.remove(0))
    wait(5s)
    tab.click("Save")
    expect tab.has_text(css("dialog"), "changed")
    tab.click("Save")
    expect slopes_saved(ann) == ["North 4000"]
  })
}

test "a slope can be added once two devices have each removed one" with scenarios, test_tabs {
  play(() => {
    (_, ann) = (quarry_with(cottage_lots), joined("ann"))
    id = add_cottage(ann)
    (first, second) = (ann.open_tab("/roofs/{id}"), ann.open_tab("/roofs/{id}", browser: "phone"))
    for tab in [first, second] { tab.click("Change measurements") }
    first.type("Name", "Barn")
    first.click("Remove slope 2")
    second.click("Remove slope 1")
    second.click("Save")
    wait(5s)
    expect first.count(css(".slope-fields")) == 0

    first.click("Add a slope")
    expect ["Width", "Height", "Lap"].map(size => first.value("{size} (mm)")) == ["", "", "75"]
    expect first.value("Name") == "Barn"
    first.type("Width (mm)", "2000")
    first.type("Height (mm)", "1500")

    // As after any change on another device, the first press is stopped.
    first.click("Save")
    expect first.has_text(css("dialog"), "changed")
    first.click("Save")
    details = ann.send(Server.roofs.planner(id)).roof.details
    expect details.name == "Barn"
      and details.slopes.map(it => it.measurements)
        == [Measurements { width: 2_000, height: 1_500, lap: 75 }]
  })
}

// A slope is removed or added, either in the open form or on another device, which saves that.
type Reshaping = remove(is_last: Bool) | remove_elsewhere(is_last: Bool) | add | add_elsewhere
type Reshapings = List<Reshaping> where it.size <= 5

// Each slope's width, height and lap in the open form, one after another.
fn all_sizes_typed(tab: BrowserTab) -> List<Text> {
  count = tab.count(css(".slope-fields"))
  if count == 1 {
    return ["Width", "Height", "Lap"].map(size => tab.value("{size} (mm)"))
  }

  List.filled_by(count, at => sizes_typed(tab, at + 1)).flat_map(sizes => sizes)
}

fn expect_slope_added(tab: BrowserTab) {
  before = all_sizes_typed(tab)
  tab.click("Add a slope")
  added: List<Text> = if before.is_empty() { ["", "", "75"] } else { before[before.size - 3..] }
  expect all_sizes_typed(tab) == before + added and tab.value("Name") == "Barn"
}

test "a slope can be added whatever two devices have done to the others" (steps: Reshapings)
    with scenarios, test_tabs {
  set_time_limit(2m)
  play(() => {
    (_, ann) = (quarry_with(cottage_lots), joined("ann"))
    id = add_cottage(ann)
    tab = ann.open_tab("/roofs/{id}")
    tab.click("Change measurements")
    tab.type("Name", "Barn")
    for number, step in steps {
      (shown, saved) =
        (tab.count(css(".slope-fields")), ann.send(Server.roofs.planner(id)).roof.details)
      var slopes: List<Slope> = copy saved.slopes
      match step {
        :remove(is_last) => if shown > 1 {
          tab.click("Remove slope {if is_last { shown } else { 1 }}")
        }
        :remove_elsewhere(is_last) => if slopes.size > 1 {
          slopes.remove(if is_last { slopes.size - 1 } else { 0 })
        }
        :add => expect_slope_added(tab)
        :add_elsewhere => slopes.push(Slope {
          id: 10 + number,
          measurements: Measurements { ..usual_measurements, lap: number },
        })
      }

      _ = ann.send(Server.roofs.update(id, Edit.of(saved, RoofDetails { ..saved, slopes })))
      wait(5s)
    }

    expect_slope_added(tab)
  })
}

// ## What's shown

// Each slope's name, coverage and size, as they are above its drawing.
fn headings(tab: BrowserTab) -> List<Text> { tab.texts(css(".slope-pictures .slope-heading > *")) }

const usual_size = "3,100 mm wide, 2,400 mm high, 75 mm lap"

test "the planner and the offer show each slope, and each lot once" with scenarios, test_tabs {
  play(() => {
    (quarry, ann) = (quarry_with(cottage_lots), joined("ann"))
    change_lot(quarry, 2, lot => lot.colour = :green)
    roof = add_cottage(ann)
    tab = if each(true, false) {
      ann.open_tab("/roofs/{roof}")
    } else {
      quarry.open_tab("/offers/{offer_for(ann, roof, 600.00)}")
    }

    expect headings(tab)
      == ["South", "Fully covered", usual_size, "North", "Fully covered", usual_size]
    expect tab.texts(css(".labels text"))
      == ["Countess · 4 rows", "Ladies · 10 rows", "Countess · 3 rows", "Ladies · 11 rows"]
    expect figures(tab) == ["None", "28", "427", "£630.70"] and tab.count(css(".course")) == 28
    expect table_rows(tab, "Slates for the whole roof") == [
      "Countess Lot 1 · 500 × 250 mm | Heather | 91 | 0 | 91 | £2.50 | £227.50",
      "Ladies Lot 2 · 400 × 200 mm | Sea green | 336 | 0 | 336 | £1.20 | £403.20",
    ]
    expect table_rows(tab, "Schedule for South") == [
      "Countess Lot 1 · 500 × 250 mm | 1 to 4 | 212.5 mm | 850 mm | 13 | 52 | £2.50 | £130.00",
      "Ladies Lot 2 · 400 × 200 mm | 5 to 14 | 162.5 mm | 2,475 mm | 16 | 160 | £1.20 | £192.00",
    ]
    expect table_rows(tab, "Schedule for North") == [
      "Countess Lot 1 · 500 × 250 mm | 1 to 3 | 212.5 mm | 637.5 mm | 13 | 39 | £2.50 | £97.50",
      "Ladies Lot 2 · 400 × 200 mm | 4 to 14 | 162.5 mm | 2,425 mm | 16 | 176 | £1.20 | £211.20",
    ]
  })
}

test "a slope is scheduled by its own measurements, with just the lots that it has"
    with scenarios, test_tabs {
  play(() => {
    (_, ann) = (quarry_with(cottage_lots), joined("ann"))
    (id, porch) = (add_cottage(ann), Measurements { width: 1_000, height: 900, lap: 100 })
    change_slopes(ann, id, slopes => slopes.push(Slope { id: 3, measurements: porch }))
    tab = ann.open_tab("/roofs/{id}")
    expect headings(tab)[6..]
      == ["Slope 3", "Fully covered", "1,000 mm wide, 900 mm high, 100 mm lap"]
    expect figures(tab) == ["None", "33", "450", "£667.40"]
    expect table_rows(tab, "Schedule for Slope 3")
      == ["Countess Lot 1 · 500 × 250 mm | 1 to 5 | 200 mm | 1,000 mm | 4 | 20 | £2.50 | £50.00"]
  })
}

test "a roof with one slope left bare isn't called covered, and both sides see which"
    with scenarios, test_tabs {
  play(() => {
    (quarry, ann) = (quarry_with(cottage_lots), joined("ann"))
    (id, _, _) = (add_cottage(ann), add_cottage(ann), add_roof(ann, "Shed", [1, 2]))
    tab = ann.open_tab("/roofs/{id}")
    tab.type("Most rows from lot 1", "2")
    tab.press("tab")
    expect figures(tab) == ["On 1 slope", "29", "452", "£610.00"]
    tab.click("Offer for these slates")
    expect tab.texts(css("dialog li")) == [
      "52 × Countess Lot 1 · 500 × 250 mm · Heather £130.00",
      "400 × Ladies Lot 2 · 400 × 200 mm · Heather £480.00",
      "List price £610.00",
    ]
    expect tab.is_visible("These slates leave 25 mm uncovered on North.")
    tab.click("Send the offer")
    expect not tab.is_visible("Change measurements")

    tab.click("Roofs")
    expect tab.texts(css(".card > .muted")) == ["1 slope, {usual_size}", "2 slopes", "2 slopes"]
    expect tab.count(css(".thumbnail > svg")) == 5
    expect tab.texts(css(".card .row")) == [
      "Fully covered £342.70",
      "Fully covered £630.70",
      "Uncovered height on 1 slope Waiting £610.00",
    ]

    office = quarry.open_tab("/offers", browser: "office")
    expect table_rows(office, "Offers")
      == ["Cottage | ann | now | 452 | £610.00 | £610.00 | Waiting"]
    office.click("Cottage")
    office.resize(390, 800)
    expect headings(office)
      == ["South", "Fully covered", usual_size, "North", "25 mm uncovered", usual_size]
    expect office.texts(css(".schedule .badge")) == ["Fully covered", "25 mm uncovered"]
    office.click("Accept")
    expect office.is_visible("Sell 452 slates for £610.00?")
  })
}

test "the chooser gives each lot's colour, and what the whole roof takes of it"
    with scenarios, test_tabs {
  play(() => {
    (quarry, ann) = (quarry_with(cottage_lots), joined("ann"))
    change_lot(
      quarry,
      list_lot(quarry, "Doubles", 300, 200, 1_000, 0.10),
      it => it.colour = :rustic,
    )
    id = add_cottage(ann)
    tab = ann.open_tab("/roofs/{id}")
    expect table_rows(tab, "Lots to choose") == [
      "Countess 500 × 250 mm · £2.50 · Heather | 91 of 100 slates 7 rows in all | ",
      "Ladies 400 × 200 mm · £1.20 · Heather | 336 of 400 slates 21 rows in all | ",
      "Doubles 300 × 200 mm · £0.10 · Rustic | 0 of 1,000 slates Up to 62 rows on South | ",
    ]

    tab.click("Use lot 3, Doubles")
    expect tab.texts(css(".lot-use small"))[2] == "Not needed"

    // South is still covered, and North now needs more than lots 1 and 2 have.
    change_slopes(ann, id, slopes => slopes[1].measurements.lap = 300)
    wait(5s)
    expect tab.texts(css(".lot-use small"))[2] == "Too short for the lap on North"
  })
}

test "an unticked lot counts rows of the widest slope that it can give one"
    with scenarios, test_tabs {
  (south, north) = (cottage.slopes[0], cottage.slopes[1])
  porch = Slope { id: 3, measurements: Measurements { width: 1_000, height: 900, lap: 100 } }

  // Lot 1 is too few for a row of the barn, which takes 101.
  barn = Slope {
    id: 4,
    name: "Barn",
    measurements: Measurements { ..usual_measurements, width: 25_001 },
  }

  (slopes, expected): (List<Slope>, List<Text>) = each(
    ([south, north, porch], ["Up to 7 rows on South", "Up to 25 rows on South"]),
    ([porch, north, south], ["Up to 7 rows on North", "Up to 25 rows on North"]),
    ([barn, porch], ["Up to 25 rows on Slope 2", "Up to 3 rows on Barn"]),
    ([south], ["Up to 7 rows", "Up to 25 rows"]),
  )
  play(() => {
    (_, ann) = (quarry_with(cottage_lots), joined("ann"))
    id = ann.send(Server.roofs.add(RoofDetails { ..cottage, slopes }))
    expect ann.open_tab("/roofs/{id}").texts(css(".lot-use small")) == expected
  })
}

test "a cheap mix covers every slope" with scenarios, test_tabs {
  play(() => {
    (quarry, ann) = (quarry_with(cottage_lots), joined("ann"))
    tab = ann.open_tab("/roofs/{add_cottage(ann)}")
    ticks = ["Use lot 1, Countess", "Use lot 2, Ladies"]
    for lot in ticks { tab.click(lot) }
    tab.click("Suggest a cheap mix")
    expect ticks.all(lot => tab.is_checked(lot))
      and figures(tab) == ["None", "28", "430", "£617.40"]

    change_lot(
      quarry,
      list_lot(quarry, "Doubles", 300, 200, 1_000, 0.10),
      it => it.colour = :rustic,
    )
    wait(5s)
    tab.click("Suggest a cheap mix")
    expect not ticks.any(lot => tab.is_checked(lot))
      and figures(tab) == ["None", "44", "704", "£70.40"]
    expect tab.texts(css(".labels text")) == ["Doubles · 22 rows", "Doubles · 22 rows"]
  })
}

test "the largest roof is suggested for and drawn" with scenarios, test_tabs {
  (width, expected): (Int, List<Text>) = each(
    (300, ["None", "320,000", "320,000", "£320,000,000.00"]),
    (50_000, ["On 8 slopes", "2,392", "399,464", "£399,464,000.00"]),
  )
  play(() => {
    (quarry, ann) = (signed_in("admin"), joined("ann"))
    for _ in 0..4 { _ = list_lot(quarry, "Slivers", 301, 300, 100_000, 1_000.00) }
    measurements = Measurements { width, height: 20_000, lap: 300 }
    slopes = List.filled_by(8, id => Slope { id, measurements })
    tab = ann.open_tab("/roofs/{ann.send(Server.roofs.add(RoofDetails { name: "Keep", slopes }))}")
    tab.click("Suggest a cheap mix")
    expect figures(tab) == expected and tab.count(css(".roof-drawing")) == 8
  })
}
