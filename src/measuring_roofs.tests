// A roofer measures a roof, changes its slopes or its spares, and deletes it.
import calls { Edit, Seen }
import test_tabs { BrowserTab, css }
import server/scenarios { TestClient, wait }
import ../share/plan { Measurements, Slope }
import ../share/roof_details { RoofDetails }
import ../share/samples { usual_measurements }
import ./helpers {
  add_cottage, add_cottage_with_spares, add_roof, change_slopes, cottage_lots, enter_spares,
  figures, joined, plan_of, quarry_with, rows_of, three_lots,
}
import ./main { play }
import ./roofs

test "a roofer measures a roof, after a mistake, and finds it listed" with scenarios, test_tabs {
  play(() => {
    tab = joined("ann").open_tab("/roofs")
    expect tab.has_text(css(".empty"), "Measure a roof, and see how")
    tab.click("Measure a roof")
    tab.type("Name", "Shed")
    tab.type("Width (mm)", "3")
    tab.type("Height (mm)", "2400")
    tab.click("Choose lots")
    expect tab.is_visible("Enter a width from 300 to 50,000 mm.")
    tab.type("Width (mm)", "3100")
    tab.click("Choose lots")
    expect tab.is_visible("Choose lots") and tab.is_visible("No rows are laid yet.")
    tab.click("Roofs")
    expect tab.is_visible("1 slope, 3,100 mm wide, 2,400 mm high, 75 mm lap")
    expect tab.is_visible("2,400 mm uncovered")
  })
}

test "a roofer deletes a roof, once they've confirmed it" with scenarios, test_tabs {
  play(() => {
    ann = joined("ann")
    tab = ann.open_tab("/roofs/{add_roof(ann, "Shed", [])}")
    tab.click("Delete")
    tab.click("Delete roof")
    expect tab.address() == "/roofs" and ann.send(Server.roofs.list()).is_empty()
  })
}

test "neither staff nor another roofer can open, change or delete a roof" with scenarios {
  play(() => {
    (quarry, ann) = (quarry_with(three_lots), joined("ann"))
    roof = ann.send(Server.roofs.planner(add_roof(ann, "Shed", [1]))).roof
    change = Edit.of(roof.details, RoofDetails { ..roof.details, name: "Mine" })
    for other in [quarry, joined("bo")] {
      expect other.send(Server.roofs.list()).is_empty()
      expect other.send(Server.roofs.planner(roof.id)) fails e and e.kind is :not_found
      expect other.send(Server.roofs.update(roof.id, change)) fails e and e.kind is :not_found
      expect other.send(Server.roofs.set_picks(roof.id, [])) fails e and e.kind is :not_found
      expect other.send(Server.roofs.delete(Seen.of(roof))) fails e and e.kind is :not_found
    }
  })
}

// ## Limits

// A roof's details as JSON, since its type can't hold any that are outside the limits.
fn details_json(widths: [Int], slope_name: Str? = none, percent: Str? = none) -> Text {
  name = if slope_name is some(given) { ",\"name\":\"{given}\"" } else { "" }
  spares = if percent is some(given) { ",\"spares_percent\":{given}" } else { "" }
  slopes = List.filled_by(widths.size, at => {
    sizes = "\{\"width\":{widths[at]},\"height\":2400,\"lap\":75}"
    "\{\"id\":{at}{name},\"measurements\":{sizes}}"
  })

  "\{\"name\":\"Hall\",\"slopes\":[{slopes.join(",")}]{spares}}"
}

// Adds a roof as it `was`. Returns the statuses of adding another as it is `now`, and of changing
// the first to that.
fn add_and_update(roofer: TestClient, was: Str, now: Str) -> List<Int> {
  expect roofer.post("/_calls/roofs/add", "\{\"details\":{was}}").status() == 200
  id = roofer.send(Server.roofs.list())[0].id
  change = "\{\"id\":\"{id}\",\"change\":\{\"was\":{was},\"now\":{now}}}"
  [
    roofer.post("/_calls/roofs/add", "\{\"details\":{now}}").status(),
    roofer.post("/_calls/roofs/update", change).status(),
  ]
}

test "a roof needs 1 to 8 slopes, each within the limits" with scenarios {
  (widths, name_size, is_fair): (List<Int>, Int, Bool) = each(
    (List.filled(8, 300), 60, true),
    ([], 60, false),
    (List.filled(9, 300), 60, false),
    ([3_100, 299], 60, false),
    ([3_100, 300], 61, false),
  )
  was = details_json([3_100], slope_name: "South")
  now = details_json(widths, slope_name: "é".repeat(name_size))
  play(() => {
    ann = joined("ann")
    codes = add_and_update(ann, was, now)
    saved = ann.send(Server.roofs.list()).map(roof => Int(roof.plan.slopes.size))
    expect (codes, saved) == if is_fair { ([200, 200], [8, 8]) } else { ([400, 400], [1]) }
  })
}

test "the percentage is a whole number from 0 to 25" with scenarios {
  percent = each("25", "26", "-1", "2.5")
  (was, now) = (details_json([3_100], percent: "5"), details_json([3_100], percent: percent))
  play(() => {
    ann = joined("ann")
    codes = add_and_update(ann, was, now)
    saved = ann.send(Server.roofs.list()).map(roof => Int(roof.plan.spares_percent))
    expect (codes, saved)
      == if percent == "25" { ([200, 200], [25, 25]) } else { ([400, 400], [5]) }
  })
}

// ## Slopes

test "a roof's slopes share its lots, and the ticks stay when one is removed" with scenarios {
  play(() => {
    (_, ann) = (quarry_with(cottage_lots), joined("ann"))
    id = add_cottage(ann)
    expect rows_of(plan_of(ann, id)) == [[4, 3], [10, 11]]
    change_slopes(ann, id, slopes => slopes.truncate(1))
    expect rows_of(plan_of(ann, id)) == [[7], [6]] and plan_of(ann, id).list_price() == 342.70
  })
}

fn sizes_typed(tab: BrowserTab, place: Int) -> List<Text> {
  ["Width", "Height", "Lap"].map(size => tab.value("{size} (mm) of slope {place}"))
}

// Each slope's name and width.
fn slopes_saved(roofer: TestClient) -> List<Text> {
  roofer.send(Server.roofs.list())[0].plan.slopes
    .map(it => { "{it.name else "unnamed"} {it.measurements.width}" })
}

test "a roofer measures up to eight slopes, and each starts as the one before"
    with scenarios, test_tabs {
  play(() => {
    ann = joined("ann")
    tab = ann.open_tab("/roofs")
    tab.click("Measure a roof")
    tab.type("Name", "Hall")
    tab.type("Width (mm)", "3100")
    tab.type("Height (mm)", "2400")
    tab.type("Slope name (optional)", "South")
    tab.click("Add a slope")
    expect sizes_typed(tab, 2) == ["3100", "2400", "75"]
    tab.type("Width (mm) of slope 2", "1000")
    tab.type("Lap (mm) of slope 2", "100")
    tab.type("Slope name (optional) of slope 2", "  ")
    for _ in 2..8 { tab.click("Add a slope") }
    expect sizes_typed(tab, 1) == ["3100", "2400", "75"]
    expect sizes_typed(tab, 8) == ["1000", "2400", "100"] and tab.is_disabled("Add a slope")
    tab.click("Choose lots")
    expect slopes_saved(ann) == ["South 3100"] + List.filled(7, Text("unnamed 1000"))
  })
}

test "a roofer adds a slope and removes others, but not the last" with scenarios, test_tabs {
  play(() => {
    (_, ann) = (quarry_with(cottage_lots), joined("ann"))
    id = add_cottage(ann)
    tab = ann.open_tab("/roofs/{id}")
    tab.click("Change measurements")
    tab.click("Add a slope")
    expect sizes_typed(tab, 3) == ["3100", "2400", "75"]
    expect tab.texts(css("legend")) == ["South", "North", "Slope 3"]
    for (size, typed) in [("Width", "1000"), ("Height", "900"), ("Lap", "100")] {
      tab.type("{size} (mm) of slope 3", typed)
    }

    tab.click("Save")
    expect rows_of(plan_of(ann, id)) == [[3, 3, 5], [11, 11, 0]]

    tab.click("Change measurements")
    tab.click("Remove slope 1")
    expect tab.texts(css("legend")) == ["North", "Slope 2"]
    expect sizes_typed(tab, 2) == ["1000", "900", "100"]
    tab.click("Remove slope 2")
    expect not tab.is_visible("Remove slope 1")
    tab.click("Save")
    expect slopes_saved(ann) == ["North 3100"] and rows_of(plan_of(ann, id)) == [[7], [6]]
  })
}

test "a mistake is shown at its slope, and what was typed stays" with scenarios, test_tabs {
  play(() => {
    (_, ann) = (quarry_with(cottage_lots), joined("ann"))
    tab = ann.open_tab("/roofs/{add_cottage(ann)}")
    tab.click("Change measurements")
    tab.type("Height (mm) of slope 1", "2500")
    tab.type("Width (mm) of slope 2", "299")
    tab.click("Save")
    expect tab.count(css(".field-error")) == 1 and tab.is_focused("Width (mm) of slope 2")
    expect tab.has_text(css("fieldset:has(.field-error)"), "Enter a width from 300 to 50,000 mm.")
    expect tab.texts(css("fieldset:has(.field-error) legend")) == ["North"]
    expect sizes_typed(tab, 1) == ["3100", "2500", "75"]
    expect sizes_typed(tab, 2) == ["299", "2400", "75"]
    expect slopes_saved(ann) == ["South 3100", "North 3100"]
  })
}

// ## Slopes, on two devices

test "a slope that's removed on another device doesn't move an edit to the wrong slope"
    with scenarios, test_tabs {
  play(() => {
    (_, ann) = (quarry_with(cottage_lots), joined("ann"))
    id = add_cottage(ann)
    tab = ann.open_tab("/roofs/{id}")
    tab.click("Change measurements")
    tab.type("Width (mm) of slope 2", "4000")
    change_slopes(ann, id, slopes => _ = slopes.remove(0))
    wait(5s)
    tab.click("Save")
    expect tab.has_text(css("dialog"), "changed")
    tab.click("Save")
    expect slopes_saved(ann) == ["North 4000"]
  })
}

test "a slope can be added once two devices have each removed one" with scenarios, test_tabs {
  play(() => {
    (_, ann) = (quarry_with(cottage_lots), joined("ann"))
    id = add_cottage(ann)
    (first, second) = (ann.open_tab("/roofs/{id}"), ann.open_tab("/roofs/{id}", browser: "phone"))
    for tab in [first, second] { tab.click("Change measurements") }
    first.type("Name", "Barn")
    first.click("Remove slope 2")
    second.click("Remove slope 1")
    second.click("Save")
    wait(5s)
    expect first.count(css(".slope-fields")) == 0

    first.click("Add a slope")
    expect ["Width", "Height", "Lap"].map(size => first.value("{size} (mm)")) == ["", "", "75"]
    expect first.value("Name") == "Barn"
    first.type("Width (mm)", "2000")
    first.type("Height (mm)", "1500")

    // As after any change on another device, the first press is stopped.
    first.click("Save")
    expect first.has_text(css("dialog"), "changed")
    first.click("Save")
    details = ann.send(Server.roofs.planner(id)).roof.details
    expect details.name == "Barn"
      and details.slopes.map(it => it.measurements)
        == [Measurements { width: 2_000, height: 1_500, lap: 75 }]
  })
}

// A slope is removed or added, either in the open form or on another device, which saves that.
type Reshaping = remove(is_last: Bool) | remove_elsewhere(is_last: Bool) | add | add_elsewhere
type Reshapings = List<Reshaping> where it.size <= 5

// Each slope's width, height and lap in the open form, one after another.
fn all_sizes_typed(tab: BrowserTab) -> List<Text> {
  count = tab.count(css(".slope-fields"))
  if count == 1 {
    return ["Width", "Height", "Lap"].map(size => tab.value("{size} (mm)"))
  }

  List.filled_by(count, at => sizes_typed(tab, at + 1)).flat_map(sizes => sizes)
}

fn expect_slope_added(tab: BrowserTab) {
  before = all_sizes_typed(tab)
  tab.click("Add a slope")
  added: List<Text> = if before.is_empty() { ["", "", "75"] } else { before[before.size - 3..] }
  expect all_sizes_typed(tab) == before + added and tab.value("Name") == "Barn"
}

test "a slope can be added whatever two devices have done to the others" (steps: Reshapings)
    with scenarios, test_tabs {
  set_time_limit(2m)
  play(() => {
    (_, ann) = (quarry_with(cottage_lots), joined("ann"))
    id = add_cottage(ann)
    tab = ann.open_tab("/roofs/{id}")
    tab.click("Change measurements")
    tab.type("Name", "Barn")
    for number, step in steps {
      (shown, saved) =
        (tab.count(css(".slope-fields")), ann.send(Server.roofs.planner(id)).roof.details)
      var slopes: List<Slope> = copy saved.slopes
      match step {
        :remove(is_last) => if shown > 1 {
          tab.click("Remove slope {if is_last { shown } else { 1 }}")
        }
        :remove_elsewhere(is_last) => if slopes.size > 1 {
          slopes.remove(if is_last { slopes.size - 1 } else { 0 })
        }
        :add => expect_slope_added(tab)
        :add_elsewhere => slopes.push(Slope {
          id: 10 + number,
          measurements: Measurements { ..usual_measurements, lap: number },
        })
      }

      _ = ann.send(Server.roofs.update(id, Edit.of(saved, RoofDetails { ..saved, slopes })))
      wait(5s)
    }

    expect_slope_added(tab)
  })
}

// ## Spares

test "a new roof starts at 0%, and blank means 0" with scenarios, test_tabs {
  (typed, saved) = each(("25", 25), ("", 0))
  play(() => {
    ann = joined("ann")
    tab = ann.open_tab("/roofs")
    tab.click("Measure a roof")
    expect tab.value("Spares (%)") == "0"
    tab.type("Name", "Hall")
    tab.type("Width (mm)", "3100")
    tab.type("Height (mm)", "2400")
    tab.type("Spares (%)", typed)
    tab.click("Choose lots")
    expect ann.send(Server.roofs.list()).map(roof => Int(roof.plan.spares_percent)) == [saved]
  })
}

test "the figures follow the percentage, and the ticks stay" with scenarios, test_tabs {
  play(() => {
    (_, ann) = (quarry_with(cottage_lots), joined("ann"))
    tab = ann.open_tab("/roofs/{add_cottage(ann)}")
    enter_spares(tab, "5")
    expect figures(tab) == ["None", "28", "449", "£663.60"]
    enter_spares(tab, "1")
    expect figures(tab) == ["None", "28", "432", "£638.00"]
    enter_spares(tab, "")
    expect figures(tab) == ["None", "28", "427", "£630.70"]

    // The blank isn't taken for someone else's change.
    enter_spares(tab, "5")
    expect figures(tab) == ["None", "28", "449", "£663.60"]
  })
}

test "a wrong percentage is shown at its field, and what was typed stays"
    with scenarios, test_tabs {
  typed = each("26", "-1", "2.5")
  message = if typed == "2.5" {
    "Enter a whole number."
  } else {
    "Enter a whole number from 0 to 25."
  }

  play(() => {
    (_, ann) = (quarry_with(cottage_lots), joined("ann"))
    id = add_cottage_with_spares(ann, 5)
    tab = ann.open_tab("/roofs/{id}")
    enter_spares(tab, typed)
    expect tab.texts(css(".field-error")) == [message]
    expect tab.is_focused("Spares (%)") and tab.value("Spares (%)") == typed
    expect plan_of(ann, id).spares_percent == 5
  })
}
