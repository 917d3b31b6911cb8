import test_tabs { css }
import server/scenarios { TestClient }
import ./account { joined }
import ./lots { change_lot, stocked_quarry }
import ./main { play }

// From the stocked quarry, this takes 11 Duchess, 13 Countess or 16 Ladies to a row.
const shed = Measurements { width: 3_100, height: 2_400, lap: 75 }

// Returns the id of a new roof, for which these lots are picked.
pub fn add_roof(roofer: TestClient, name: Str, lots: [Int]) -> Text {
  id = roofer.send(Server.roofs.add(RoofDetails { name, measurements: shed }))
  roofer.send(Server.roofs.set_picks(id, lots.map(lot => Pick { lot })))
  id
}

pub fn plan_of(roofer: TestClient, id: Str) -> Plan {
  listed = roofer.send(Server.roofs.list())
  copy (listed.first_where(roof => roof.id == id) else panic("not listed")).plan
}

test "a roof's plan follows the board" with scenarios {
  play(() => {
    (quarry, ann) = (stocked_quarry(), joined("ann"))
    id = add_roof(ann, "Shed", [1, 2])
    expect plan_of(ann, id).slates() == 44 + 91 and plan_of(ann, id).uncovered() == 0.0
    change_lot(quarry, 2, lot => lot.count = 0)
    expect plan_of(ann, id).slates() == 91 and plan_of(ann, id).uncovered() == 912.5
  })
}

test "a lot can't be picked twice, or once it has left the board" with scenarios {
  play(() => {
    (quarry, ann) = (stocked_quarry(), joined("ann"))
    expect add_roof(ann, "Shed", [1, 1]) fails e and e.message == "Lot 1 can only be chosen once."
    expect add_roof(ann, "Shed", [9]) fails e and e.kind is :not_found

    id = add_roof(ann, "Shed", [2])
    change_lot(quarry, 2, lot => lot.count = 0)
    expect add_roof(ann, "Barn", [2]) fails e and e.message == "Lot 2 is no longer on the board."
    ann.send(Server.roofs.set_picks(id, [Pick { lot: 2 }, Pick { lot: 3 }]))
  })
}

test "neither staff nor another roofer can open, change or delete a roof" with scenarios {
  play(() => {
    (quarry, ann) = (stocked_quarry(), joined("ann"))
    roof = ann.send(Server.roofs.planner(add_roof(ann, "Shed", [1]))).roof
    change = Edit.of(roof.details, RoofDetails { ..roof.details, name: "Mine" })
    for other in [quarry, joined("bo")] {
      expect other.send(Server.roofs.list()).is_empty()
      expect other.send(Server.roofs.planner(roof.id)) fails e and e.kind is :not_found
      expect other.send(Server.roofs.update(roof.id, change)) fails e and e.kind is :not_found
      expect other.send(Server.roofs.set_picks(roof.id, [])) fails e and e.kind is :not_found
      expect other.send(Server.roofs.delete(Seen.of(roof))) fails e and e.kind is :not_found
    }
  })
}

// ## Through the page

test "a roofer measures a roof, after a mistake, and finds it listed" with scenarios, test_tabs {
  play(() => {
    tab = joined("ann").open_tab("/roofs")
    expect tab.has_text(css(".empty"), "Measure a roof, and see how")
    tab.click("Measure a roof")
    tab.type("Name", "Shed")
    tab.type("Width (mm)", "3")
    tab.type("Height (mm)", "2400")
    tab.click("Choose lots")
    expect tab.is_visible("Enter a width from 300 to 50,000 mm.")
    tab.type("Width (mm)", "3100")
    tab.click("Choose lots")
    tab.visit("/roofs")
    expect tab.is_visible("3,100 mm wide, 2,400 mm high, 75 mm lap")
    expect tab.is_visible("2,400 mm uncovered")
  })
}

test "each roof's card has its coverage and its price, newest first" with scenarios, test_tabs {
  play(() => {
    (_, ann) = (stocked_quarry(), joined("ann"))
    _ = (add_roof(ann, "Shed", [1, 2]), add_roof(ann, "Barn", [1]))
    tab = ann.open_tab("/roofs")
    expect tab.texts(css(".card h2")) == ["Barn", "Shed"]
    expect tab.texts(css(".card .badge")) == ["912.5 mm uncovered", "Fully covered"]
    expect tab.texts(css(".card strong")) == ["£227.50", "£403.50"]
  })
}

test "the drawing has each row at its height, with its slates' width" with scenarios, test_tabs {
  play(() => {
    (_, ann) = (stocked_quarry(), joined("ann"))
    _ = add_roof(ann, "Shed", [1, 2])
    tab = ann.open_tab("/roofs")
    expect tab.count(css(".course")) == 11

    // Each row's lower edge, down from the ridge, with its climb and the spacing of its joints.
    for (band, row, edge, climb, joints) in [
      (1, 1, "2400.0", "262.5", "10 290"),
      (1, 4, "1612.5", "262.5", "10 290"),
      (2, 1, "1350.0", "212.5", "8 242"),
      (2, 7, "75.0", "212.5", "8 242"),
    ] {
      course: Text = ".band:nth-of-type({band}) .course:nth-of-type({row})"
      expect tab.attribute(css("{course} .edge"), "d") == "M 0 {edge} H 3100"
      expect tab.attribute(css(course), "stroke-width") == climb
      expect tab.attribute(css("{course} .joints"), "stroke-dasharray") == joints
    }
  })
}
