import server/scenarios { TestClient }
import ./account { joined }
import ./lots { change_lot, stocked_quarry }
import ./main { play }

// From the stocked quarry, this takes 11 Duchess, 13 Countess or 16 Ladies to a row.
const shed = Measurements { width: 3_100, height: 2_400, lap: 75 }

// Returns the id of a new roof, for which these lots are picked.
pub fn add_roof(roofer: TestClient, name: Str, lots: [Int]) -> Text {
  id = roofer.send(Server.roofs.add(RoofDetails { name, measurements: shed }))
  roofer.send(Server.roofs.set_picks(id, lots.map(lot => Pick { lot })))
  id
}

pub fn plan_of(roofer: TestClient, id: Str) -> Plan {
  listed = roofer.send(Server.roofs.list())
  copy (listed.first_where(roof => roof.id == id) else panic("not listed")).plan
}

test "a roof's plan follows the board" with scenarios {
  play(() => {
    (quarry, ann) = (stocked_quarry(), joined("ann"))
    id = add_roof(ann, "Shed", [1, 2])
    expect plan_of(ann, id).slates() == 44 + 91 and plan_of(ann, id).uncovered() == 0.0
    change_lot(quarry, 2, lot => lot.count = 0)
    expect plan_of(ann, id).slates() == 91 and plan_of(ann, id).uncovered() == 912.5
  })
}

test "a lot can't be picked twice, or once it has left the board" with scenarios {
  play(() => {
    (quarry, ann) = (stocked_quarry(), joined("ann"))
    expect add_roof(ann, "Shed", [1, 1]) fails e and e.message == "Lot 1 can only be chosen once."
    expect add_roof(ann, "Shed", [9]) fails e and e.kind is :not_found

    id = add_roof(ann, "Shed", [2])
    change_lot(quarry, 2, lot => lot.count = 0)
    expect add_roof(ann, "Barn", [2]) fails e and e.message == "Lot 2 is no longer on the board."
    ann.send(Server.roofs.set_picks(id, [Pick { lot: 2 }, Pick { lot: 3 }]))
  })
}

test "neither staff nor another roofer can open, change or delete a roof" with scenarios {
  play(() => {
    (quarry, ann) = (stocked_quarry(), joined("ann"))
    roof = ann.send(Server.roofs.planner(add_roof(ann, "Shed", [1]))).roof
    change = Edit.of(roof.details, RoofDetails { ..roof.details, name: "Mine" })
    for other in [quarry, joined("bo")] {
      expect other.send(Server.roofs.list()).is_empty()
      expect other.send(Server.roofs.planner(roof.id)) fails e and e.kind is :not_found
      expect other.send(Server.roofs.update(roof.id, change)) fails e and e.kind is :not_found
      expect other.send(Server.roofs.set_picks(roof.id, [])) fails e and e.kind is :not_found
      expect other.send(Server.roofs.delete(Seen.of(roof))) fails e and e.kind is :not_found
    }
  })
}
