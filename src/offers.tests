import calls { Edit }
import server/scenarios { TestClient, kill, start }
import ./account { joined }
import ./lots { change_lot, counts, stocked_quarry }
import ./main { play }
import ./roofs { RoofDetails, add_roof, plan_of }

// Offers for a roof as it's laid now, and returns the offer's id.
pub fn offer_for(roofer: TestClient, roof_id: Str, amount: Amount) -> Text {
  roofer.send(Server.offers.make(roof_id, Seen.of(plan_of(roofer, roof_id)), amount, ""))
}

// Newest first.
pub fn statuses(user: TestClient) -> List<Status> {
  user.send(Server.offers.list()).map(it => it.status)
}

test "an offer is for the slates used, holds none, and keeps its prices" with scenarios {
  play(() => {
    (quarry, ann) = (stocked_quarry(), joined("ann"))
    _ = offer_for(ann, add_roof(ann, "Shed", [1, 2, 3]), 380.00)
    expect counts(ann) == [100, 50, 1_200]
    change_lot(quarry, 1, lot => lot.price = 9.00)
    [offer] = quarry.send(Server.offers.list()) else panic("there's one offer")
    expect offer.roofer == "ann" and offer.slates == 135
    expect offer.amount == 380.00 and offer.list_price == 403.50
    expect statuses(joined("bo")).is_empty()
  })
}

test "an offer is refused if its slates aren't the ones that the roofer saw" with scenarios {
  play(() => {
    (quarry, ann) = (stocked_quarry(), joined("ann"))
    shed = add_roof(ann, "Shed", [1, 2])
    offering = Server.offers.make(shed, Seen.of(plan_of(ann, shed)), 380.00, "")
    change_lot(quarry, 2, lot => lot.count = 43)
    expect ann.send(offering) fails e
      and e.message.starts_with("The slates for this roof have changed")

    // A change that leaves the plan as it was doesn't get in the way.
    change_lot(quarry, 2, lot => lot.count = 44)
    _ = ann.send(offering)
  })
}

test "nobody offers for no slates, for another's roof, or as the quarry's staff" with scenarios {
  play(() => {
    (quarry, ann) = (stocked_quarry(), joined("ann"))
    expect offer_for(ann, add_roof(ann, "Bare", []), 1.00) fails e
      and e.message == "Choose a lot that gives at least one row."
    shed = add_roof(ann, "Shed", [1])
    expect joined("bo")
        .send(Server.offers.make(shed, Seen.of(plan_of(ann, shed)), 1.00, "")) fails e
      and e.kind is :not_found
    expect offer_for(quarry, add_roof(quarry, "Office", [1]), 1.00) fails e
      and e.message == "The quarry's own staff can't make an offer."
  })
}

test "a roof is fixed while its offer waits, and free once that's withdrawn" with scenarios {
  play(() => {
    (quarry, ann) = (stocked_quarry(), joined("ann"))
    roof = ann.send(Server.roofs.planner(add_roof(ann, "Shed", [1]))).roof
    id = offer_for(ann, roof.id, 200.00)
    refusal = "This roof already has an offer with the quarry. Withdraw that first."
    change = Edit.of(roof.details, RoofDetails { ..roof.details, name: "Barn" })
    expect offer_for(ann, roof.id, 210.00) fails e and e.message == refusal
    expect ann.send(Server.roofs.set_picks(roof.id, [])) fails e and e.message == refusal
    expect ann.send(Server.roofs.update(roof.id, change)) fails e and e.message == refusal
    expect ann.send(Server.roofs.delete(Seen.of(roof))) fails e and e.message == refusal

    expect joined("bo").send(Server.offers.withdraw(id)) fails e and e.kind is :not_found
    expect quarry.send(Server.offers.withdraw(id)) fails e and e.kind is :forbidden
    ann.send(Server.offers.withdraw(id))
    _ = offer_for(ann, roof.id, 210.00)
    expect statuses(ann) == [:waiting, :withdrawn]
  })
}

test "an offer is made once, even if it's sent again after a restart" with scenarios {
  play(() => {
    (_, ann) = (stocked_quarry(), joined("ann"))
    shed = add_roof(ann, "Shed", [1])
    offering = Server.offers.make(shed, Seen.of(plan_of(ann, shed)), 200.00, "")
    same_call = ann.with_header("idempotency-key", "first-offer")
    id = same_call.send(offering)
    kill()
    start([])
    expect same_call.send(offering) == id and statuses(ann) == [:waiting]
  })
}
