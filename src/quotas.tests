import calls { Seen }
import server/scenarios { wait }
import ./helpers { accept_offer, add_roof, joined, offer_for, quarry_with, three_lots }
import ./main { play }
import ./offers
import ./roofs

test "an account keeps up to 500 roofs, and those that it has bought don't count" with scenarios {
  set_time_limit(2m)
  play(() => {
    (quarry, ann) = (quarry_with(three_lots), joined("ann"))
    (shed, barn) = (add_roof(ann, "Shed", [1]), add_roof(ann, "Barn", [3]))
    details = ann.send(Server.roofs.planner(shed)).roof.details
    adding = Server.roofs.add(details)
    for _ in 0..498 { _ = ann.send(adding) }
    refusal = "You have 500 roofs that you haven't bought slates for. Delete one first."
    expect ann.send(adding) fails e and e.message == refusal

    // Nobody else is held up, and she can still change a roof and offer for one.
    _ = joined("bo").send(adding)
    _ = ann.send(Server.roofs.set_picks(barn, []))
    offer = offer_for(ann, shed, 200.00)
    expect ann.send(adding) fails e and e.message == refusal

    // A roof that's bought can't be deleted, so it mustn't use up a good customer's room.
    accept_offer(quarry, offer)
    _ = ann.send(adding)
    expect ann.send(adding) fails e and e.message == refusal
    ann.send(Server.roofs.delete(Seen.of(ann.send(Server.roofs.planner(barn)).roof)))
    _ = ann.send(adding)
  })
}

test "an account makes up to 100 offers in any 24 hours, even if it withdraws them" with scenarios {
  set_time_limit(2m)
  play(() => {
    (_, ann, bo) = (quarry_with(three_lots), joined("ann"), joined("bo"))
    shed = add_roof(ann, "Shed", [1])
    ann.send(Server.offers.withdraw(offer_for(ann, shed, 200.00)))
    wait(1h)
    for _ in 0..99 {
      ann.send(Server.offers.withdraw(offer_for(ann, shed, 200.00)))
    }

    refusal = "You've made 100 offers in the last 24 hours. Try again tomorrow."
    expect offer_for(ann, shed, 200.00) fails e and e.message == refusal
    _ = offer_for(bo, add_roof(bo, "Forge", [1]), 200.00)

    // Only the first offer drops out of the count.
    wait(23h - 1m)
    expect offer_for(ann, shed, 200.00) fails e and e.message == refusal
    wait(2m)
    ann.send(Server.offers.withdraw(offer_for(ann, shed, 200.00)))
    expect offer_for(ann, shed, 200.00) fails e and e.message == refusal
  })
}
