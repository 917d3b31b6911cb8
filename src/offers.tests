import calls { Edit }
import tasks
import test_tabs { css }
import server/scenarios { becomes_true, kill, start, wait }
import ./answers
import ./helpers {
  accept_offer, add_roof, change_lot, counts, figures, joined, offer_for, plan_of, quarry_with,
  statuses, three_lots,
}
import ./main { play }
import ./roofs { RoofDetails }

test "an offer is for the slates used, holds none, and keeps its prices" with scenarios {
  play(() => {
    (quarry, ann) = (quarry_with(three_lots), joined("ann"))
    _ = offer_for(ann, add_roof(ann, "Shed", [1, 2, 3]), 380.00)
    expect counts(ann) == [100, 50, 1_200]
    change_lot(quarry, 1, lot => lot.price = 9.00)
    [offer] = quarry.send(Server.offers.list()) else panic("there's one offer")
    expect offer.roofer == "ann" and offer.slates == 135
    expect offer.amount == 380.00 and offer.list_price == 403.50
    expect statuses(joined("bo")).is_empty()
  })
}

test "an offer is refused if its slates aren't the ones that the roofer saw" with scenarios {
  play(() => {
    (quarry, ann) = (quarry_with(three_lots), joined("ann"))
    shed = add_roof(ann, "Shed", [1, 2])
    offering = Server.offers.make(shed, Seen.of(plan_of(ann, shed)), 380.00, "")
    change_lot(quarry, 2, lot => lot.count = 43)
    expect ann.send(offering) fails e
      and e.message.starts_with("The slates for this roof have changed")

    // A change that leaves the plan as it was doesn't get in the way.
    change_lot(quarry, 2, lot => lot.count = 44)
    _ = ann.send(offering)
  })
}

test "nobody offers for no slates, for another's roof, or as the quarry's staff" with scenarios {
  play(() => {
    (quarry, ann) = (quarry_with(three_lots), joined("ann"))
    expect offer_for(ann, add_roof(ann, "Bare", []), 1.00) fails e
      and e.message == "Choose a lot that gives at least one row."
    shed = add_roof(ann, "Shed", [1])
    expect joined("bo")
        .send(Server.offers.make(shed, Seen.of(plan_of(ann, shed)), 1.00, "")) fails e
      and e.kind is :not_found
    expect offer_for(quarry, add_roof(quarry, "Office", [1]), 1.00) fails e
      and e.message == "The quarry's own staff can't make an offer."
  })
}

test "a roof is fixed while its offer waits, and free once that's withdrawn" with scenarios {
  play(() => {
    (quarry, ann) = (quarry_with(three_lots), joined("ann"))
    roof = ann.send(Server.roofs.planner(add_roof(ann, "Shed", [1]))).roof
    id = offer_for(ann, roof.id, 200.00)
    refusal = "This roof already has an offer with the quarry. Withdraw that first."
    change = Edit.of(roof.details, RoofDetails { ..roof.details, name: "Barn" })
    expect offer_for(ann, roof.id, 210.00) fails e and e.message == refusal
    expect ann.send(Server.roofs.set_picks(roof.id, [])) fails e and e.message == refusal
    expect ann.send(Server.roofs.update(roof.id, change)) fails e and e.message == refusal
    expect ann.send(Server.roofs.delete(Seen.of(roof))) fails e and e.message == refusal

    expect joined("bo").send(Server.offers.withdraw(id)) fails e and e.kind is :not_found
    expect quarry.send(Server.offers.withdraw(id)) fails e and e.kind is :forbidden
    ann.send(Server.offers.withdraw(id))
    _ = offer_for(ann, roof.id, 210.00)
    expect statuses(ann) == [:waiting, :withdrawn]
  })
}

test "an offer is made once, even if it's sent again after a restart" with scenarios {
  play(() => {
    (_, ann) = (quarry_with(three_lots), joined("ann"))
    shed = add_roof(ann, "Shed", [1])
    offering = Server.offers.make(shed, Seen.of(plan_of(ann, shed)), 200.00, "")
    same_call = ann.with_header("idempotency-key", "first-offer")
    id = same_call.send(offering)
    kill()
    start([])
    expect same_call.send(offering) == id and statuses(ann) == [:waiting]
  })
}

// ## Races

test "a roof is offered for from three devices at once, and one offer stands" with scenarios {
  play(() => {
    (_, ann) = (quarry_with(three_lots), joined("ann"))
    shed = add_roof(ann, "Shed", [1])
    offering = Server.offers.make(shed, Seen.of(plan_of(ann, shed)), 200.00, "")
    simulate(only: [], () => {
      replies = tasks.map_index(3, _ => ann.post_call(offering))
      expect replies.map(reply => reply.status()).sorted() == [200, 400, 400]
    })

    expect statuses(ann) == [:waiting]
  })
}

test "a roof is deleted as it's offered for, and only one of those happens" with scenarios {
  play(() => {
    (_, ann) = (quarry_with(three_lots), joined("ann"))
    roof = ann.send(Server.roofs.planner(add_roof(ann, "Shed", [1]))).roof
    offering = Server.offers.make(roof.id, Seen.of(plan_of(ann, roof.id)), 200.00, "")
    simulate(only: [], () => {
      codes = tasks.map_index(2, i => {
        if i == 0 {
          ann.post_call(offering).status()
        } else {
          ann.post_call(Server.roofs.delete(Seen.of(roof))).status()
        }
      })

      left = (ann.send(Server.roofs.list()).size, statuses(ann).size)
      expect (codes == [200, 400] and left == (1, 1)) or (codes == [404, 200] and left == (0, 0))
    })
  })
}

// ## Through the page

test "a roofer offers for a roof, withdraws, and offers again" with scenarios, test_tabs {
  play(() => {
    (_, ann) = (quarry_with(three_lots), joined("ann"))
    tab = ann.open_tab("/roofs/{add_roof(ann, "Shed", [])}")
    expect tab.is_disabled("Offer for these slates")
    tab.click("Use lot 1, Countess")
    tab.click("Offer for these slates")
    expect tab.texts(css("dialog li"))
      == ["91 × Countess Lot 1 · 500 × 250 mm · Heather £227.50", "List price £227.50"]
    expect tab.is_visible("These slates leave 912.5 mm uncovered.")
    expect tab.value("Your offer (£)") == "227.50"
    tab.type("Your offer (£)", "0")
    tab.click("Send the offer")
    expect tab.is_visible("Enter an amount from £0.01 to £10,000,000.")

    tab.type("Your offer (£)", "200")
    tab.type("Message to the quarry", "I can collect on Friday.")
    tab.set_network(:lost_reply(1))
    tab.click("Send the offer")
    wait(45s)
    expect tab.texts(css(".amount > *")) == ["£200.00", "£27.50 below list"]
    expect tab.is_visible("Waiting") and tab.is_visible("I can collect on Friday.")
    expect not tab.is_visible("Choose lots") and statuses(ann) == [:waiting]

    tab.click("Withdraw the offer")
    tab.click("Withdraw")
    expect tab.is_checked("Use lot 1, Countess") and statuses(ann) == [:withdrawn]

    tab.click("Use lot 2, Duchess")
    tab.click("Offer for these slates")
    expect tab.texts(css("dialog li")) == [
      "44 × Duchess Lot 2 · 600 × 300 mm · Heather £176.00",
      "91 × Countess Lot 1 · 500 × 250 mm · Heather £227.50",
      "List price £403.50",
    ]
    tab.click("Send the offer")
    expect tab.texts(css(".amount > *")) == ["£403.50", "The list price"]
  })
}

test "if the slates change while an offer is being written, the roofer is stopped once"
    with scenarios, test_tabs {
  play(() => {
    (quarry, ann) = (quarry_with(three_lots), joined("ann"))
    tab = ann.open_tab("/roofs/{add_roof(ann, "Shed", [1])}")
    tab.click("Offer for these slates")
    tab.type("Your offer (£)", "200")
    change_lot(quarry, 1, lot => lot.count = 30)
    fewer = "26 × Countess Lot 1 · 500 × 250 mm · Heather £65.00"
    expect becomes_true(15s, () => tab.texts(css("dialog li"))[0] == fewer)
    tab.click("Send the offer")
    expect tab.has_text(css("dialog"), "changed") and statuses(ann).is_empty()
    tab.click("Send the offer")
    expect ann.send(Server.offers.list()).map(it => it.slates) == [26]
  })
}

test "a bought roof keeps its plan, and a declined one shows why" with scenarios, test_tabs {
  play(() => {
    (quarry, ann) = (quarry_with(three_lots), joined("ann"))
    (shed, barn) = (add_roof(ann, "Shed", [1, 2]), add_roof(ann, "Barn", [3]))
    accept_offer(quarry, offer_for(ann, shed, 410.00), reply: "Bay 3.")
    quarry.send(Server.answers.decline(offer_for(ann, barn, 20.00), "We'd take £240."))
    tab = ann.open_tab("/roofs")
    expect tab.texts(css(".card .row"))
      == ["Fully covered Declined £264.00", "Fully covered Accepted £403.50"]
    tab.click("Shed")
    expect figures(tab) == ["None", "11", "135", "£403.50"]
    expect tab.is_visible("£6.50 above list") and tab.is_visible("Bay 3.")
    expect not tab.is_visible("Withdraw the offer")
    tab.visit("/roofs/{barn}")
    expect tab.is_visible("The quarry declined your offer of £20.00. They said: “We'd take £240.”")
  })
}

test "staff can plan a roof, but have no button to offer for it" with scenarios, test_tabs {
  play(() => {
    quarry = quarry_with(three_lots)
    tab = quarry.open_tab("/roofs/{add_roof(quarry, "Office", [1])}")
    expect tab.count(css(".course")) == 7 and not tab.is_visible("Offer for these slates")
  })
}

test "a closed offer leads its roofer back to the roof, while that's there"
    with scenarios, test_tabs {
  play(() => {
    (quarry, ann) = (quarry_with(three_lots), joined("ann"))
    id = offer_for(ann, add_roof(ann, "Shed", [1]), 20.00)
    (tab, link) = (ann.open_tab("/offers/{id}"), "Change the roof, and offer again")
    expect not tab.is_visible(link)
    tab.click("Withdraw the offer")
    tab.click("Withdraw")
    expect not quarry.send(Server.offers.one(id)).may_revise_roof
    tab.click(link)
    tab.click("Delete")
    tab.click("Delete roof")
    tab.visit("/offers/{id}")
    expect tab.is_visible("Withdrawn") and not tab.is_visible(link)
  })
}
