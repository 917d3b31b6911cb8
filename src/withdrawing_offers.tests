// A roofer withdraws an offer, which frees its roof.
import calls { Edit, Seen }
import tasks
import test_tabs { css }
import server/scenarios { wait }
import ../share/roof_details { RoofDetails }
import ../share/status { Status }
import ./helpers {
  accepting, add_roof, counts, joined, offer_for, quarry_with, shed_offer, statuses, three_lots,
}
import ./main { play }
import ./offers
import ./roofs

test "a roof is fixed while its offer waits, and free once that's withdrawn" with scenarios {
  play(() => {
    (quarry, ann) = (quarry_with(three_lots), joined("ann"))
    roof = ann.send(Server.roofs.planner(add_roof(ann, "Shed", [1]))).roof
    id = offer_for(ann, roof.id, 200.00)
    refusal = "This roof already has an offer with the quarry. Withdraw that first."
    change = Edit.of(roof.details, RoofDetails { ..roof.details, name: "Barn" })
    expect offer_for(ann, roof.id, 210.00) fails e and e.message == refusal
    expect ann.send(Server.roofs.set_picks(roof.id, [])) fails e and e.message == refusal
    expect ann.send(Server.roofs.update(roof.id, change)) fails e and e.message == refusal
    expect ann.send(Server.roofs.delete(Seen.of(roof))) fails e and e.message == refusal

    expect joined("bo").send(Server.offers.withdraw(id)) fails e and e.kind is :not_found
    expect quarry.send(Server.offers.withdraw(id)) fails e and e.kind is :forbidden
    ann.send(Server.offers.withdraw(id))
    _ = offer_for(ann, roof.id, 210.00)
    expect statuses(ann) == [:waiting, :withdrawn]
  })
}

test "an offer is withdrawn as it's accepted, and only one of those happens" with scenarios {
  play(() => {
    quarry = quarry_with(three_lots)
    (ann, id) = shed_offer("ann", [1])
    sale = accepting(quarry, id)
    simulate(only: [], () => {
      replies = tasks.map_index(2, i => {
        if i == 0 { quarry.post_call(sale) } else { ann.post_call(Server.offers.withdraw(id)) }
      })

      expect replies.count(reply => reply.status() == 200) == 1
      expect (statuses(ann)[0], counts(ann)[0])
        == if replies[0].status() == 200 { (Status.accepted, 9) } else { (Status.withdrawn, 100) }
    })
  })
}

test "a roofer offers for a roof, withdraws, and offers again" with scenarios, test_tabs {
  play(() => {
    (_, ann) = (quarry_with(three_lots), joined("ann"))
    tab = ann.open_tab("/roofs/{add_roof(ann, "Shed", [])}")
    expect tab.is_disabled("Offer for these slates")
    tab.click("Use lot 1, Countess")
    tab.click("Offer for these slates")
    expect tab.texts(css("dialog li"))
      == ["91 × Countess Lot 1 · 500 × 250 mm · Heather £227.50", "List price £227.50"]
    expect tab.is_visible("These slates leave 912.5 mm uncovered.")
    expect tab.value("Your offer (£)") == "227.50"
    tab.type("Your offer (£)", "0")
    tab.click("Send the offer")
    expect tab.is_visible("Enter an amount from £0.01 to £10,000,000.")

    tab.type("Your offer (£)", "200")
    tab.type("Message to the quarry", "I can collect on Friday.")
    tab.set_network(:lost_reply(1))
    tab.click("Send the offer")
    wait(45s)
    expect tab.texts(css(".amount > *")) == ["£200.00", "£27.50 below list"]
    expect tab.is_visible("Waiting") and tab.is_visible("I can collect on Friday.")
    expect not tab.is_visible("Choose lots") and statuses(ann) == [:waiting]

    tab.click("Withdraw the offer")
    tab.click("Withdraw")
    expect tab.is_checked("Use lot 1, Countess") and statuses(ann) == [:withdrawn]

    tab.click("Use lot 2, Duchess")
    tab.click("Offer for these slates")
    expect tab.texts(css("dialog li")) == [
      "44 × Duchess Lot 2 · 600 × 300 mm · Heather £176.00",
      "91 × Countess Lot 1 · 500 × 250 mm · Heather £227.50",
      "List price £403.50",
    ]
    tab.click("Send the offer")
    expect tab.texts(css(".amount > *")) == ["£403.50", "The list price"]
  })
}

test "a closed offer leads its roofer back to the roof, while that's there"
    with scenarios, test_tabs {
  play(() => {
    (quarry, ann) = (quarry_with(three_lots), joined("ann"))
    id = offer_for(ann, add_roof(ann, "Shed", [1]), 20.00)
    (tab, link) = (ann.open_tab("/offers/{id}"), "Change the roof, and offer again")
    expect not tab.is_visible(link)
    tab.click("Withdraw the offer")
    tab.click("Withdraw")
    expect not quarry.send(Server.offers.one(id)).may_revise_roof
    tab.click(link)
    tab.click("Delete")
    tab.click("Delete roof")
    tab.visit("/offers/{id}")
    expect tab.is_visible("Withdrawn") and not tab.is_visible(link)
  })
}
