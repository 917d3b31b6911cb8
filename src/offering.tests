// Staff change a lot while a roofer has "Make an offer" open.
import test_tabs { BrowserTab, css }
import server/scenarios { wait }
import ./account { joined }
import ./lots { change_lot }
import ./main { play }
import ./offers { statuses }
import ./slopes { add_cottage, cottage_quarry }

fn colour_warnings(tab: BrowserTab) -> List<Text> { tab.texts(css("dialog .warnings p")) }

test "a roofer is told of a lot's new colour, and is stopped once" with scenarios, test_tabs {
  has_arrived = each(true, false)
  play(() => {
    (quarry, ann) = (cottage_quarry(), joined("ann"))
    change_lot(quarry, 2, lot => lot.colour = :green)
    tab = ann.open_tab("/roofs/{add_cottage(ann)}")
    tab.resize(390, 800)
    tab.click("Offer for these slates")
    expect tab.has_text(css("dialog"), "Lot 2 · 400 × 200 mm · Sea green")
    tab.type("Your offer (£)", "600.00")
    tab.type("Message to the quarry", "Friday suits.")

    // The press may be on its way before the page has heard of the change.
    if has_arrived {
      change_lot(quarry, 2, lot => lot.colour = :rustic)
      wait(5s)
      tab.click("Send the offer")
    } else {
      tab.set_network(:late_request(2s))
      tab.click("Send the offer")
      change_lot(quarry, 2, lot => lot.colour = :rustic)
      tab.set_network(:ok)
      wait(5s)
    }

    expect colour_warnings(tab) == ["Lot 2 (Ladies) was Sea green, and is now Rustic."]
    expect statuses(ann).is_empty() and tab.value("Your offer (£)") == "600.00"
    expect tab.value("Message to the quarry") == "Friday suits."

    tab.click("Send the offer")
    terms = ann.send(Server.offers.one(ann.send(Server.offers.list())[0].id)).terms
    expect terms.amount == 600.00 and terms.message == "Friday suits."
    expect terms.plan.loads.map(load => load.colour) == [:heather, :rustic]
  })
}
