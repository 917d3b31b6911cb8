// What both sides are told of a waiting offer, once its lots change or another offer wants them.
import test_tabs { BrowserTab, css }
import server/scenarios { TestClient, becomes_true, checkpoint, wait }
import ../share/picks { Pick }
import ../share/samples { spares_of }
import ./helpers {
  accept_offer, add_cottage, add_cottage_with_spares, add_roof, change_lot, cottage_lots, counts,
  figures, joined, list_lot, mispriced_lots, offer_for, offer_for_both, offer_for_porch,
  quarry_with, set_spares, shed_offer, statuses, table_rows, three_lots,
}
import ./main { play }
import ./offers
import ./roofs

// The lines of the warnings on an offer's screen, without their headings.
fn warnings(tab: BrowserTab) -> List<Text> { tab.texts(css(".offer-card .alert p")) }

const now_green = "Lot 1 (Countess) was Heather, and is now Sea green."

// ## A lot is short, or another colour

test "an offer can't be accepted while a lot is another colour, and can once that's put back"
    with scenarios, test_tabs {
  play(() => {
    (quarry, ann) = (quarry_with(mispriced_lots), joined("ann"))
    id = offer_for_both(ann)
    (van, office) = (ann.open_tab("/offers/{id}", browser: "van"), quarry.open_tab("/offers/{id}"))
    since = checkpoint()

    // This screen has asked its question before the edit.
    office.click("Accept")
    change_lot(quarry, 1, lot => lot.colour = :green)
    office.click("Sell the slates")
    wait(1m)
    expect counts(ann) == [100, 300] and statuses(ann) == [:waiting]
    expect since.outgoing_calls("MAIL").is_empty()
    expect office.is_visible("Nothing was sold. {now_green}") and office.is_disabled("Accept")
    expect warnings(van) == [now_green] and warnings(office) == [now_green]
    expect table_rows(ann.open_tab("/offers", browser: "phone"), "Offers")
      == ["Shed | 1 minute ago | 187 | £239.02 | £200.00 | Colour changed"]
    expect table_rows(quarry.open_tab("/offers", browser: "yard"), "Offers")
      == ["Shed | ann | 1 minute ago | 187 | £239.02 | £200.00 | Colour changed"]

    change_lot(quarry, 1, lot => lot.colour = :heather)
    wait(5s)
    expect warnings(van).is_empty() and warnings(office).is_empty()
    office.click("Accept")
    office.click("Sell the slates")
    expect counts(ann) == [9, 204] and statuses(ann) == [:accepted]
    expect becomes_true(1m, () => since.outgoing_calls("MAIL").size == 1)
  })
}

test "an offer that's short and the wrong colour shows both reasons, until it's closed"
    with scenarios, test_tabs {
  play(() => {
    (quarry, ann) = (quarry_with(mispriced_lots), joined("ann"))
    id = offer_for_both(ann)
    change_lot(quarry, 2, lot => lot.colour = :charcoal)
    change_lot(quarry, 1, lot => lot.count = 90)
    reasons: List<Text> = [
      "Lot 1 (Countess) has 90 slates left, of the 91 needed.",
      "Lot 2 (Ladies) was Heather, and is now Charcoal.",
    ]

    (van, office) = (ann.open_tab("/offers/{id}", browser: "van"), quarry.open_tab("/offers/{id}"))
    list = quarry.open_tab("/offers", browser: "yard")
    expect warnings(van) == reasons and warnings(office) == reasons
    expect list.texts(css("tbody .badge")) == ["Short of slates", "Colour changed"]
    expect accept_offer(quarry, id) fails e and e.message == "Nothing was sold. {reasons.join(" ")}"

    van.click("Withdraw the offer")
    van.click("Withdraw")
    wait(5s)
    expect warnings(van).is_empty() and warnings(office).is_empty()
    list.click("Closed (1)")
    expect list.texts(css("tbody .badge")) == ["Withdrawn"]
  })
}

test "a new name or note, or a change to a ticked lot that gives no slates, needs no warning"
    with scenarios, test_tabs {
  play(() => {
    (quarry, ann) = (quarry_with(mispriced_lots), joined("ann"))
    shed = add_roof(ann, "Shed", [1, 2])
    ann.send(Server.offers.withdraw(offer_for(ann, shed, 200.00)))
    change_lot(quarry, list_lot(quarry, "Doubles", 300, 200, 500, 0.50), it => it.colour = :rustic)
    expect ann.send(Server.roofs.set_picks(shed, [1, 2, 3].map(lot => Pick { lot }))).is_empty()
    id = offer_for(ann, shed, 200.00)

    change_lot(quarry, 3, lot => lot.colour = :green)
    change_lot(quarry, 3, lot => lot.price = 0.60)
    change_lot(quarry, 1, lot => lot.name = "Countess, best")
    change_lot(quarry, 2, lot => lot.note = "Unholed")
    (van, office) = (ann.open_tab("/offers/{id}", browser: "van"), quarry.open_tab("/offers/{id}"))
    expect warnings(van).is_empty() and warnings(office).is_empty()
    expect table_rows(ann.open_tab("/offers", browser: "phone"), "Offers")
      == ["Shed | now | 187 | £239.02 | £200.00 | Waiting"]
    office.click("Accept")
    office.click("Sell the slates")
    expect counts(ann) == [9, 204, 500]
  })
}

// ## A price has changed

test "a waiting offer shows today's prices beside its own, and is still sold for its amount"
    with scenarios, test_tabs {
  play(() => {
    (quarry, ann) = (quarry_with(mispriced_lots), joined("ann"))
    shed = add_roof(ann, "Shed", [1, 2])
    id = offer_for(ann, shed, 200.00)
    (van, office) = (ann.open_tab("/roofs/{shed}", browser: "van"), quarry.open_tab("/offers/{id}"))
    list = quarry.open_tab("/offers", browser: "yard")
    change_lot(quarry, 2, lot => lot.price = 1.20)
    wait(5s)
    for tab in [van, office] {
      expect tab.texts(css(".amount > *")) == ["£200.00", "£142.70 below today's list"]
      expect tab.is_visible("The list price was £239.02, and is £342.70 at today's prices.")
      expect warnings(tab) == ["Lot 2 (Ladies) was £0.12 a slate, and is now £1.20."]
    }

    expect table_rows(list, "Offers")
      == ["Shed | ann | now | 187 | £239.02 £342.70 today | £200.00 | Waiting"]

    office.click("Accept")
    expect office.is_visible("Sell 187 slates for £200.00?")
    expect office.has_text(css("dialog"), "They list at £342.70 today.")
    office.click("Sell the slates")
    change_lot(quarry, 1, lot => lot.colour = :green)
    wait(5s)
    expect counts(ann) == [9, 204]
    for tab in [van, office] {
      expect tab.texts(css(".amount > *")) == ["£200.00", "£39.02 below list"]
      expect figures(tab) == ["None", "13", "187", "£239.02"]
      expect tab.count(css(".offer-card .alert")) == 0
    }

    list.click("Accepted (1)")
    expect table_rows(list, "Offers") == ["Shed | ann | now | 187 | £239.02 | £200.00 | Accepted"]
  })
}

test "each changed price is shown, even if they cancel out, until it's put back"
    with scenarios, test_tabs {
  play(() => {
    (quarry, ann) = (quarry_with(mispriced_lots), joined("ann"))
    office = quarry.open_tab("/offers/{offer_for_both(ann)}")

    // 91 slates fall by £0.96, and 96 rise by £0.91.
    change_lot(quarry, 1, lot => lot.price = 1.54)
    change_lot(quarry, 2, lot => lot.price = 1.03)
    wait(5s)
    expect office.is_visible("The list price was £239.02, and is £239.02 at today's prices.")
    expect warnings(office) == [
      "Lot 1 (Countess) was £2.50 a slate, and is now £1.54.",
      "Lot 2 (Ladies) was £0.12 a slate, and is now £1.03.",
    ]

    change_lot(quarry, 2, lot => lot.price = 0.12)
    wait(5s)
    expect office.texts(css(".amount > *")) == ["£200.00", "£48.34 above today's list"]
    expect warnings(office) == ["Lot 1 (Countess) was £2.50 a slate, and is now £1.54."]

    change_lot(quarry, 1, lot => lot.price = 2.50)
    wait(5s)
    expect office.texts(css(".amount > *")) == ["£200.00", "£39.02 below list"]
    expect office.count(css(".offer-card .alert")) == 0
  })
}

test "a lot's count, colour and price each get a warning, until the offer is declined"
    with scenarios, test_tabs {
  play(() => {
    (quarry, ann) = (quarry_with(cottage_lots), joined("ann"))
    roof = add_cottage(ann)
    id = offer_for(ann, roof, 600.00)
    change_lot(quarry, 1, lot => {
      lot.count = 90
      lot.colour = :rustic
      lot.price = 2.00
    })

    office = quarry.open_tab("/offers", browser: "office")
    expect table_rows(office, "Offers") == [
      "Cottage | ann | now | 427 | £630.70 £585.20 today | £600.00 | Short of slates Colour changed",
    ]
    office.click("Cottage")
    short = "Lot 1 (Countess) has 90 slates left, of the 91 needed."
    rustic = "Lot 1 (Countess) was Heather, and is now Rustic."
    expect warnings(office)
      == [short, rustic, "Lot 1 (Countess) was £2.50 a slate, and is now £2.00."]
    expect office.is_visible("£14.80 above today's list") and office.is_disabled("Accept")
    expect accept_offer(quarry, id) fails e and e.message == "Nothing was sold. {short} {rustic}"

    office.type("Reply to ann", "Those are gone")
    office.click("Decline")
    expect warnings(office).is_empty() and office.is_visible("£30.70 below list")
    expect figures(office) == ["None", "28", "427", "£630.70"]
    van = ann.open_tab("/roofs/{roof}", browser: "van")
    expect van.is_visible("The quarry declined your offer of £600.00. They said: “Those are gone”")
    expect van.texts(css(".lot-use strong")) == ["78 of 90 slates", "352 of 400 slates"]
    van.click("Roofs")
    expect van.texts(css(".card .row")) == ["Fully covered Declined £578.40"]
  })
}

// ## Rival offers

test "only staff are shown the offers that a sale would leave short" with scenarios, test_tabs {
  play(() => {
    quarry = quarry_with(three_lots)
    (ann, anns) = shed_offer("ann", [1, 2])

    // Bo wants Ann's Duchesses. There are just enough Countesses for Cy too, and Di has withdrawn.
    _ = (shed_offer("bo", [2]), shed_offer("cy", [1]))
    change_lot(quarry, 1, lot => lot.count = 182)
    (di, dis) = shed_offer("di", [2])
    di.send(Server.offers.withdraw(dis))

    office = quarry.open_tab("/offers/{anns}")
    expect office.is_visible("Accepting this would leave 1 other offer short")
    expect office.texts(css(".rivals li")) == ["Shed bo, for 44 slates £100.00"]
    expect ann.send(Server.offers.one(anns)).rivals.is_empty()

    // An offer that's short already loses nothing by this sale.
    change_lot(quarry, 3, lot => lot.count = 144)
    _ = shed_offer("ed", [2, 3])
    expect quarry.send(Server.offers.one(anns)).rivals.size == 2
    change_lot(quarry, 3, lot => lot.count = 143)
    expect quarry.send(Server.offers.one(anns)).rivals.size == 1
  })
}

// The slates in each offer's rivals.
fn rivals(quarry: TestClient, ids: [Text]) -> List<List<Int>> {
  ids.map(id => quarry.send(Server.offers.one(id)).rivals.map(it => it.slates))
}

test "spares alone can make two offers rivals" with scenarios {
  play(() => {
    (quarry, ann) = (quarry_with(cottage_lots), joined("ann"))
    roof = add_cottage_with_spares(ann, 5)
    (anns, bos) = (offer_for(ann, roof, 640.00), offer_for_porch(joined("bo"), 70.00))
    expect rivals(quarry, [anns, bos]) == [[64], [449]]
    ann.send(Server.offers.withdraw(anns))
    set_spares(ann, roof, 0)
    expect rivals(quarry, [offer_for(ann, roof, 600.00), bos]) == [[], []]
    expect spares_of(ann.send(Server.offers.one(anns)).terms.plan) == [5, 17]
  })
}
