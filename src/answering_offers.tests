// Staff accept or decline an offer.
import tasks
import test_tabs { css }
import server/scenarios { becomes_true, checkpoint, kill, last_as_reply, start, wait }
import ../share/plan { Measurements, Slope, one_slope }
import ../share/roof_details { RoofDetails }
import ../share/sale { SaleLine }
import ../share/samples { spares_of, usual_measurements }
import ./answers
import ./helpers {
  accept_offer, accepting, add_cottage, add_cottage_with_spares, add_roof, add_roof_with,
  change_lot, change_slopes, cottage_lots, counts, figures, invited, joined, offer_for,
  offer_for_porch, plan_of, quarry_with, set_spares, shed_offer, signed_in, statuses, table_rows,
  three_lots,
}
import ./lots
import ./main { play }
import ./offers
import ./people
import ./roofs

test "accepting takes the slates from every lot, and is final" with scenarios {
  play(() => {
    quarry = quarry_with(three_lots)
    (ann, id) = shed_offer("ann", [1, 2, 3])
    accept_offer(quarry, id)
    expect counts(ann) == [100 - 91, 50 - 44, 1_200] and statuses(ann) == [:accepted]

    refusal = "This offer has already been accepted."
    expect accept_offer(quarry, id) fails e and e.message == refusal
    expect quarry.send(Server.answers.decline(id, "")) fails e and e.message == refusal
    expect ann.send(Server.offers.withdraw(id)) fails e and e.message == refusal
    expect offer_for(ann, ann.send(Server.roofs.list())[0].id, 50.00) fails e
      and e.message == "You've already bought the slates for this roof."
  })
}

test "if another sale has left one lot short, nothing is taken from any" with scenarios {
  play(() => {
    quarry = quarry_with(three_lots)
    ((ann, anns), (_, bos)) = (shed_offer("ann", [1, 2]), shed_offer("bo", [1]))
    accept_offer(quarry, bos)
    expect accept_offer(quarry, anns) fails e
      and e.message == "Nothing was sold. Lot 1 (Countess) has 9 slates left, of the 91 needed."
    expect counts(ann) == [9, 50, 1_200] and statuses(ann) == [:waiting]

    change_lot(quarry, 1, lot => lot.count = 90)
    expect accept_offer(quarry, anns) fails _
    change_lot(quarry, 1, lot => lot.count = 91)
    accept_offer(quarry, anns)
    expect counts(ann) == [6, 1_200]
  })
}

test "an offer that's declined or withdrawn takes nothing, and can't be accepted" with scenarios {
  play(() => {
    quarry = quarry_with(three_lots)
    ((ann, anns), (bo, bos)) = (shed_offer("ann", [1]), shed_offer("bo", [2]))
    quarry.send(Server.answers.decline(anns, "Too low."))
    bo.send(Server.offers.withdraw(bos))
    expect accept_offer(quarry, anns) fails e
      and e.message == "This offer has already been declined."
    expect accept_offer(quarry, bos) fails e and e.message == "This offer has been withdrawn."
    expect counts(ann) == [100, 50, 1_200]
  })
}

test "a roofer can't answer their own offer, even after joining the staff" with scenarios {
  play(() => {
    (quarry, (ann, ann_id)) = (quarry_with(three_lots), invited("ann"))
    id = offer_for(ann, add_roof(ann, "Shed", [1]), 1.00)
    answer = each(accepting(ann, id), Server.answers.decline(id, ""))
    expect joined("bo").send(answer) fails e and e.kind is :not_found
    expect ann.send(answer) fails e and e.message == "Only the quarry can answer an offer."
    quarry.send(Server.people.set_role(ann_id, :staff))
    expect signed_in("ann").send(answer) fails e and e.message == "You can't answer your own offer."

    _ = shed_offer("cy", [1])
    expect [quarry, signed_in("ann")].map(it => it.send(Server.offers.count_to_answer())) == [2, 1]
  })
}

test "an offer goes by each lot's total, and is sold whole or not at all" with scenarios {
  play(() => {
    (quarry, ann) = (quarry_with(cottage_lots), joined("ann"))
    roof = add_cottage(ann)
    (id, since) = (offer_for(ann, roof, 600.00), checkpoint())
    for change in 0..3 {
      expect change_slopes(ann, roof, slopes => match change {
        0 => slopes.push(Slope { id: 3, measurements: usual_measurements })
        1 => slopes[1].measurements.lap = 80
        else => slopes.truncate(1)
      }) fails e and e.message.starts_with("This roof already has an offer")
    }

    // That's enough for either slope alone.
    change_lot(quarry, 2, lot => lot.count = 335)
    shortage: Text = "Lot 2 (Ladies) has 335 slates left, of the 336 needed."
    for side_of_deal in [quarry, ann] {
      expect side_of_deal.send(Server.offers.one(id)).warnings.shortages.map(it => it.message)
        == [shortage]
      expect side_of_deal.send(Server.offers.list()).map(it => it.is_short) == [true]
    }

    expect accept_offer(quarry, id) fails e and e.message == "Nothing was sold. {shortage}"
    expect counts(ann) == [100, 335]

    change_lot(quarry, 2, lot => lot.count = 336)
    change_lot(quarry, 2, lot => lot.price = 1.00)
    warnings = ann.send(Server.offers.one(id)).warnings
    expect warnings.shortages.is_empty() and warnings.list_price_today == 563.50
    expect warnings.prices.map(it => it.message)
      == ["Lot 2 (Ladies) was £1.20 a slate, and is now £1.00."]

    accept_offer(quarry, id)
    expect quarry.send(Server.lots.all()).map(lot => Int(lot.count)) == [9, 0]
    wait(1m)
    mails = since.outgoing_calls("MAIL")
    expect mails.size == 1 and last_as_reply(mails).contains("£600.00 for 427 slates, for Cottage.")
  })
}

test "an offer's spares are fixed, priced and sold with the rest" with scenarios {
  play(() => {
    (quarry, ann) = (quarry_with(cottage_lots), joined("ann"))
    roof = add_cottage_with_spares(ann, 5)
    (id, since) = (offer_for(ann, roof, 640.00), checkpoint())
    expect set_spares(ann, roof, 1) fails e
      and e.message.starts_with("This roof already has an offer")

    // That's enough for the rows, and all but one of the spares.
    change_lot(quarry, 1, lot => lot.count = 95)
    expect accept_offer(quarry, id) fails e
      and e.message == "Nothing was sold. Lot 1 (Countess) has 95 slates left, of the 96 needed."
    expect counts(ann) == [95, 400] and spares_of(plan_of(ann, roof)) == [5, 17]
    expect ann.send(Server.offers.list()).map(it => it.is_short) == [true]

    change_lot(quarry, 1, lot => lot.count = 100)
    change_lot(quarry, 2, lot => lot.price = 1.00)
    expect quarry.send(Server.offers.one(id)).warnings.list_price_today == 593.00
    accept_offer(quarry, id)
    expect counts(ann) == [4, 47]
    wait(1m)
    expect last_as_reply(since.outgoing_calls("MAIL"))
      .contains("£640.00 for 449 slates, for Cottage.")
  })
}

test "a lot with too few spares is sold to its last slate, and a restock adds none" with scenarios {
  play(() => {
    (quarry, ann) = (quarry_with(cottage_lots), joined("ann"))
    roof = add_cottage_with_spares(ann, 10)
    id = offer_for(ann, roof, 640.00)
    expect ann.send(Server.offers.one(id)).warnings.shortages.is_empty()
    count = each(100, 200)
    change_lot(quarry, 1, lot => lot.count = count)
    expect spares_of(plan_of(ann, roof)) == [9, 34]
    accept_offer(quarry, id)
    expect quarry.send(Server.lots.all()).map(lot => Int(lot.count)) == [count - 100, 30]
  })
}

// What an offer for the cottage takes at 5%.
const countess_sold = SaleLine { lot: 1, slates: 96, spares: 5 }
const ladies_sold = SaleLine { lot: 2, slates: 353, spares: 17 }

test "a sale of any other slates or spares than the offer's is refused" with scenarios {
  asked: List<SaleLine> = each(
    [SaleLine { lot: 1, slates: 91, spares: 0 }, SaleLine { lot: 2, slates: 336, spares: 0 }],
    [SaleLine { ..countess_sold, slates: 97 }, SaleLine { ..ladies_sold, slates: 352 }],
    [SaleLine { ..countess_sold, spares: 0 }, ladies_sold],
    [countess_sold],
    [],
  )
  play(() => {
    (quarry, ann) = (quarry_with(cottage_lots), joined("ann"))
    (id, since) = (offer_for(ann, add_cottage_with_spares(ann, 5), 640.00), checkpoint())
    expect quarry.send(Server.answers.accept(id, asked, "")) fails e
      and e.message == "Nothing was sold. This page shows other slates than the offer's. Reload it."
    wait(1m)
    expect counts(ann) == [100, 400] and statuses(ann) == [:waiting]
    expect since.outgoing_calls("MAIL").is_empty()
    quarry.send(Server.answers.accept(id, [countess_sold, ladies_sold], ""))
    expect counts(ann) == [4, 47]
  })
}

// ## Races and crashes

test "staff accept three offers for the same slates at once, and one succeeds" with scenarios {
  play(() => {
    quarry = quarry_with(three_lots)
    sales = ["ann", "bo", "cy"].map(name => accepting(quarry, shed_offer(name, [1, 2]).1))
    staff = ["sam", "sue", "sid"].map(name => invited(name, :staff).0)
    simulate(only: [], () => {
      replies = tasks.map_index(3, i => staff[i].post_call(sales[i]))
      expect replies.count(reply => reply.status() == 200) == 1
    })

    expect counts(staff[0]) == [9, 6, 1_200]
    expect statuses(staff[0]).count(status => status is :accepted) == 1
  })
}

test "offers are rivals by their totals, and only one is sold when both are accepted at once"
    with scenarios {
  play(() => {
    (quarry, ann, bo) = (quarry_with(cottage_lots), joined("ann"), joined("bo"))
    slopes = one_slope(Measurements { width: 2_000, height: 1_300, lap: 75 })
    porch = add_roof_with(bo, RoofDetails { name: "Porch", slopes }, [2])
    ids = [offer_for(ann, add_cottage(ann), 600.00), offer_for(bo, porch, 90.00)]
    rivals = ids.map(id => quarry.send(Server.offers.one(id)).rivals.map(it => it.slates))
    expect rivals == [[80], [427]]
    sales = ids.map(id => accepting(quarry, id))
    simulate(only: [], () => {
      codes = tasks.map_index(2, i => quarry.post_call(sales[i]).status())
      expect (codes == [200, 400] and counts(quarry) == [9, 64])
        or (codes == [400, 200] and counts(quarry) == [100, 320])
    })
  })
}

test "one roofer's spares aren't sold to another at the same time" with scenarios {
  play(() => {
    (quarry, ann) = (quarry_with(cottage_lots), joined("ann"))
    ids = [
      offer_for(ann, add_cottage_with_spares(ann, 5), 640.00),
      offer_for_porch(joined("bo"), 70.00),
    ]
    sales = ids.map(id => accepting(quarry, id))
    simulate(only: [], () => {
      codes = tasks.map_index(2, i => quarry.post_call(sales[i]).status())
      expect (codes == [200, 400] and counts(quarry) == [4, 47])
        or (codes == [400, 200] and counts(quarry) == [100, 336])
    })
  })
}

test "a sale happens whole and once, even if the server crashes or its disk fails" with scenarios {
  play(() => {
    quarry = quarry_with(three_lots)
    (ann, id) = shed_offer("ann", [2, 3])
    sale = accepting(quarry, id)
    same_call = quarry.with_header("idempotency-key", "the-sale")
    _ = simulate(() => same_call.post_call(sale))
    same_call.send(sale)
    kill()
    start([])
    expect counts(ann) == [100, 50 - 44, 1_200 - 144] and statuses(ann) == [:accepted]
  })
}

// ## Through the page

test "staff accept an offer, and the roofer sees it without reloading" with scenarios, test_tabs {
  play(() => {
    quarry = quarry_with(three_lots)
    (ann, id) = shed_offer("ann", [1, 2])
    (van, office) = (ann.open_tab("/offers/{id}", browser: "van"), quarry.open_tab("/offers"))
    expect not van.is_visible("Accept") and van.count(css("nav .badge")) == 0
    expect office.texts(css("nav .badge")) == ["1"]
    expect table_rows(office, "Offers") == ["Shed | ann | now | 135 | £403.50 | £100.00 | Waiting"]

    office.click("Shed")
    expect office.has_text(css(".remark"), "ann (ann@example.com) offered")
    expect not office.is_visible("Withdraw the offer")
    office.type("Reply to ann", "Collect from bay 3.")
    office.click("Accept")
    expect office.is_visible("Sell 135 slates for £100.00?")
    office.click("Cancel")
    expect statuses(ann) == [:waiting]
    office.click("Accept")
    office.click("Sell the slates")
    expect office.is_visible("Accepted") and office.count(css("nav .badge")) == 0
    expect becomes_true(15s, () => van.is_visible("Collect from bay 3."))
    expect not van.has_text(css("main"), "can't be accepted")
  })
}

test "staff who accept just after another sale are told which lot is short"
    with scenarios, test_tabs {
  play(() => {
    quarry = quarry_with(three_lots)
    ((ann, anns), (_, bos)) = (shed_offer("ann", [1, 2]), shed_offer("bo", [2]))
    office = quarry.open_tab("/offers/{anns}")
    office.click("Accept")
    office.set_network(:late_request(2s))
    office.click("Sell the slates")
    accept_offer(quarry, bos)
    office.set_network(:ok)
    shortage = "Lot 2 (Duchess) has 6 slates left, of the 44 needed."
    expect becomes_true(15s, () => office.is_visible("Nothing was sold. {shortage}"))
    expect becomes_true(15s, () => office.is_visible(shortage) and office.is_disabled("Accept"))
    expect table_rows(ann.open_tab("/offers", browser: "van"), "Offers")
      == ["Shed | now | 135 | £403.50 | £100.00 | Short of slates"]

    office.click("Decline")
    expect office.is_visible("The quarry declined now")
    expect statuses(ann) == [:declined] and counts(ann) == [100, 6, 1_200]
  })
}

test "a new price or name doesn't stop a sale whose question is open" with scenarios, test_tabs {
  play(() => {
    (quarry, ann) = (quarry_with(cottage_lots), joined("ann"))
    office = quarry.open_tab("/offers/{offer_for(ann, add_cottage_with_spares(ann, 5), 640.00)}")
    office.click("Accept")
    expect office.is_visible("Sell 449 slates for £640.00?")
    expect office.has_text(css("dialog"), "They list at £663.60 today.")
    change_lot(quarry, 2, lot => lot.price = 1.00)
    change_lot(quarry, 1, lot => lot.name = "Seconds")
    wait(5s)
    office.click("Sell the slates")
    expect counts(ann) == [4, 47] and statuses(ann) == [:accepted]
  })
}

test "spares that empty both lots are sold, and take them off the board" with scenarios, test_tabs {
  warning = "The rows leave too few slates for 25% spares. "
    + "Lot 1 (Countess) gives 9 of 23 spares. Lot 2 (Ladies) gives 64 of 84 spares."
  play(() => {
    (quarry, ann) = (quarry_with(cottage_lots), joined("ann"))
    roof = add_cottage_with_spares(ann, 25)
    van = ann.open_tab("/roofs/{roof}", browser: "van")
    van.click("Offer for these slates")
    expect van.texts(css("section .too-few-spares")) == [warning]
    expect van.texts(css("dialog .too-few-spares")) == [warning]
    van.type("Your offer (£)", "730.00")
    van.click("Send the offer")

    office = quarry.open_tab("/offers")
    office.click("Cottage")
    office.click("Accept")
    expect office.is_visible("Sell 500 slates for £730.00?")
    office.click("Sell the slates")
    van.click("Roofs")
    expect counts(ann).is_empty()
      and van.texts(css(".card .row")) == ["Fully covered Accepted £730.00"]
    expect ann.send(Server.roofs.set_picks(roof, [])) fails e
      and e.message == "You've already bought the slates for this roof."
  })
}

// ## Once an offer is answered

test "a bought roof keeps its plan, and a declined one shows why" with scenarios, test_tabs {
  play(() => {
    (quarry, ann) = (quarry_with(three_lots), joined("ann"))
    (shed, barn) = (add_roof(ann, "Shed", [1, 2]), add_roof(ann, "Barn", [3]))
    accept_offer(quarry, offer_for(ann, shed, 410.00), reply: "Bay 3.")
    quarry.send(Server.answers.decline(offer_for(ann, barn, 20.00), "We'd take £240."))
    tab = ann.open_tab("/roofs")
    expect tab.texts(css(".card .row"))
      == ["Fully covered Declined £264.00", "Fully covered Accepted £403.50"]
    tab.click("Shed")
    expect figures(tab) == ["None", "11", "135", "£403.50"]
    expect tab.is_visible("£6.50 above list") and tab.is_visible("Bay 3.")
    expect not tab.is_visible("Withdraw the offer")
    tab.visit("/roofs/{barn}")
    expect tab.is_visible("The quarry declined your offer of £20.00. They said: “We'd take £240.”")
  })
}

test "offers are in three piles, and only sales are added up" with scenarios, test_tabs {
  play(() => {
    (quarry, ann) = (quarry_with(three_lots), joined("ann"))
    accept_offer(quarry, offer_for(ann, add_roof(ann, "Shed", [1]), 200.00))
    accept_offer(quarry, shed_offer("bo", [2]).1)
    quarry.send(Server.answers.decline(shed_offer("cy", [3]).1, ""))
    ann.send(Server.offers.withdraw(offer_for(ann, add_roof(ann, "Barn", [3]), 50.00)))
    office = quarry.open_tab("/offers")
    expect office.is_visible("135 slates sold so far, for £300.00")
    expect office.texts(css("[role=tab]")) == ["Waiting (0)", "Accepted (2)", "Closed (2)"]
    expect office.is_visible("No offers are waiting for an answer.")
    office.click("Closed (2)")
    expect table_rows(office, "Offers") == [
      "Barn | ann | now | 240 | £264.00 | £50.00 | Withdrawn",
      "Shed | cy | now | 240 | £264.00 | £100.00 | Declined",
    ]
    expect ann.open_tab("/offers", browser: "van")
      .is_visible("91 slates bought so far, for £200.00")
  })
}
