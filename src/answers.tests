import calls { Edit }
import tasks
import test_tabs { css }
import server/scenarios { becomes_true, kill, start }
import ./helpers {
  accept_offer, accepting, add_roof, change_lot, counts, invited, joined, offer_for, quarry_with,
  shed_offer, signed_in, statuses, table_rows, three_lots,
}
import ./lots
import ./main { play }
import ./offers
import ./people
import ./roofs

test "accepting takes the slates from every lot, and is final" with scenarios {
  play(() => {
    quarry = quarry_with(three_lots)
    (ann, id) = shed_offer("ann", [1, 2, 3])
    accept_offer(quarry, id)
    expect counts(ann) == [100 - 91, 50 - 44, 1_200] and statuses(ann) == [:accepted]

    refusal = "This offer has already been accepted."
    expect accept_offer(quarry, id) fails e and e.message == refusal
    expect quarry.send(Server.answers.decline(id, "")) fails e and e.message == refusal
    expect ann.send(Server.offers.withdraw(id)) fails e and e.message == refusal
    expect offer_for(ann, ann.send(Server.roofs.list())[0].id, 50.00) fails e
      and e.message == "You've already bought the slates for this roof."
  })
}

test "if another sale has left one lot short, nothing is taken from any" with scenarios {
  play(() => {
    quarry = quarry_with(three_lots)
    ((ann, anns), (_, bos)) = (shed_offer("ann", [1, 2]), shed_offer("bo", [1]))
    accept_offer(quarry, bos)
    expect accept_offer(quarry, anns) fails e
      and e.message == "Nothing was sold. Lot 1 (Countess) has 9 slates left, of the 91 needed."
    expect counts(ann) == [9, 50, 1_200] and statuses(ann) == [:waiting]

    change_lot(quarry, 1, lot => lot.count = 90)
    expect accept_offer(quarry, anns) fails _
    change_lot(quarry, 1, lot => lot.count = 91)
    accept_offer(quarry, anns)
    expect counts(ann) == [6, 1_200]
  })
}

test "an offer that's declined or withdrawn takes nothing, and can't be accepted" with scenarios {
  play(() => {
    quarry = quarry_with(three_lots)
    ((ann, anns), (bo, bos)) = (shed_offer("ann", [1]), shed_offer("bo", [2]))
    quarry.send(Server.answers.decline(anns, "Too low."))
    bo.send(Server.offers.withdraw(bos))
    expect accept_offer(quarry, anns) fails e
      and e.message == "This offer has already been declined."
    expect accept_offer(quarry, bos) fails e and e.message == "This offer has been withdrawn."
    expect counts(ann) == [100, 50, 1_200]
  })
}

test "a roofer can't answer their own offer, even after joining the staff" with scenarios {
  play(() => {
    (quarry, (ann, ann_id)) = (quarry_with(three_lots), invited("ann"))
    id = offer_for(ann, add_roof(ann, "Shed", [1]), 1.00)
    answer = each(accepting(ann, id), Server.answers.decline(id, ""))
    expect joined("bo").send(answer) fails e and e.kind is :not_found
    expect ann.send(answer) fails e and e.message == "Only the quarry can answer an offer."
    quarry.send(Server.people.set_role(ann_id, :staff))
    expect signed_in("ann").send(answer) fails e and e.message == "You can't answer your own offer."

    _ = shed_offer("cy", [1])
    expect [quarry, signed_in("ann")].map(it => it.send(Server.offers.count_to_answer())) == [2, 1]
  })
}

test "a price that's changed from an old screen doesn't put sold slates back" with scenarios {
  play(() => {
    quarry = quarry_with(three_lots)
    seen = quarry.send(Server.lots.board())[0].details()
    accept_offer(quarry, shed_offer("ann", [1]).1)
    var repriced = copy seen
    repriced.price = 3.00
    expect quarry.send(Server.lots.update(1, Edit.of(seen, repriced))) fails e
      and e.code == "changed_elsewhere"
    expect counts(quarry)[0] == 9
  })
}

// ## Races and crashes

test "staff accept three offers for the same slates at once, and one succeeds" with scenarios {
  play(() => {
    quarry = quarry_with(three_lots)
    sales = ["ann", "bo", "cy"].map(name => accepting(quarry, shed_offer(name, [1, 2]).1))
    staff = ["sam", "sue", "sid"].map(name => invited(name, :staff).0)
    simulate(only: [], () => {
      replies = tasks.map_index(3, i => staff[i].post_call(sales[i]))
      expect replies.count(reply => reply.status() == 200) == 1
    })

    expect counts(staff[0]) == [9, 6, 1_200]
    expect statuses(staff[0]).count(status => status is :accepted) == 1
  })
}

test "an offer is withdrawn as it's accepted, and only one of those happens" with scenarios {
  play(() => {
    quarry = quarry_with(three_lots)
    (ann, id) = shed_offer("ann", [1])
    sale = accepting(quarry, id)
    simulate(only: [], () => {
      replies = tasks.map_index(2, i => {
        if i == 0 { quarry.post_call(sale) } else { ann.post_call(Server.offers.withdraw(id)) }
      })

      expect replies.count(reply => reply.status() == 200) == 1
      expect (statuses(ann)[0], counts(ann)[0])
        == if replies[0].status() == 200 { (Status.accepted, 9) } else { (Status.withdrawn, 100) }
    })
  })
}

test "a lot is repriced as it's sold from, and doesn't get its slates back" with scenarios {
  play(() => {
    quarry = quarry_with(three_lots)
    sale = accepting(quarry, shed_offer("ann", [1]).1)
    seen = quarry.send(Server.lots.board())[0].details()
    var repriced = copy seen
    repriced.price = 3.00
    simulate(only: [], () => {
      codes = tasks.map_index(2, i => {
        if i == 0 {
          quarry.post_call(sale).status()
        } else {
          quarry.post_call(Server.lots.update(1, Edit.of(seen, repriced))).status()
        }
      })

      lot = quarry.send(Server.lots.board())[0]
      expect lot.count == 9
      expect (codes == [200, 200] and lot.price == 3.00)
        or (codes == [200, 400] and lot.price == 2.50)
    })
  })
}

test "a sale happens whole and once, even if the server crashes or its disk fails" with scenarios {
  play(() => {
    quarry = quarry_with(three_lots)
    (ann, id) = shed_offer("ann", [2, 3])
    sale = accepting(quarry, id)
    same_call = quarry.with_header("idempotency-key", "the-sale")
    _ = simulate(() => same_call.post_call(sale))
    same_call.send(sale)
    kill()
    start([])
    expect counts(ann) == [100, 50 - 44, 1_200 - 144] and statuses(ann) == [:accepted]
  })
}

// ## Through the page

test "staff accept an offer, and the roofer sees it without reloading" with scenarios, test_tabs {
  play(() => {
    quarry = quarry_with(three_lots)
    (ann, id) = shed_offer("ann", [1, 2])
    (van, office) = (ann.open_tab("/offers/{id}", browser: "van"), quarry.open_tab("/offers"))
    expect not van.is_visible("Accept") and van.count(css("nav .badge")) == 0
    expect office.texts(css("nav .badge")) == ["1"]
    expect table_rows(office, "Offers") == ["Shed | ann | now | 135 | £403.50 | £100.00 | Waiting"]

    office.click("Shed")
    expect office.has_text(css(".remark"), "ann (ann@example.com) offered")
    expect not office.is_visible("Withdraw the offer")
    office.type("Reply to ann", "Collect from bay 3.")
    office.click("Accept")
    expect office.is_visible("Sell 135 slates for £100.00?")
    office.click("Cancel")
    expect statuses(ann) == [:waiting]
    office.click("Accept")
    office.click("Sell the slates")
    expect office.is_visible("Accepted") and office.count(css("nav .badge")) == 0
    expect becomes_true(15s, () => van.is_visible("Collect from bay 3."))
    expect not van.has_text(css("main"), "can't be accepted")
  })
}

test "staff who accept just after another sale are told which lot is short"
    with scenarios, test_tabs {
  play(() => {
    quarry = quarry_with(three_lots)
    ((ann, anns), (_, bos)) = (shed_offer("ann", [1, 2]), shed_offer("bo", [2]))
    office = quarry.open_tab("/offers/{anns}")
    office.click("Accept")
    office.set_network(:late_request(2s))
    office.click("Sell the slates")
    accept_offer(quarry, bos)
    office.set_network(:ok)
    shortage = "Lot 2 (Duchess) has 6 slates left, of the 44 needed."
    expect becomes_true(15s, () => office.is_visible("Nothing was sold. {shortage}"))
    expect becomes_true(15s, () => office.is_visible(shortage) and office.is_disabled("Accept"))
    expect table_rows(ann.open_tab("/offers", browser: "van"), "Offers")
      == ["Shed | now | 135 | £403.50 | £100.00 | Short of slates"]

    office.click("Decline")
    expect office.is_visible("The quarry declined now")
    expect statuses(ann) == [:declined] and counts(ann) == [100, 6, 1_200]
  })
}

test "offers are in three piles, and only sales are added up" with scenarios, test_tabs {
  play(() => {
    (quarry, ann) = (quarry_with(three_lots), joined("ann"))
    accept_offer(quarry, offer_for(ann, add_roof(ann, "Shed", [1]), 200.00))
    accept_offer(quarry, shed_offer("bo", [2]).1)
    quarry.send(Server.answers.decline(shed_offer("cy", [3]).1, ""))
    ann.send(Server.offers.withdraw(offer_for(ann, add_roof(ann, "Barn", [3]), 50.00)))
    office = quarry.open_tab("/offers")
    expect office.is_visible("135 slates sold so far, for £300.00")
    expect office.texts(css("[role=tab]")) == ["Waiting (0)", "Accepted (2)", "Closed (2)"]
    expect office.is_visible("No offers are waiting for an answer.")
    office.click("Closed (2)")
    expect table_rows(office, "Offers") == [
      "Barn | ann | now | 240 | £264.00 | £50.00 | Withdrawn",
      "Shed | cy | now | 240 | £264.00 | £100.00 | Declined",
    ]
    expect ann.open_tab("/offers", browser: "van")
      .is_visible("91 slates bought so far, for £200.00")
  })
}

test "only staff are shown the offers that a sale would leave short" with scenarios, test_tabs {
  play(() => {
    quarry = quarry_with(three_lots)
    (ann, anns) = shed_offer("ann", [1, 2])

    // Bo wants Ann's Duchesses. There are just enough Countesses for Cy too, and Di has withdrawn.
    _ = (shed_offer("bo", [2]), shed_offer("cy", [1]))
    change_lot(quarry, 1, lot => lot.count = 182)
    (di, dis) = shed_offer("di", [2])
    di.send(Server.offers.withdraw(dis))

    office = quarry.open_tab("/offers/{anns}")
    expect office.is_visible("Accepting this would leave 1 other offer short")
    expect office.texts(css(".rivals li")) == ["Shed bo, for 44 slates £100.00"]
    expect ann.send(Server.offers.one(anns)).rivals.is_empty()

    // An offer that's short already loses nothing by this sale.
    change_lot(quarry, 3, lot => lot.count = 144)
    _ = shed_offer("ed", [2, 3])
    expect quarry.send(Server.offers.one(anns)).rivals.size == 2
    change_lot(quarry, 3, lot => lot.count = 143)
    expect quarry.send(Server.offers.one(anns)).rivals.size == 1
  })
}

test "a lot that's being repriced during a sale keeps both changes" with scenarios, test_tabs {
  play(() => {
    quarry = quarry_with(three_lots)
    office = quarry.open_tab("/")
    office.click("Edit lot 1")
    office.type("Price each (£)", "3")
    accept_offer(quarry, shed_offer("ann", [1]).1)
    expect becomes_true(15s, () => office.value("Slates left") == "9")
    office.click("Save")
    expect office.has_text(css("dialog"), "changed")
    office.click("Save")
    expect table_rows(office, "Lots")[1]
      == "Countess Lot 1 | Heather | 500 mm | 250 mm | 9 | £3.00 | "
  })
}

test "a sale that empties a lot doesn't lose what staff have typed about it"
    with scenarios, test_tabs {
  play(() => {
    quarry = quarry_with(three_lots)
    change_lot(quarry, 1, lot => lot.count = 91)
    (office, (_, id)) = (quarry.open_tab("/"), shed_offer("ann", [1]))
    office.click("Edit lot 1")
    office.type("Note for roofers", "More are due in May")
    accept_offer(quarry, id)
    expect becomes_true(15s, () => office.is_visible("Off the board"))
    expect office.value("Slates left") == "0"
    expect office.value("Note for roofers") == "More are due in May"
  })
}
