// The board, and staff listing and editing its lots.
import calls { Edit }
import tasks
import test_tabs { css, open_tab }
import server/scenarios { anonymous, becomes_true, wait }
import ./helpers {
  accept_offer, accepting, add_roof, change_lot, counts, joined, list_lot, quarry_with, shed_offer,
  signed_in, table_rows, three_lots,
}
import ./lots
import ./main { play }
import ./roofs

test "the board shows each lot, longest first" with scenarios, test_tabs {
  play(() => {
    tab = joined("ann").open_tab("/")
    expect tab.is_visible("The quarry has no leftover slates just now.")
    _ = quarry_with(three_lots)
    tab.reload()
    expect tab.is_visible("1,350 slates left over, in 3 lots")
    expect table_rows(tab, "Lots") == [
      "Duchess Lot 2 | Heather | 600 mm | 300 mm | 50 | £4.00",
      "Countess Lot 1 | Heather | 500 mm | 250 mm | 100 | £2.50",
      "Ladies Lot 3 | Heather | 400 mm | 200 mm | 1,200 | £1.10",
    ]
  })
}

test "a roofer can't list a lot, and a visitor can't see the board" with scenarios {
  play(() => {
    expect list_lot(joined("ann"), "Mine", 500, 250, 10, 1.00) fails e and e.kind is :forbidden
    expect anonymous().send(Server.lots.board()) fails e and e.kind is :signed_out
  })
}

test "a roofer isn't offered the quarry's buttons, and can't change a lot"
    with scenarios, test_tabs {
  play(() => {
    (_, ann) = (quarry_with(three_lots), joined("ann"))
    tab = ann.open_tab("/")
    expect not tab.is_visible("List a lot") and not tab.is_visible("Edit lot 1")
    expect change_lot(ann, 1, lot => lot.price = 0.01) fails e and e.kind is :forbidden
    expect ann.send(Server.lots.all()) fails e and e.kind is :forbidden
  })
}

test "staff list a lot, after a mistake, and a roofer sees it arrive" with scenarios, test_tabs {
  play(() => {
    (roofer, tab) = (joined("ann").open_tab("/", browser: "van"), signed_in("admin").open_tab("/"))
    tab.click("List a lot")
    tab.type("Name", "Empress")
    tab.type("Colour", "green")
    tab.type("Length (mm)", "65")
    tab.type("Width (mm)", "400")
    tab.type("Slates left", "0")
    tab.type("Price each (£)", "6.5")
    tab.type("Note for roofers", "Unholed")
    tab.click("Put it on the board")
    expect tab.is_visible("Enter a length from 100 to 1,200 mm.")
    tab.type("Length (mm)", "650")
    tab.click("Put it on the board")
    expect tab.is_visible("A new lot needs at least one slate.")
    tab.type("Slates left", "80")
    tab.set_network(:lost_reply(1))
    tab.click("Put it on the board")
    wait(45s)
    expect table_rows(roofer, "Lots")
      == ["Empress Lot 1 · Unholed | Sea green | 650 mm | 400 mm | 80 | £6.50"]
  })
}

test "staff take a lot off the board, and restock it" with scenarios, test_tabs {
  play(() => {
    quarry = quarry_with(three_lots)
    tab = quarry.open_tab("/")
    tab.click("Edit lot 2")
    tab.type("Slates left", "0")
    tab.click("Save")
    expect counts(quarry) == [100, 1200]
    expect table_rows(tab, "Off the board")
      == ["Duchess Lot 2 | Heather | 600 mm | 300 mm | 0 | £4.00 | "]

    tab.click("Edit lot 2")
    tab.type("Slates left", "12")
    tab.click("Save")
    expect counts(quarry) == [100, 12, 1200] and not tab.is_visible("Off the board")
  })
}

test "staff are told who can still see a lot that's off the board" with scenarios, test_tabs {
  play(() => {
    (quarry, ann) = (quarry_with(three_lots), joined("ann"))
    shed = add_roof(ann, "Shed", [1])
    change_lot(quarry, 1, lot => {
      lot.count = 0
      lot.note = "Held for Evans"
    })

    expect ann.send(Server.roofs.planner(shed)).sold_out.map(lot => lot.note) == ["Held for Evans"]
    expect quarry.open_tab("/").has_text(css("main"), "Anyone who had one ticked still sees it")
  })
}

test "a visitor is shown what the board is for, and none of its lots" with scenarios, test_tabs {
  play(() => {
    _ = list_lot(signed_in("admin"), "Empress", 660, 405, 12, 7.20)
    tab = open_tab("/")
    expect tab.is_visible("A roof from odd lots") and tab.is_visible("Sign in")
    expect not tab.received_text().contains("Empress")
  })
}

// ## Editing a lot as it sells

test "a price that's changed from an old screen doesn't put sold slates back" with scenarios {
  play(() => {
    quarry = quarry_with(three_lots)
    seen = quarry.send(Server.lots.board())[0].details()
    accept_offer(quarry, shed_offer("ann", [1]).1)
    var repriced = copy seen
    repriced.price = 3.00
    expect quarry.send(Server.lots.update(1, Edit.of(seen, repriced))) fails e
      and e.code == "changed_elsewhere"
    expect counts(quarry)[0] == 9
  })
}

test "a lot is repriced as it's sold from, and doesn't get its slates back" with scenarios {
  play(() => {
    quarry = quarry_with(three_lots)
    sale = accepting(quarry, shed_offer("ann", [1]).1)
    seen = quarry.send(Server.lots.board())[0].details()
    var repriced = copy seen
    repriced.price = 3.00
    simulate(only: [], () => {
      codes = tasks.map_index(2, i => {
        if i == 0 {
          quarry.post_call(sale).status()
        } else {
          quarry.post_call(Server.lots.update(1, Edit.of(seen, repriced))).status()
        }
      })

      lot = quarry.send(Server.lots.board())[0]
      expect lot.count == 9
      expect (codes == [200, 200] and lot.price == 3.00)
        or (codes == [200, 400] and lot.price == 2.50)
    })
  })
}

test "a lot that's being repriced during a sale keeps both changes" with scenarios, test_tabs {
  play(() => {
    quarry = quarry_with(three_lots)
    office = quarry.open_tab("/")
    office.click("Edit lot 1")
    office.type("Price each (£)", "3")
    accept_offer(quarry, shed_offer("ann", [1]).1)
    expect becomes_true(15s, () => office.value("Slates left") == "9")
    office.click("Save")
    expect office.has_text(css("dialog"), "changed")
    office.click("Save")
    expect table_rows(office, "Lots")[1]
      == "Countess Lot 1 | Heather | 500 mm | 250 mm | 9 | £3.00 | "
  })
}
