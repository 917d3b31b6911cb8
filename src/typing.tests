// Every screen follows the board, and none may lose what someone is typing when that changes.
import calls { Edit }
import test_tabs { BrowserTab }
import server/scenarios { TestClient, becomes_true, wait }
import ./helpers { accept_offer, add_roof, change_lot, joined, quarry_with, shed_offer, three_lots }
import ./lots
import ./main { play }

table Form     | field: Str {
  new_lot      | "Note for roofers"
  lot_edit     | "Note for roofers"
  answer       | "Reply to bo"
  measurements | "Name"
  row_limit    | "Most rows from lot 1"
  offer        | "Message to the quarry"
}

fn open(form: Form, quarry: TestClient, ann: TestClient, roof: Str, offer: Str) -> BrowserTab {
  tab = match form {
    :new_lot | :lot_edit => quarry.open_tab("/")
    :answer => quarry.open_tab("/offers/{offer}")
    :measurements | :row_limit | :offer => ann.open_tab("/roofs/{roof}")
  }

  match form {
    :new_lot => tab.click("List a lot")
    :lot_edit => tab.click("Edit lot 1")
    :measurements => tab.click("Change measurements")
    :offer => tab.click("Offer for these slates")
    :answer | :row_limit => {}
  }

  tab
}

test "what's being typed stays as a lot runs low, leaves the board and comes back"
    with scenarios, test_tabs {
  set_time_limit(2m)
  form = each(Form.all)
  play(() => {
    (quarry, ann) = (quarry_with(three_lots), joined("ann"))
    tab = open(form, quarry, ann, add_roof(ann, "Shed", [1, 3]), shed_offer("bo", [1]).1)
    tab.type(form.field, "2")
    var seen = quarry.send(Server.lots.board())[0].details()
    for count in [30, 0, 100] {
      var recounted = copy seen
      recounted.count = count
      seen = quarry.send(Server.lots.update(1, Edit.of(seen, recounted)))
      wait(5s)
      expect tab.value(form.field) == "2" and tab.is_focused(form.field)
    }
  })
}

test "a sale that empties a lot doesn't lose what staff have typed about it"
    with scenarios, test_tabs {
  play(() => {
    quarry = quarry_with(three_lots)
    change_lot(quarry, 1, lot => lot.count = 91)
    (office, (_, id)) = (quarry.open_tab("/"), shed_offer("ann", [1]))
    office.click("Edit lot 1")
    office.type("Note for roofers", "More are due in May")
    accept_offer(quarry, id)
    expect becomes_true(15s, () => office.is_visible("Off the board"))
    expect office.value("Slates left") == "0"
    expect office.value("Note for roofers") == "More are due in May"
  })
}
