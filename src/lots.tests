import test_tabs { BrowserTab, css }
import server/scenarios { TestClient, anonymous }
import ./account { joined, signed_in }
import ./main { play }

// Returns the quarry's admin, who has listed three lots. They aren't in order of length, so that a
// screen which forgets to sort them shows it.
pub fn stocked_quarry() -> TestClient {
  quarry = signed_in("admin")
  _ = list_lot(quarry, "Countess", 500, 250, 100, 2.50)
  _ = list_lot(quarry, "Duchess", 600, 300, 50, 4.00)
  _ = list_lot(quarry, "Ladies", 400, 200, 1200, 1.10)
  quarry
}

pub fn list_lot(
  staff: TestClient,
  name: Str,
  length: Int,
  width: Int,
  count: Int,
  price: Price,
) -> Int {
  details = Details { name, colour: :heather, count, price }
  staff.send(Server.lots.add(Slate { length, width }, details))
}

// The rows of the table that has this label, with a bar between each two cells.
pub fn table_rows(tab: BrowserTab, label: Str) -> List<Text> {
  rows: Text = "table[aria-label='{label}'] tbody tr"
  List.filled_by(
    tab.count(css(rows)),
    i => tab.texts(css("{rows}:nth-child({i + 1}) > *")).join(" | "),
  )
}

test "the board shows each lot, longest first" with scenarios, test_tabs {
  play(() => {
    tab = joined("ann").open_tab("/")
    expect tab.is_visible("The quarry has no leftover slates just now.")
    _ = stocked_quarry()
    tab.reload()
    expect tab.is_visible("1,350 slates left over, in 3 lots")
    expect table_rows(tab, "Lots") == [
      "Duchess Lot 2 | Heather | 600 mm | 300 mm | 50 | £4.00",
      "Countess Lot 1 | Heather | 500 mm | 250 mm | 100 | £2.50",
      "Ladies Lot 3 | Heather | 400 mm | 200 mm | 1,200 | £1.10",
    ]
  })
}

test "a roofer can't list a lot, and a visitor can't see the board" with scenarios {
  play(() => {
    expect list_lot(joined("ann"), "Mine", 500, 250, 10, 1.00) fails e and e.kind is :forbidden
    expect anonymous().send(Server.lots.board()) fails e and e.kind is :signed_out
  })
}
