// Searching the tables of lots and of offers.
import test_tabs { BrowserTab, css }
import server/scenarios { TestClient, start }
import ../share/slates { Amount, LotDetails, Slate }
import ../share/status { Status }
import ./answers
import ./helpers {
  accept_offer, add_cottage, add_roof, change_lot, cottage_lots, invited, joined, list_lot,
  offer_for, offer_for_porch, quarry_with, signed_in, table_rows,
}
import ./lots
import ./main { play, play_with_old_data }
import ./offers

// The names of the lots or roofs in the screen's table.
fn names_listed(tab: BrowserTab) -> List<Text> {
  tab.texts(css("tbody :is(.lot-title strong, .row-link)"))
}

fn search(tab: BrowserTab, words: Str) -> List<Text> {
  tab.type(css("input[type=search]"), words)
  names_listed(tab).sorted()
}

fn four_colours() -> TestClient {
  quarry = quarry_with(cottage_lots)
  change_lot(quarry, 2, lot => lot.colour = :green)
  change_lot(
    quarry,
    list_lot(quarry, "Viscountess", 457, 229, 1_200, 1.90),
    it => it.colour = :silver,
  )
  change_lot(quarry, list_lot(quarry, "Duchess", 610, 305, 50, 4.00), it => it.colour = :blue_grey)
  quarry
}

test "the board is searched by its colours, numbers, sizes and prices" with scenarios, test_tabs {
  play(() => {
    quarry = four_colours()
    tab = each(quarry, joined("ann")).open_tab("/")
    expect search(tab, "Sea green") == ["Ladies"]
    for words in ["silver grey", "1,200", "1200"] { expect search(tab, words) == ["Viscountess"] }
    for words in ["Blue-grey", "blue grey"] { expect search(tab, words) == ["Duchess"] }
    expect search(tab, "grey") == ["Duchess", "Viscountess"] and search(tab, "Rustic").is_empty()
    for words in ["500 mm", "£2.50"] { expect search(tab, words) == ["Countess"] }
    expect search(tab, "Lot 1").has("Countess")

    // A column's heading isn't one of a row's words.
    expect search(tab, "250 mm") == ["Countess"] and search(tab, "width 250").is_empty()
  })
}

test "staff find a lot that's off the board by its colour" with scenarios, test_tabs {
  play(() => {
    quarry = four_colours()
    for number in [2, 4] { change_lot(quarry, number, lot => lot.count = 0) }
    tab = quarry.open_tab("/")
    tab.type(css("section input[type=search]"), "Sea green")
    expect tab.texts(css("section .lot-title strong")) == ["Ladies"]
  })
}

test "offers are searched by their amounts and their warnings" with scenarios, test_tabs {
  play(() => {
    (quarry, ann) = (quarry_with(cottage_lots), joined("ann"))
    _ = (offer_for(ann, add_cottage(ann), 600.00), offer_for_porch(joined("bo"), 700.00))
    change_lot(quarry, 1, lot => lot.count = 50)
    tab = quarry.open_tab("/offers")
    expect search(tab, "short") == ["Cottage"]
    for words in ["£700.00", "700"] { expect search(tab, words) == ["Porch"] }
  })
}

test "the tables sort by their figures, and not by how those are written"
    with scenarios, test_tabs {
  play(() => {
    (quarry, ann) = (four_colours(), joined("ann"))
    change_lot(quarry, 1, lot => lot.price = 10.00)
    tab = quarry.open_tab("/")
    expect names_listed(tab) == ["Duchess", "Countess", "Viscountess", "Ladies"]
    (column, names): (Str, List<Text>) = each(
      ("Slates left", ["Duchess", "Countess", "Ladies", "Viscountess"]),
      ("Price each", ["Ladies", "Viscountess", "Duchess", "Countess"]),
    )
    tab.click(css("th button", text: column))
    expect names_listed(tab) == names

    _ = (offer_for_porch(joined("bo"), 700.00), offer_for(ann, add_cottage(ann), 1_000.00))
    tab.visit("/offers")
    tab.click(css("th button", text: "Offer"))
    expect names_listed(tab) == ["Porch", "Cottage"]
  })
}

// ## Whatever a row shows

// Searches for all that each row shows, in capitals and not, but for the column at `left_out`.
fn expect_each_row_found(tab: BrowserTab, label: Str, left_out: Int? = none) {
  rows = List.filled_by(table_rows(tab, label).size, at => {
    tab.texts(css("tbody > :nth-child({at + 1} of tr:has(td + td)) > *"))
  })

  for cells in rows {
    var searched = copy cells
    if left_out is some(at) { searched.remove(at) }
    words = searched.join(" ")
    for typed in [words.upper_ascii(), words.lower_ascii()] {
      tab.type(css("input[type=search]"), typed)
      expect table_rows(tab, label).has(cells.join(" | "))
    }
  }
}

type SomeLots = List<(Slate, LotDetails)> where 1 <= it.size <= 4

test "a lot is found by all that its row shows" (listed: SomeLots) with scenarios, test_tabs {
  set_time_limit(2m)
  play(() => {
    quarry = signed_in("admin")
    for (slate, details) in listed {
      _ = quarry.send(Server.lots.add(slate, LotDetails {
        ..details,
        count: max(1, details.count),
      }))
    }

    tab = quarry.open_tab("/")
    expect table_rows(tab, "Lots").size == listed.size
    expect_each_row_found(tab, "Lots")
  })
}

type SomeOffers = List<(Amount, Status)> where 1 <= it.size <= 4

test "an offer is found by all that its row shows, but for its age" (
  made: SomeOffers,
  since: LotDetails,
  is_disabled: Bool,
) with scenarios, test_tabs {
  set_time_limit(2m)
  play_with_old_data(() => {
    (quarry, (ann, ann_id)) = (signed_in("admin"), invited("ann"))

    // A shed takes 2,418 of these.
    lot = list_lot(quarry, "Singles", 200, 50, 100_000, 1.00)
    for (amount, status) in made {
      id = offer_for(ann, add_roof(ann, "Shed", [lot]), amount)
      match status {
        :waiting => {}
        :accepted => accept_offer(quarry, id)
        :declined => quarry.send(Server.answers.decline(id, ""))
        :withdrawn => ann.send(Server.offers.withdraw(id))
      }
    }

    change_lot(quarry, lot, details => details = since)
    if is_disabled { start(["DISABLED={ann_id}"]) }
    for pile in ["waiting", "accepted", "closed"] {
      expect_each_row_found(quarry.open_tab("/offers?pile={pile}"), "Offers", left_out: 2)
    }
  })
}
