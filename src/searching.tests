// Searching the tables of lots and of offers.
import test_tabs { BrowserTab, css }
import server/scenarios { TestClient }
import ./account { joined }
import ./lots { change_lot, list_lot }
import ./main { play }
import ./offers { offer_for }
import ./slopes { add_cottage, cottage_quarry }
import ./spares { offer_for_porch }

// Returns the names of the lots or roofs that a search of the screen's first table lists.
fn search(tab: BrowserTab, words: Str) -> List<Text> {
  tab.type(css("input[type=search]"), words)
  tab.texts(css("tbody :is(.lot-title strong, .row-link)")).sorted()
}

fn four_colours() -> TestClient {
  quarry = cottage_quarry()
  change_lot(quarry, 2, lot => lot.colour = :green)
  change_lot(
    quarry,
    list_lot(quarry, "Viscountess", 457, 229, 1_200, 1.90),
    it => it.colour = :silver,
  )
  change_lot(quarry, list_lot(quarry, "Duchess", 610, 305, 50, 4.00), it => it.colour = :blue_grey)
  quarry
}

test "the board is searched by its colours, numbers, sizes and prices" with scenarios, test_tabs {
  play(() => {
    quarry = four_colours()
    tab = each(quarry, joined("ann")).open_tab("/")
    expect search(tab, "Sea green") == ["Ladies"]
    for words in ["silver grey", "1,200", "1200"] { expect search(tab, words) == ["Viscountess"] }
    for words in ["Blue-grey", "blue grey"] { expect search(tab, words) == ["Duchess"] }
    expect search(tab, "grey") == ["Duchess", "Viscountess"] and search(tab, "Rustic").is_empty()
    for words in ["500 mm", "£2.50"] { expect search(tab, words) == ["Countess"] }
    expect search(tab, "Lot 1").has("Countess")
  })
}

test "staff find a lot that's off the board by its colour" with scenarios, test_tabs {
  play(() => {
    quarry = four_colours()
    for number in [2, 4] { change_lot(quarry, number, lot => lot.count = 0) }
    tab = quarry.open_tab("/")
    tab.type(css("section input[type=search]"), "Sea green")
    expect tab.texts(css("section .lot-title strong")) == ["Ladies"]
  })
}

test "offers are searched by their amounts and their warnings" with scenarios, test_tabs {
  play(() => {
    (quarry, ann) = (cottage_quarry(), joined("ann"))
    _ = (offer_for(ann, add_cottage(ann), 600.00), offer_for_porch(joined("bo"), 700.00))
    change_lot(quarry, 1, lot => lot.count = 50)
    tab = quarry.open_tab("/offers")
    expect search(tab, "short") == ["Cottage"]
    for words in ["£700.00", "700"] { expect search(tab, words) == ["Porch"] }
  })
}
