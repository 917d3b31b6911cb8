// "Your first sale" in README.md, step by step. Change the two together.
import test_tabs { css, open_tab }
import server/scenarios { wait }
import ./helpers { figures, join_by_form, sign_in_by_form, table_rows }
import ./main { play }

test "the README's first sale has the figures that it gives" with scenarios, test_tabs {
  play(() => {
    office = open_tab("/")
    sign_in_by_form(office, "admin", "a-password")
    labels = ["Name", "Colour", "Length (mm)", "Width (mm)", "Slates left", "Price each (£)"]
    for lot in ["Countess heather 500 250 100 2.50", "Ladies green 400 200 400 1.20"] {
      office.click("List a lot")
      for at, typed in lot.words().list() { office.type(labels[at], typed) }
      office.click("Put it on the board")
    }

    expect office.is_visible("500 slates left over, in 2 lots")

    van = open_tab("/", browser: "van")
    join_by_form(van, "ann")
    van.click("Measure a roof")
    van.type("Name", "Cottage")
    van.type("Width (mm)", "3100")
    van.type("Height (mm)", "2400")
    van.click("Add a slope")
    van.type("Spares (%)", "5")
    van.click("Choose lots")

    for lot in ["Use lot 1, Countess", "Use lot 2, Ladies"] { van.click(lot) }
    expect figures(van) == ["None", "28", "449", "£663.60"]
    expect table_rows(van, "Slates for the whole roof") == [
      "Countess Lot 1 · 500 × 250 mm | Heather | 91 | 5 | 96 | £2.50 | £240.00",
      "Ladies Lot 2 · 400 × 200 mm | Sea green | 336 | 17 | 353 | £1.20 | £423.60",
    ]

    van.click("Offer for these slates")
    van.type("Your offer (£)", "640")
    van.click("Send the offer")
    expect van.is_visible("Waiting") and van.is_visible("£23.60 below list")

    office.click(css("nav a[href='/offers']"))
    office.click("Cottage")
    office.click("Accept")
    expect office.is_visible("Sell 449 slates for £640.00?")
    office.click("Sell the slates")
    wait(5s)
    expect van.is_visible("Accepted")
    van.click("Board")
    expect table_rows(van, "Lots") == [
      "Countess Lot 1 | Heather | 500 mm | 250 mm | 4 | £2.50",
      "Ladies Lot 2 | Sea green | 400 mm | 200 mm | 47 | £1.20",
    ]
  })
}
