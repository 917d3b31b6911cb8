# Reviews

## 2027-01-09, of 4da2b7d
Cottage and lots 1 and 2 are those of the cases in TICKET.md.

### Bugs
**1. A tab left open across the spares release asks staff about one sale, and makes a larger one.**
- Input: build and run e712a5b, the release before spares. Staff open any offer, go back to Offers, and leave the tab open. Replace the server with this build, on the same data. Ann offers £640.00 for Cottage at 5%. Without reloading, staff open that offer, and press Accept and "Sell the slates".
- Right: they're asked about 449 slates that list at £663.60, or else are told to reload and nothing is sold. The ticket has spares count in the offer and the question before a sale, and a sale can't be undone.
- Seen: the list of offers said 449 slates, but the offer said 427 and "£9.30 above list", though it's £23.60 below. The question was "Sell 427 slates for £640.00? They list at £630.70 today." The sale took 449, leaving 4 and 47, and Ann's mail said 449. Afterwards "Slates for the whole roof" still gave 91 and 336, so a yard that loads from it sends no spares. The tab never asked for a reload.
- Ann's own old tab also showed 427 slates, but its offer was refused as out of date. A tab that hadn't yet opened an offer asked for a reload.

**2. "Add a slope" panics once two devices have each removed a slope.** This is minor, and nothing saved is lost.
- Input: open "Change measurements" for Cottage on two devices. On the first, remove North, and don't save. On the second, remove South, and save. On the first, press "Add a slope".
- Right: a slope is added, or the form still has one. NOTES.md says that the last slope can't be removed.
- Seen: the first form had no slopes, and "Add a slope" threw an error and said "Something went wrong." Save said "A roof has 1 to 8 slopes." The way out was Cancel, which drops that form's other edits.

### For the owner to decide
NOTES.md allows each of these, but they could hurt someone.
- **A lot can give no spares at all, even in a suggested mix.** List 104 slates of 500 × 250 mm at £1.00, and lot 2. For one of Cottage's slopes at 10%, "Suggest a cheap mix" lays all 104, with 0 of 11 spares. The planner and the offer warn of it. The roof's card, the list of offers, the question before a sale and the mail don't. This is the open question in NOTES.md.
- **A new note on a lot never reaches an offer that's waiting.** Staff renamed lot 1 "Seconds", with the note "Cracked, seconds only". Ann's offer showed neither, and was then accepted.
- **The question before a sale keeps its price while it's open.** With it open, a lot went from £1.00 to £5.00. It still said "They list at £209.60 today", while the page behind it said £625.60, and the sale went through.

### Tried, with nothing found
All of this was on the built server, with the page in Chromium.
- A visitor and another roofer calling for Ann's roof and offer, and for the staff's lists.
- Eight offers for the same slates, each accepted twice at once, and then a kill and a restart. One was sold.
- Escape, Cancel and Enter at the question before a sale. None sold anything.
- Odd ways to write an amount, a price, a width, a percentage and "Most rows". Names with markup, line breaks or only invisible characters. Slopes with repeated or extreme ids.
- A lot running low while an offer is being written, two devices editing one roof's spares and width, and Undo after a suggestion.
- The largest slopes and prices, 500 roofs with 402 ticks each (listed in 0.3 s), a phone's width, and printing an offer of 130 lots.

In a test of 4,000 random roofs, the suggested mix cost more than ticking the whole board for 21 of the 3,565 that could be covered, and by under 7%. Mail through a real relay, and filling the server from many accounts, weren't tried.

## 2027-01-09, a second review, of 927be25
The code is the same as above, so those two bugs are still open. This review looked elsewhere, on the built server, with the page in Chromium.

### Bugs
**1. Searching the board for a colour that's on it says "No results", for three of the six colours.**
- Input: list one lot each in Sea green, Silver grey and Blue-grey. As a roofer, type "Sea green" in the board's Search. Then try "Silver grey", "Blue-grey" and "grey".
- Right: each finds the lots whose Colour column says that, as "Heather" does, and "grey" finds both greys. The search is the board's only way to filter by colour, and a roofer who is matching a roof is told that the quarry has none.
- Seen: the first three gave "No results". "grey" found the Blue-grey lot and left out the Silver grey one, which looks like a full answer. "green", "silver" and "blue grey" work. Staff get the same.
- Other words that the tables show aren't found either: "Lot 1", "500 mm" and "£2.50" on the board, and "£700.00" and "short" in Offers, where two offers were marked "Short of slates". "Lot 1" is how every warning names a lot.

### For the owner to decide
README.md or NOTES.md allows each of these, but they could hurt someone.
- **"Suggest a cheap mix" can replace a roofer's mix with one that costs 67% more.** List 1,000 slates of 500 × 250 mm at £3.80, 600 of 450 × 250 at £0.90, and 1,900 of 400 × 250 at £3.10. Measure slopes of 6,000 by 1,500, 8,000 by 2,500 and 3,000 by 5,000 mm, with laps of 75 mm and 0% spares. The second and third lots cover them for £1,780.00. Suggest makes it £2,980.80, lays only 120 of the 600 cheap slates, and says "Picked the lots that climb most cheaply." Undo is offered, but nothing says that the price rose. It's rare: in a separate model of the rule, the suggestion cost over 10% more than the cheapest ticks for 340 of 58,306 random roofs.
- **A roofer can offer for a new colour without being told that it changed.** Ann opens "Make an offer" for Cottage on a phone, and staff change lot 2 from Sea green to Rustic. Her first press is stopped with "this has changed since you opened it", but the dialog names no colours, and reads just as it did. Only the page behind it changes. Her second press offers for Rustic, and that's sold with no warning.
- **The Roofs page is slow near the quota.** 500 Cottages took 3 s to show, 500 roofs of four 8 by 5 m slopes took 8 s, and 500 of eight 9 by 8 m slopes took 22 s, or about 50 s with 52 lots each. Bought roofs stay on that page for good.
- **Accept and Decline come after every rival.** With 10,000 rival offers from 100 accounts, they were about a million pixels down the page.

### Tried, with nothing found
- Mail through a small SMTP relay on this machine, without TLS: line breaks, lone dots and accents in a name or a reply, a full mailbox and an unknown one among good ones, an outage, and a kill while sending. Each answer that the relay would take arrived once.
- 100,000 waiting offers from 1,000 accounts. The staff's queries each answered within 1.4 s, and the server held about 175 MB.
- A journal that's cut short or has a bit changed, two servers on one folder, data reached through a link, and going back to e712a5b with and without spares saved. Each was refused, or kept the data.
- A tab from before spares changing or deleting a roof that has them. It's told to reload.
- Invitations that are used twice, disabled or deleted, staff replacing an admin's invitation, two admins removing each other at once, and demoting or disabling someone whose page is open, who then signs in again as themselves or another.
- Back, and a withdrawal, during the question before a sale. An offer replaced during the question before withdrawing. A sale while a lot's count is being edited.
- Ticks and "Most rows" on a slow network, or followed at once by Offer, Suggest, Back or a reload. Adding and removing slopes while another device saves.
- A board of 600 lots, the tables' sorting by number and date, and an offer at a printed page's width.

Mail with TLS or a login, a full disk, and out/backup weren't tried.
