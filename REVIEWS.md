# Reviews

## 2027-01-09, of 4da2b7d
Cottage and lots 1 and 2 are those of the cases in TICKET.md.

### Bugs
**1. A tab left open across the spares release asks staff about one sale, and makes a larger one.**
- Input: build and run e712a5b, the release before spares. Staff open any offer, go back to Offers, and leave the tab open. Replace the server with this build, on the same data. Ann offers £640.00 for Cottage at 5%. Without reloading, staff open that offer, and press Accept and "Sell the slates".
- Right: they're asked about 449 slates that list at £663.60, or else are told to reload and nothing is sold. The ticket has spares count in the offer and the question before a sale, and a sale can't be undone.
- Seen: the list of offers said 449 slates, but the offer said 427 and "£9.30 above list", though it's £23.60 below. The question was "Sell 427 slates for £640.00? They list at £630.70 today." The sale took 449, leaving 4 and 47, and Ann's mail said 449. Afterwards "Slates for the whole roof" still gave 91 and 336, so a yard that loads from it sends no spares. The tab never asked for a reload.
- Ann's own old tab also showed 427 slates, but its offer was refused as out of date. A tab that hadn't yet opened an offer asked for a reload.

**2. "Add a slope" panics once two devices have each removed a slope.** This is minor, and nothing saved is lost.
- Input: open "Change measurements" for Cottage on two devices. On the first, remove North, and don't save. On the second, remove South, and save. On the first, press "Add a slope".
- Right: a slope is added, or the form still has one. NOTES.md says that the last slope can't be removed.
- Seen: the first form had no slopes, and "Add a slope" threw an error and said "Something went wrong." Save said "A roof has 1 to 8 slopes." The way out was Cancel, which drops that form's other edits.

### For the owner to decide
NOTES.md allows each of these, but they could hurt someone.
- **A lot can give no spares at all, even in a suggested mix.** List 104 slates of 500 × 250 mm at £1.00, and lot 2. For one of Cottage's slopes at 10%, "Suggest a cheap mix" lays all 104, with 0 of 11 spares. The planner and the offer warn of it. The roof's card, the list of offers, the question before a sale and the mail don't. This is the open question in NOTES.md.
- **A new note on a lot never reaches an offer that's waiting.** Staff renamed lot 1 "Seconds", with the note "Cracked, seconds only". Ann's offer showed neither, and was then accepted.
- **The question before a sale keeps its price while it's open.** With it open, a lot went from £1.00 to £5.00. It still said "They list at £209.60 today", while the page behind it said £625.60, and the sale went through.

### Tried, with nothing found
All of this was on the built server, with the page in Chromium.
- A visitor and another roofer calling for Ann's roof and offer, and for the staff's lists.
- Eight offers for the same slates, each accepted twice at once, and then a kill and a restart. One was sold.
- Escape, Cancel and Enter at the question before a sale. None sold anything.
- Odd ways to write an amount, a price, a width, a percentage and "Most rows". Names with markup, line breaks or only invisible characters. Slopes with repeated or extreme ids.
- A lot running low while an offer is being written, two devices editing one roof's spares and width, and Undo after a suggestion.
- The largest slopes and prices, 500 roofs with 402 ticks each (listed in 0.3 s), a phone's width, and printing an offer of 130 lots.

In a test of 4,000 random roofs, the suggested mix cost more than ticking the whole board for 21 of the 3,565 that could be covered, and by under 7%. Mail through a real relay, and filling the server from many accounts, weren't tried.
