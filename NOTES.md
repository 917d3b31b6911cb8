# Notes

## Open questions
- **Should a search match a column's heading?** On a phone, each row repeats the headings, as in "Width 250 mm". Today they don't count as the row's words, so "250 mm" finds that lot and "width 250" doesn't. If they did, a search for a roofer called Price would list every offer.

## Rules that always hold

### Who may see and do what
- There's one quarry. Its staff share the board and answer every offer.
- A visitor can only join or sign in. Anyone may join, and whoever does is a roofer.
- Everyone who is signed in sees the board.
- A lot that's off the board is seen by staff, and by a roofer who had it ticked, with any later edits.
- Only the quarry's staff list a lot or change one.
- A roof is private. Only the person who measured it sees it, changes it or offers for it.
- An offer is seen by its roofer and by the quarry's staff. Other roofers only see the board change when it sells.
- Only its roofer withdraws an offer, and only the quarry's staff answer it.
- Staff can plan a roof but can't make an offer, and nobody answers their own.

### Laying a roof
- A roof has 1 to 8 slopes, each with its own width, height and lap. Its lots are ticked once, for all of them.
- Each row climbs half of the slate's length after subtracting its slope's lap.
- Every row is complete, and comes from one lot. Its slates are the slope's width divided by the slate's, rounded up.
- No row has longer slates than the one below.
- Each lot is shared out in turn. Starting at the first slope, it gives one row to each slope that can take one, and goes round again until none can. A slope that's passed over doesn't stop the others.
- A slope can take a row if it's below its ridge, the slate is longer than its lap, the lot has enough left for the row, and the slope is under the lot's "Most rows".
- A longer lot gives a slope all the rows that it can before a shorter one is laid there.
- No slate is laid twice. All of a roof's slopes and spares together never take more from a lot than it has.
- No row starts at or above the ridge, so nobody pays for a row that they don't need.
- Height is only reported as uncovered when no ticked lot can give that slope another row.

### Spares
- A roof has one percentage of spares, a whole number from 0 to 25. At 0%, no lot gives any.
- Each lot that gives a row also gives that percentage of its slates laid over all the slopes, rounded up to a whole slate. If it has fewer than that left after its rows, it gives all that it has left.
- Spares aren't laid, and never change a roof's rows. A lot never gives up rows to keep its spares.
- They cost their lot's price, and count wherever the roof's slates or list price do.

### Offers
- An offer has one amount, for exactly the slopes, slates and spares that the roofer saw, and those never change. It needs a row on at least one slope.
- Slopes aren't bought, declined or withdrawn singly. Whether a lot is short, and which offers are rivals, goes by the lot's total over all the slopes, with its spares.
- A new offer is its roof as laid from the board at that moment, at the listed sizes and prices.
- Accepting an offer takes the slates for all its slopes, and its spares, together. If any of its lots is short or has changed colour, or its roofer is disabled, it fails and changes nothing. Nothing else stops staff accepting someone else's waiting offer from an up-to-date page.
- A sale takes exactly the slates and spares that staff were asked about, or nothing. Accepting from a page that shows others sells nothing, mails nothing, and says to reload.
- No slates are sold to a disabled account, even if it's disabled just as an offer is made or accepted.
- Disabling someone declines all their waiting offers in the same step, and changes no other offer and no lot.
- An offer holds no slates. They only leave the board by a sale, or when staff recount a lot.
- No slate is sold twice.
- An offer is answered or withdrawn once, and that's final.
- A roof has at most one offer that's waiting or accepted, so nobody buys the same roof twice.
- A roofer is only ever sold the size and colour that they offered for. A lot's slate size never changes.

### Suggesting a mix
- The suggestion never replaces a mix that lists at less, with its spares, and leaves no slope barer than the suggestion would. The roofer is told that theirs has been kept.

### Searching
- A search of the lots or the offers lists each row that shows all the words typed, in capitals or not. That leaves out how long ago an offer was made.

### Sharing the server
- No account adds a roof or an offer beyond its quota, which is 500 roofs that it hasn't bought slates for, and 100 offers in any 24 hours, however many slopes they have. One that's over it can still change and delete its roofs, and withdraw its offers.
- No query holds everyone's offers in memory at once, so a flood of them can't lock staff out.
- A change to the board never wipes what someone is typing, or gets their other ticks refused.

## Other rules that a user would notice
- Sizes are in millimetres, and money is in pounds sterling. A lot's price is for one slate.
- Slopes stay in the order that they were added. One may have a name of up to 60 characters, and is otherwise called by its place, as "Slope 2". Two may have the same name.
- A new slope starts with the measurements of the one before. Adding, changing or removing a slope keeps the ticks, and the last slope can't be removed.
- A form can still be left with no slopes, if another device removes those that it kept. "Add a slope" then adds one as a new roof has it, with no width or height and a lap of 75 mm, and the form's other edits stay.
- A roof or an offer that was saved before there were slopes has one, with no name.
- Every other row is drawn half a slate along, which takes one slate cut in two. Nothing is added for a doubled row at the eaves, and the page says so. It says the same of breakage only at 0%.
- "Spares (%)" is entered with a roof's measurements, and changing it keeps the ticks. Blank means 0, which is also what a new roof has, and a roof or an offer that was saved before there were spares.
- Spares aren't in the drawings or the slopes' schedules. "Slates for the whole roof" gives the percentage, and each lot's laid slates, spares and total.
- A lot that gives fewer spares than the percentage is marked in the chooser, in the dialog for making an offer, and in "Slates for the whole roof". It doesn't stop an offer, and restocking the lot adds no spares to one that's been made.
- On a roof of several slopes, an unticked lot's "Up to 12 rows on South" counts rows of the widest slope that it can give a row, or the first of those that tie.
- A roofer may offer for a roof that isn't fully covered. Both sides see each slope's uncovered height. For several slopes, the roof's figures count those that have any, and don't add the heights up. A roof's card only calls it covered if every slope is.
- Of two lots of the same length, the wider goes lower, and then the one that was listed first.
- The top row may pass the ridge. It's bought whole, and trimmed.
- A roofer can limit the rows that a lot gives, to leave room for shorter slates above. The limit applies to each slope separately.
- A search also finds a number without its commas, and a word inside a longer one. It's of one table, so "Off the board" and each tab of Offers has its own.
- A lot with no slates left is off the board. Staff can still find it, and restock it.
- A ticked lot that leaves the board stays ticked. A new tick of one is left out, even by Undo, and the roofer is told.
- A slope is 300 to 50,000 mm wide and 300 to 20,000 mm high, with a lap of up to 300 mm. A slate is 100 to 1,200 mm long and 50 to 1,000 mm wide. A lot has up to 100,000, at up to £1,000 each.
- An offer is for at most £10,000,000, even if its list price is more.
- A roof can't be changed or deleted while its offer is waiting, or once that's accepted.
- After an offer is declined or withdrawn, the roofer can change the roof and offer again.
- "Suggest a cheap mix" takes the lots that climb most cheaply, whatever their colour. It's for the whole roof, and leaves no slope barer than ticking the whole board would. If it finds no cheap mix that does that, it ticks the lots that the whole board would lay. Another mix may cost less. It replaces a mix of the same price, and a cheaper one that leaves any slope barer, and offers Undo.
- A roofer is emailed the quarry's answer. An offer shows the quarry its roofer's email address.
- Staff can edit a lot while an offer waits for it. An offer whose lot is short or has changed colour stays waiting, and can be accepted once the lot is restocked or its colour is put back. Both sides see each reason on the offer, which names a lot once, and their lists mark it. A new name or note needs no warning.
- An offer that's declined by disabling has the reply "This account was disabled.", and isn't mailed. Enabling its roofer doesn't bring it back, but they can offer afresh.
- If someone has offers waiting, Disable first says how many, and asks. One that they make while that question is open is declined too.
- An offer that an earlier release left waiting for a disabled roofer is marked for staff. It can be declined, and accepted once they're enabled.
- An offer keeps the prices that were listed when it was made. While it waits, both sides also see each of its lots whose price has changed, with both prices, and its list price today, which is what its amount is then compared with.
- The question before a sale gives the list price as it is when Accept is pressed. A changed price never stops a sale.
- A closed offer shows no warnings.
- "Make an offer" gives each lot's number, size and colour, and names any of them that isn't the colour it was when the dialog opened. The next press after such a change is stopped, and what was typed stays.
- An offer is refused as out of date if any slope or the percentage of spares has changed since the roofer saw it, even if its slates haven't.
- A tab from an earlier release asks for a reload in place of a roof or an offer that it might show without its spares.
- If a roof is open on two devices, the last one to tick a lot sets its lots.
