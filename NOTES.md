# Notes

## Rules that always hold

### Who may see and do what
- There's one quarry. Only its staff list a lot, change one or answer an offer, and nobody answers their own.
- A visitor can only join or sign in. Anyone may join, and whoever does is a roofer.
- Everyone who is signed in sees the board. A lot with no slates left is off it, and is seen only by staff, who can restock it, and by a roofer who had it ticked, with any later edits.
- A roof is private. Only the person who measured it sees it, changes it or offers for it. Staff can plan a roof, but can't make an offer.
- An offer is seen by its roofer and by staff, and only its roofer withdraws it. Other roofers only see the board change when it sells.
- No slates are sold to a disabled account, even if it's disabled just as an offer is made or accepted. Disabling someone declines all their waiting offers in the same step, and changes no other offer and no lot.

### Laying a roof
- A roof has 1 to 8 slopes, each with its own width, height and lap. Its lots are ticked once, for all of them.
- Every row is complete, and comes from one lot. Its slates are the slope's width divided by the slate's, rounded up, and it climbs half of the slate's length after subtracting the slope's lap.
- No row has longer slates than the one below, and a longer lot gives a slope all the rows that it can before a shorter one is laid there.
- Each lot is shared out in turn. Starting at the first slope, it gives one row to each slope that can take one, and goes round again until none can. A slope that's passed over doesn't stop the others.
- A slope can take a row if the row would start below its ridge, the slate is longer than its lap, the lot has enough left, and the slope is under the lot's "Most rows", which applies to each slope separately. Height is only reported as uncovered when no ticked lot can give that slope another row.
- No slate is laid twice. All of a roof's slopes and spares together never take more from a lot than it has.

### Spares
- A roof has one percentage of spares, a whole number from 0 to 25. Each lot gives that percentage of its slates laid over all the slopes, rounded up to a whole slate.
- Spares aren't laid, and a lot never gives up rows to keep them. If its rows leave too few, it gives all that it has left.
- They cost their lot's price, and count wherever the roof's slates or list price do.

### Offers
- A new offer is its roof as laid from the board at that moment, at the listed sizes and prices, and needs a row on at least one slope. It has one amount, for exactly the slopes, slates and spares that the roofer saw, and those never change.
- An offer holds no slates. They only leave the board by a sale, or when staff recount a lot, and no slate is sold twice.
- An offer is accepted, declined or withdrawn whole and once, and that's final.
- A sale takes all of an offer's slates and spares together, and they're exactly those that staff were asked about. Accepting from a page that shows others sells nothing, mails nothing, and says to reload.
- Accepting fails, and changes nothing, if a lot is short or has changed colour, or the roofer is disabled. Nothing else stops staff accepting someone else's waiting offer from an up-to-date page. Whether a lot is short, and which offers are rivals, goes by the lot's total over all the slopes, with its spares.
- A roofer is only ever sold the size and colour that they offered for. A lot's slate size never changes.
- A roof has at most one offer that stands, which means that it's waiting or accepted, and can't be changed or deleted while it does. After one is declined or withdrawn, the roofer can change the roof and offer again.

### Suggesting a mix
- "Suggest a cheap mix" leaves no slope barer than ticking the whole board would. It keeps the roofer's own mix, and tells them so, exactly when that lists at less, with its spares, and leaves no slope barer than the suggestion would. Otherwise it replaces their ticks, and offers Undo. It takes the lots that climb most cheaply, whatever their colour, or the lots that the whole board would lay if it finds no cheap mix that covers as much.

### Searching
- A search lists each row of its table that shows all the words typed, in capitals or not. It also finds a number without its commas, and a word inside a longer one. It doesn't match a column's heading, or how long ago an offer was made. The board, "Off the board" and each tab of Offers have a search of their own.

### Sharing the server
- No account adds a roof or an offer beyond its quota, which is 500 roofs that it hasn't bought slates for, and 100 offers in any 24 hours. One that's over it can still change and delete its roofs, and withdraw its offers.
- No query holds everyone's offers in memory at once, so a flood of them can't lock staff out.
- A change to the board never wipes what someone is typing, or gets their other ticks refused.

## Other rules that a user would notice

### Sizes and amounts
- A slope is 300 to 50,000 mm wide and 300 to 20,000 mm high, with a lap of up to 300 mm. A slate is 100 to 1,200 mm long and 50 to 1,000 mm wide. A lot has up to 100,000, at up to £1,000 each.
- An offer is for at most £10,000,000, even if its list price is more.

### Measuring a roof
- Slopes stay in the order that they were added. One may have a name of up to 60 characters, and is otherwise called by its place, as "Slope 2". Two may have the same name.
- A new slope starts with the measurements of the one before, and the last slope can't be removed. If another device leaves a form with no slopes, "Add a slope" adds one with no width or height and a lap of 75 mm, as a new roof has, and the form's other edits stay.
- "Spares (%)" is entered with the measurements. A new roof has 0, and blank means 0.

### Choosing lots
- A ticked lot that leaves the board stays ticked. A new tick of one is left out, even by Undo, and the roofer is told.
- If a roof is open on two devices, the last one to tick a lot sets its lots.
- On a roof of several slopes, an unticked lot's "Up to 12 rows on South" counts rows of the widest slope that it can give a row, or the first of those that tie.

### What a plan shows
- The top row may pass the ridge. It's bought whole, and trimmed.
- Every other row is drawn half a slate along, which takes one slate cut in two. Nothing is added for a doubled row at the eaves, and the page says so. It says the same of breakage only at 0%.
- Spares aren't in the drawings or the slopes' schedules. "Slates for the whole roof" gives the percentage, and each lot's laid slates, spares and total.
- A lot that gives fewer spares than the percentage is marked in the chooser, in "Make an offer" and in "Slates for the whole roof". It doesn't stop an offer, and restocking the lot adds no spares to one that's been made.
- A roofer may offer for a roof that isn't fully covered, and both sides see each slope's uncovered height. For several slopes, the roof's figures and its card count those that have any, and don't add the heights up.

### Making an offer
- An offer is refused as out of date if any slope or the percentage of spares has changed since the roofer saw it, even if its slates haven't.
- "Make an offer" gives each lot's number, size and colour, and names any of them that isn't the colour it was when the dialog opened. The next press after such a change is stopped, and what was typed stays.
- An offer shows the quarry its roofer's email address.

### While an offer waits
- Staff can still edit its lots. If one is short or has changed colour, the offer stays waiting, and can be accepted once that's put right. Both sides see each reason on the offer, which names a lot once, and their lists mark it. A new name or note gets no warning, and a closed offer shows none.
- An offer keeps the prices that were listed when it was made. While it waits, both sides also see each of its lots whose price has changed, with both prices, and its list price today, which is what its amount is then compared with. The question before a sale gives the list price as it is when Accept is pressed.
- If its roofer is to be disabled, staff are first told how many of their offers are waiting, and asked. Those are declined with the reply "This account was disabled." and no mail, as is one that's made while the question is open. Enabling the roofer doesn't bring them back, but they can offer afresh. An offer that an earlier release left waiting for a disabled roofer is marked for staff, who can decline it, or accept it once the roofer is enabled.
