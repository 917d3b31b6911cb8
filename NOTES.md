# Notes

## Open questions
None.

## Rules that always hold

### Who may see and do what
- There's one quarry. Its staff share the board and answer every offer.
- A visitor can only join or sign in. Anyone may join, and whoever does is a roofer.
- Everyone who is signed in sees the board.
- A lot that's off the board is seen by staff, and by a roofer who had it ticked, with any later edits.
- Only the quarry's staff list a lot or change one.
- A roof is private. Only the person who measured it sees it, changes it or offers for it.
- An offer is seen by its roofer and by the quarry's staff. Other roofers only see the board change when it sells.
- Only its roofer withdraws an offer, and only the quarry's staff answer it.
- Staff can plan a roof but can't make an offer, and nobody answers their own.

### Laying a roof
- Each row climbs half of the slate's length after subtracting the lap.
- Every row is complete, and comes from one lot. Its slates are the roof's width divided by the slate's, rounded up.
- No row has longer slates than the one below.
- A longer lot is used up, within the roofer's limit, before a shorter one is laid.
- A plan never uses more slates than a lot has.
- No row starts at or above the ridge, so nobody pays for a row that they don't need.
- Height is only reported as uncovered when the chosen lots can't give another row.

### Offers
- An offer is for exactly the slates that the roofer saw laid, and its slates and amount never change.
- A new offer is its roof as laid from the board at that moment, at the listed sizes and prices.
- Accepting an offer takes all its slates together. If any of its lots is short or has changed colour, or its roofer is disabled, it fails and changes nothing. Nothing else stops staff accepting someone else's waiting offer.
- No slates are sold to a disabled account, even if it's disabled just as an offer is made or accepted.
- Disabling someone declines all their waiting offers in the same step, and changes no other offer and no lot.
- An offer holds no slates. They only leave the board by a sale, or when staff recount a lot.
- No slate is sold twice.
- An offer is answered or withdrawn once, and that's final.
- A roof has at most one offer that's waiting or accepted, so nobody buys the same roof twice.
- A roofer is only ever sold the size and colour that they offered for. A lot's slate size never changes.

### Sharing the server
- No account adds a roof or an offer beyond its quota, which is 500 roofs that it hasn't bought slates for, and 100 offers in any 24 hours. One that's over it can still change and delete its roofs, and withdraw its offers.
- No query holds everyone's offers in memory at once, so a flood of them can't lock staff out.
- A change to the board never wipes what someone is typing, or gets their other ticks refused.

## Other rules that a user would notice
- Sizes are in millimetres, and money is in pounds sterling. A lot's price is for one slate.
- Every other row is drawn half a slate along, which takes one slate cut in two. Nothing is added for breakage or for a doubled row at the eaves, and the page says so.
- A roofer may offer for a roof that isn't fully covered. Both sides see the uncovered height.
- Of two lots of the same length, the wider goes lower, and then the one that was listed first.
- A lot gives no rows if its slates are no longer than the lap, or are too few for one row.
- The top row may pass the ridge. It's bought whole, and trimmed.
- A roofer can limit the rows that a lot gives, to leave room for shorter slates above.
- A lot with no slates left is off the board. Staff can still find it, and restock it.
- A ticked lot that leaves the board stays ticked. A new tick of one is left out, even by Undo, and the roofer is told.
- A roof is 300 to 50,000 mm wide and 300 to 20,000 mm high, with a lap of up to 300 mm. A slate is 100 to 1,200 mm long and 50 to 1,000 mm wide. A lot has up to 100,000, at up to £1,000 each.
- An offer is for at most £10,000,000, even if its list price is more.
- A roof can't be changed or deleted while its offer is waiting, or once that's accepted.
- After an offer is declined or withdrawn, the roofer can change the roof and offer again.
- "Suggest a cheap mix" takes the lots that climb most cheaply, whatever their colour. It covers the roof if the board can, but another mix may cost less, by up to a row's price.
- A roofer is emailed the quarry's answer. An offer shows the quarry its roofer's email address.
- Staff can edit a lot while an offer waits for it. An offer whose lot is short or has changed colour stays waiting, and can be accepted once the lot is restocked or its colour is put back. Both sides see each reason on the offer, and their lists mark it. A new name or note needs no warning.
- An offer that's declined by disabling has the reply "This account was disabled.", and isn't mailed. Enabling its roofer doesn't bring it back, but they can offer afresh.
- If someone has offers waiting, Disable first says how many, and asks. One that they make while that question is open is declined too.
- An offer that an earlier release left waiting for a disabled roofer is marked for staff. It can be declined, and accepted once they're enabled.
- An offer keeps the prices that were listed when it was made. While it waits, both sides also see each of its lots whose price has changed, with both prices, and its list price today, which is what its amount is then compared with.
- The question before a sale gives the list price as it is when Accept is pressed. A changed price never stops a sale.
- A closed offer shows no warnings.
- If a roof is open on two devices, the last one to tick a lot sets its lots.
