# A Roof From Odd Lots

This is a web app with which a slate quarry sells its leftover slates. One leftover lot seldom covers a roof, but several can, with the longest slates at the bottom.

The quarry's staff list their lots on a board. A roofer measures a roof of up to eight slopes, ticks some lots, and sees them laid row by row, along with any height that's left uncovered. They can limit a lot's rows to leave room for shorter slates, or have "Suggest a cheap mix" tick lots for them, though it may not find the cheapest mix. They then offer for the slates used, with up to 25% more as spares. The quarry accepts or declines, and the roofer is emailed the answer.

Sizes are in millimetres, money is in pounds sterling, and a lot's price is for one slate. SPEC.md is the brief, and NOTES.md has the rules.

## Your first sale
Start the server from this folder. It saves in data/, which shouldn't exist yet if you want the figures below. The passwords here are only for trying it out.

    ADMIN_EMAIL=quarry@example.com ADMIN_PASSWORD=slate-yard-demo stet run

1. **List two lots.** Once the server prints "ready", open http://127.0.0.1:8080, and sign in as `quarry@example.com` with `slate-yard-demo`. For each of these, press "List a lot", fill in the form, and press "Put it on the board". The board then says "500 slates left over, in 2 lots".

   | Name | Colour | Length (mm) | Width (mm) | Slates left | Price each (£) |
   |-|-|-|-|-|-|
   | Countess | Heather | 500 | 250 | 100 | 2.50 |
   | Ladies | Sea green | 400 | 200 | 400 | 1.20 |

2. **Join as a roofer.** Open the same address in a private window, and press "Create an account". Enter `ann@example.com`, the name Ann and the password `cottage-roof-demo`, and press "Join". The server prints its mail instead of sending it, so copy the code from the line under "Your code to join", and press "Join" again.
3. **Measure a roof.** As Ann, press "Measure a roof". Call it Cottage, enter a width of 3100 and a height of 2400, and leave the lap at 75. Press "Add a slope" to add a second like it, set "Spares (%)" to 5, and press "Choose lots".
4. **Tick both lots.** Nothing is left uncovered, and the roof has 28 rows and 449 slates, with a list price of £663.60. That's 91 Countess with 5 spares, and 336 Ladies with 17.
5. **Make an offer.** Press "Offer for these slates", change "Your offer (£)" to 640, and press "Send the offer". It's shown as "Waiting", and "£23.60 below list".
6. **Accept it.** In the quarry's window, open Offers and then Cottage, and press "Accept". It asks "Sell 449 slates for £640.00?", so press "Sell the slates".

Ann's offer now says "Accepted", the server prints the mail that tells her so, and the board has 4 Countess and 47 Ladies left. Ctrl-C stops the server.

Whoever creates an account is a roofer. At People, an admin makes someone staff. Staff can invite and disable roofers, and admins can demote or disable each other. The server also starts with no settings, but then has no staff.

## What's proved, and what's only tested
What's proved holds for every input, within the bounds that end this section. What's only tested has been tried on chosen or generated examples.

### Laying a roof
These are proved in share/, for any roof, any percentage of spares and any choice of different lots.
- **Rows.** Every row comes from one chosen lot, has just enough slates to cross its slope, and climbs half of the slate's length less the lap. None starts at or above the ridge, and no slope gets more of a lot's rows than the roofer's limit.
- **Order.** No row has longer slates than the one below, and a longer lot gives a slope all that it can before a shorter one is laid there. Of equal lengths, the wider goes first, and then the older.
- **Coverage.** A slope's uncovered height is what its rows leave, and there's only any if no chosen lot can give it another row within the roofer's limits. A plan only counts as covered if every slope is.
- **Sharing.** A slope that could use more of a lot has as many of its rows as any slope that's as wide or wider, except that an earlier slope may be one row ahead.
- **Spares and price.** A lot's spares are the percentage of its laid slates, rounded up, or else all that its rows leave. Rows and spares together never take more than a lot has. A plan's count and list price add them all up once, at their lots' prices.
- **Suggesting.** A roofer's mix is kept exactly when it lists at less than the suggestion, with its spares, and leaves no slope barer.

It's only tested that the slopes take their turns in just the order that NOTES.md gives, and that spares change no row. For those, share/laying.tests compares plans with a slater who lays a row at a time. It's also only tested that the suggestion leaves no slope barer than the whole board would.

### Offers and sales
These are proved of every change that the server can save, even by a call that's added later.
- **A new offer** has at least one row, and is its roofer's roof as laid above, from the board at that moment. Its slates, spares and amount never change, and it's answered or withdrawn only once.
- **A sale** takes exactly the offer's slates and spares, leaves no lot below zero, and changes no other lot or offer. It only happens while each lot is the colour that was offered for, and the roofer isn't disabled. Making, withdrawing or declining an offer changes no lot.
- **A roof** never has two offers that are waiting or accepted, and doesn't change while it has one.

These are proved of today's calls.
- **Offering** succeeds if the roofer is within their quota, and their roof has a row, has no offer waiting or accepted, and is laid as they saw it. It saves the plan that they saw and the amount that they sent.
- **Accepting** succeeds exactly when staff answer someone else's waiting offer, their page sends that offer's slates and spares, no lot is short or another colour, and the roofer isn't disabled. A refused sale changes nothing and queues no mail. The page only accepts after a yes to a dialog, and sends the slates that it gave that dialog.
- **Declining** someone else's waiting offer always works for staff, as withdrawing their own does for a roofer. Each saves what was asked for, and changes no other offer.
- **Disabling** someone declines all their waiting offers in the same change, without mail, and changes no other offer and no lot. Enabling them changes neither.
- **The check for new prices** finds just those of an offer's lots whose price has changed, and adds up its slates and spares at today's prices.

Which offers are listed, their order and all their warnings are only tested, and src/trading.tests compares the lists and the warnings about lots with a plain ledger. So are an offer's email address and message, and that a fair request to disable someone isn't refused. That nobody disables themselves is checked on every call.

### Lots and roofs
These are proved of every change.
- Only staff list or change a lot, and its slate size never changes. A roof's ticked lots exist, and none is ticked twice.
- A roofer who has reached the quota of roofs or of offers can't add another.

These are proved of today's calls.
- **The board** only changes when staff list a lot, edit one or accept an offer, given that src/state.stet has just its two functions for saving a lot. A lot is saved with the size, count and price that were sent. An edit is only saved if the count is still what staff saw, so an old screen can't put sold slates back.
- **A roof** is saved with the slopes and spares that were sent. Changing those keeps its ticks, and ticking changes neither. Changing, ticking or deleting one roof touches no other.
- **Ticks** are refused only if the roof isn't the caller's or has an offer waiting or accepted, or a lot doesn't exist or is ticked twice. All are saved, but for a new tick of a lot that's off the board.

Counting a roofer's roofs and offers for the quotas is only tested. So are saving a lot's colour, name and note, which lots and roofs are listed, and that a fair edit or delete isn't refused.

### Who may see and do what
- It's proved of every change that only its roofer changes a roof, makes an offer for it or withdraws that offer, and that only staff answer an offer, and never their own.
- It's proved that a saved roof is only opened for its roofer, and a saved offer for its roofer or staff. Someone else's roof makes no difference to the board, the planner, an offer, or the list or count of offers. A roofer who tries another's offer is refused just as if it didn't exist.

It's only tested that a list of roofs doesn't depend on anyone else's, that a roofer's replies don't depend on another's offers, and that a refused change gives away nobody's roof. So is that a roofer learns nothing of a lot that's off the board, unless they had it ticked. That only staff set someone else's name is checked on every change.

### The rest is only tested
- **The page.** That includes its drawings, figures, warnings, dialogs and searches, what the buttons do with a proved answer, and that typing survives other people's changes.
- **Accounts and mail,** and what happens in races, lost replies and crashes.
- **Size.** Every query still answers with 8,000 offers of 400 lots and 8 slopes each, and a roofer with 80 MB of waiting offers can be disabled.
- **Upgrades.** Data from before slopes and from before spares still opens. An old tab's calls are replayed, to show that it can't sell or read a plan. That the tab then asks for a reload was only tried by hand.

### Where the proofs stop
The proofs trust Stet's libraries to say who is calling, to store rows, and to compare what a person saw with what's saved. What someone "saw" means what their page sent back, and nothing is proved of what a page shows. The proofs about privacy cover only the calls that src/privacy.stet lists, and say nothing of timing or mail.

They're about calls that return. Only laying a roof and taking an offer's slates are also proved never to panic, and a call can still fail if the disk does.

They cover this build's changes, and not rows that another release saved, or their upgrade. When the server starts, it checks those rows for a lot that's saved under the wrong number, and for a roof with two offers waiting or accepted. It also checks its rules about changes again as it runs, and saves nothing if one is broken.

## Limits
- No money changes hands here.
- The page is sent the whole board and all of a person's offers, which suits one quarry's hundreds of lots and thousands of offers.
- The Roofs page is slow near the quota of 500 roofs, and bought roofs stay on it for good. In one trial, 500 cottages took 3 seconds to show, and 500 large roofs of eight slopes took 22 seconds, or about 50 with 52 lots each.
- Accept and Decline come after every rival offer, which is one that the sale would leave short. With thousands of rivals, staff have a very long way to scroll.
- Each account has a quota, but anyone may join, nothing limits how many accounts there are, and offers are kept for good. So someone with many addresses could fill the server. Joining by invitation, which is set in share/joining.stet, would stop that.
- Disabling someone rewrites their waiting offers in one change, which takes spare memory of up to about three times their size. For 500 offers of 400 lots and 8 slopes each, with the longest names, that's about 215 MB. If the server hasn't the room, it says so and changes nothing. Decline some of the offers first, or give it more memory.

## Putting it online
Stet's support for web pages is experimental, so try each release in the browsers that your people use.

For a hosting service, run `stet release --verify --target x86_64-linux-gnu` and then `stet deploy docker`, which adds a Dockerfile and out/backup, and says what to do with them. Ship everything in out/, and give it these settings.
- HOST=0.0.0.0 serves other machines, and PORT is 8080 by default. HOSTS lists the names that people call it by, separated by commas, such as notes.example.com or a router's nas.lan or nas.fritz.box. The server refuses any other, apart from an address or a local name such as localhost.
- STET_BEHIND_PROXY=https says that a proxy in front of it handles TLS. With no proxy, as on a local network, set it to `none`. Passwords and cookies then travel unencrypted.
- DATA is the folder that it saves in, which has to be on a disk that lasts. After the first start, set DATA_THERE=1, so that it won't start empty if that disk is missing. Back it up with `out/backup --from FOLDER --to NEW_FOLDER`, and never with cp.
- ADMIN_EMAIL and ADMIN_PASSWORD add an admin. Use an address that's yours, since its mail can reset the password. If no admin can sign in, a new address adds another.
- SMTP is the mail relay's HOST:PORT, and SMTP_LOGIN is user:password@HOST if it needs a login. MAIL_FROM is the sender's address, and SITE_URL is where a mail's links lead. Without mail, nobody can join, and no roofer is mailed an answer.

### Upgrading
A roof or an offer from before there were slopes opens with one, which has no name, and one from before there were spares opens with 0%. Take a backup before upgrading from a release that had no spares. It refuses this one's data once that has any, and a release whose roofs had only one slope always does.

A tab that's still open from a release that sent plans in an older form can't sell anything, and asks for a reload when it opens a roof or an offer. It can't be made to clear a screen that it has already drawn. If that's an offer without its spares, it stays, under "This page is out of date", or with no such notice while the tab is offline. So reload before loading slates from an offer that was open during an upgrade.

## Changing the program
`stet run --watch` serves each edit as you make it, at http://127.0.0.1:8081. `stet prove` proves the claims, and `stet test --scripts` runs the tests, which need Node 22.15 or later and Chromium. Run `stet accept` after changing a saved type. AGENTS.md has the habits to keep, and says where a test goes.

- share/ lays a roof and words it, for both the page and the server. Start with plan.stet and laying.stet.
- src/ is the server. state.stet has what's saved, rules.stet how that may change, access.stet who may do what, and quotas.stet how much. old_rows.stet reads what was saved before there were slopes.
- site/ is the page, which starts in site/src/app.stet.

The page uses Stet's look, data_table, zoomable, dialog, toasts, tabs, relative_time, avatar and icons. It leaves out these parts:
- sortable, since the slates' lengths set the order of the rows, and slopes stay in the order that they were added.
- combobox's MultiSelect, since a roofer compares lots side by side, with a limit for each.
- panes, since the drawing scales to its column, and goes above the lots on a phone.
- tooltips, since the drawing's labels and the schedule say it all without a pointer, and on paper too.
- menus and shortcuts, since no screen has more than a few actions.
