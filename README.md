# A Roof From Odd Lots

A slate quarry's surplus board. The quarry lists its leftover lots. A roofer measures a roof of up to eight slopes, ticks some lots, and sees them shared among the slopes and laid row by row, with the longest slates at the bottom, along with any height that's left uncovered. They offer for the slates used, with up to 25% more as spares, and the quarry accepts or declines. "Suggest a cheap mix" ticks lots for them, though it may not find the cheapest mix. SPEC.md is the brief, and NOTES.md has the rules.

## Starting it
    ADMIN_EMAIL=you@example.com ADMIN_PASSWORD=… stet run --watch    # http://127.0.0.1:8081

Sign in as that admin to list lots and answer offers. It also starts with no settings, but then has no staff. Whoever creates an account is a roofer, and `stet run` prints the code that it would mail them. At People, an admin makes someone staff. Staff can invite and disable roofers, and admins can demote or disable each other. Disabling someone declines their waiting offers.

`stet prove` proves the claims, and `stet test --scripts` runs the tests, which need Node 22.15 or later and Chromium. Run `stet accept` after changing a saved type.

- share/ lays a roof, for both the page and the server. Start with plan.stet and laying.stet. sharing.stet divides one lot among the slopes, and spares.stet rounds its spares.
- src/ is the server. state.stet has what's saved, rules.stet how that may change, access.stet who may do what, and quotas.stet how much. old_rows.stet reads what was saved before there were slopes.
- site/ is the page, which starts in site/src/app.stet.

## What's proved
For any roof of 1 to 8 slopes, any percentage of spares, and any choice of different lots (share/laying.stet, sharing.stet, plan.stet and suggesting.stet):
- No slate is laid twice. A plan has each lot once, and all the slopes and the spares together never take more than it has.
- A lot that gives a row also gives the percentage of its laid slates as spares, rounded up. If its rows leave too few, it gives what's left, which may be none. A lot with no row gives no spares, and no lot does at 0%.
- Each row climbs half of the slate's length less its slope's lap, and a slope's uncovered height is what its rows leave.
- Every row comes from one chosen lot, and has just enough slates to cross its slope. No slope gets more of a lot's rows than the roofer's limit.
- No row has longer slates than the one below.
- A longer lot gives a slope all the rows that it can before a shorter one is laid there. Of equal lengths, the wider goes first, and then the older.
- No row starts at or above the ridge, and height is only left uncovered if no chosen lot can give that slope another row, within the roofer's limits.
- Slopes share a lot fairly. One that could use more of it never has fewer of its rows than a slope that's as wide or wider, except that an earlier slope may be one row ahead.
- A plan's count of slates and its list price add up the slates that are laid on every slope and the spares, at their lots' prices.
- A plan only counts as covered if every slope is.
- A roofer's mix is kept in place of the suggestion exactly when it lists at less, with its spares, and leaves no slope barer. That the button acts on this is only tested.

For every change that the server can save, including by a route that's added later (src/state.stet, rules.stet and main.stet):
- A new offer is for a roof of its roofer's, laid as above from its ticked lots and its percentage of spares, with the sizes, colours, counts and prices that are on the board at that moment. It has at least one row.
- Accepting an offer takes exactly its slates, for every slope and with its spares, from each of its lots, and changes no other lot or offer. No lot goes below zero.
- An offer is only accepted while each of its lots is the colour that was offered for, and its roofer isn't disabled.
- Making, withdrawing or declining an offer changes no lot.
- Only a roofer makes an offer, in their own name, and only they withdraw it. Only staff answer one, and never their own.
- An offer's slates, spares and amount never change, and it's answered or withdrawn only once.
- A roof never has two offers that are waiting or accepted.
- Only its roofer changes a roof, and not while its offer is waiting or accepted. Its ticked lots exist, and none is ticked twice.
- Only staff list or change a lot, and its slate size never changes.
- A roofer who has reached the quota of roofs or of offers can't add another. Counting their roofs and offers is only tested.

For today's calls:
- Accepting succeeds exactly when staff answer someone else's waiting offer, their page sends that offer's slates and spares for each lot, none of its lots is short or another colour, and its roofer isn't disabled. A refused sale changes nothing, and queues no mail.
- A sale takes from each lot just the slates that the page sent, and changes no other lot.
- Staff can always decline someone else's waiting offer, and a roofer can always withdraw their own. Accepting, declining and withdrawing each save the answer that was asked for, and change no other offer.
- When someone is disabled, all their waiting offers are declined in the same change, with the reply "This account was disabled." and no mail. No other offer changes, and no lot does. Enabling someone changes neither.
- The check for new prices finds exactly those of an offer's lots whose price has changed. The offer's list price today adds up its slates and spares at today's prices. Putting those on a waiting offer is only tested.
- A roofer's offer goes through if they're within their quota, and their roof has no offer standing, has a row, and is laid as they saw it. It saves the plan that they saw and the amount that they sent.
- The board only changes when staff list a lot, edit one or accept an offer. The proof takes it that state.stet has just its two functions for saving a lot.
- A lot is saved with the size, count and price that were sent. Saving its colour, name and note is only tested.
- An edit of a lot is only saved if its count is still what staff saw, so an old screen can't put sold slates back.
- A roof is saved with the slopes and the percentage of spares that were sent. Changing them keeps its ticks, and ticking a lot changes neither.
- A roofer's ticks are refused only if the roof isn't theirs or has an offer standing, or a lot doesn't exist or is ticked twice. All are saved, but for a new tick of a lot that's off the board.
- Changing a roof, ticking its lots or deleting it touches no other roof.
- A saved roof can only be opened for its roofer, and a saved offer for its roofer or staff.
- Someone else's roof makes no difference to the board, the planner, an offer, or the list or count of offers. A roofer who opens, withdraws or answers another's offer is refused just as if it didn't exist (src/privacy.stet).
- The page only accepts an offer after a yes to a dialog, and sends the slates that it gave that dialog. That the dialog's words give the right count and price is only tested.

### Where the proofs stop
- They trust Stet's libraries to say who is calling, to store rows, and to compare what a person saw with what's saved.
- They're about calls that return. Only laying a roof and taking an offer's slates are also proved never to panic. A call can still fail if the disk does.
- They're about the figures, and not how the page shows them, which is only tested. What someone "saw" means what their page sent back.
- They cover this build's changes, and not rows that another release saved, or their upgrade.
- They don't cover what a tab from an earlier release shows. "Putting it online" says what it does.
- The privacy proofs say nothing of timing or mail, and cover only the calls that privacy.stet lists.

## What's checked as it runs
- That only staff set someone else's name, which isn't proved.
- That nobody disables themselves, and so declines their own offers.
- The proved rules in `State.rules`, again at every change. A change that broke one would save nothing.
- That each lot is saved under its own number, and that no roof has two offers standing. Rows from another release are tested for those when the server starts.

## What's only tested
- That the slopes take their turns at a lot in just the order that NOTES.md gives. share/laying.tests compares that with a slater who lays a row at a time.
- That the percentage of spares changes no row, and that the page warns of a lot that gives too few.
- That roofs and offers from before there were slopes open with one (test/upgrading_to_slopes.mjs), and those from before there were spares with 0% (test/upgrading_to_spares.mjs).
- That a tab from an earlier release is told to reload when it accepts, and can't read a plan (src/old_tabs.tests). Those tests replay an old tab's calls. That it then asks for a reload in place of the plan was only tried by hand.
- Which lots, roofs and offers are listed, their order, and the warnings about short lots, colours, prices, disabled roofers and rival offers. src/trading.tests compares the board, the lists of offers and the warnings about lots with a plain ledger.
- That a search lists each lot or offer that shows the words typed. src/searching.tests reads generated rows off the screen, and searches for each.
- That a list of roofs doesn't depend on anyone else's, that a roofer's replies don't depend on another's offers, and that a refused change gives away nobody's roof.
- That a roofer learns nothing of a lot that's off the board, unless they had it ticked.
- That a fair change to a roof's slopes, a fair delete, or a fair edit of a lot, isn't refused.
- That "Make an offer" describes each lot, and names those whose colour changes while it's open.
- That an offer has its roofer's email address and message.
- That every query still answers with 8,000 offers of 400 lots and 8 slopes each (test/flood.mjs).
- That a fair request to disable someone isn't refused, even with 80 MB of offers waiting (test/disabling.mjs), that the page asks first, and that they can't make an offer as it happens.
- That the suggested mix leaves no slope barer than the whole board would, and is unchanged for a roof of one slope.
- The mail, and everything else about accounts.
- That a slope can be added to a form, whatever another device has done to the others.
- Races, lost replies and crashes.
- The rest of the page, including each slope's drawing and schedule, the list of lots, how figures are written, and that typing survives a change to the board.

No money changes hands here. The page is sent the whole board and all of a person's offers, which suits one quarry's hundreds of lots and thousands of offers. Each account has a quota, but anyone may join, nothing limits how many accounts there are, and offers are kept for good. So someone with many addresses could fill the server. Joining by invitation (share/joining.stet) would stop that.

Disabling someone rewrites their waiting offers in one change, which takes spare memory of up to about three times their size. For 500 offers of 400 lots and 8 slopes each, with the longest names, that's about 215 MB. If the server hasn't the room, it says so and changes nothing. Decline some of the offers first, or give it more memory.

## The page's parts
It uses Stet's look, data_table, zoomable, dialog, toasts, tabs, relative_time, avatar and icons. It leaves these:
- sortable, since the slates' lengths set the order of the rows, and slopes stay in the order that they were added.
- combobox's MultiSelect, since a roofer compares lots side by side, with a limit for each.
- panes, since the drawing scales to its column, and goes above the lots on a phone.
- tooltips, since the drawing's labels and the schedule say it all without a pointer, and on paper too.
- menus and shortcuts, since no screen has more than a few actions.

## Putting it online
Stet's pages are experimental, and `stet doc KNOWN.pages` lists their known bugs.

Take a backup before upgrading from a release that had no spares. It refuses this one's data once that has any, and a release whose roofs had only one slope always does.

A tab that's still open from an earlier release can't sell anything, and asks for a reload when it opens a roof or an offer. It can't be made to clear a screen that it has already drawn. If that's an offer without its spares, it stays, under "This page is out of date", or with no such notice while the tab is offline. So reload before loading slates from an offer that was open during an upgrade.

For a hosting service, run `stet release --verify --target x86_64-linux-gnu` and then `stet deploy docker`, which adds a Dockerfile and out/backup. Ship everything in out/, and give it these settings. `stet doc DEPLOY BACKUPS` has the rest.
- HOST=0.0.0.0 serves other machines, and PORT is 8080 by default. HOSTS lists the names that people call it by, separated by commas, such as notes.example.com or a router's nas.lan or nas.fritz.box. The server refuses any other, apart from an address or a local name such as localhost.
- STET_BEHIND_PROXY=https says that a proxy in front of it handles TLS. With no proxy, as on a local network, set it to `none`. Passwords and cookies then travel unencrypted.
- DATA is the folder that it saves in, which has to be on a disk that lasts. After the first start, set DATA_THERE=1, so that it won't start empty if that disk is missing. Back it up with `out/backup --from FOLDER --to NEW_FOLDER`, and never with cp.
- ADMIN_EMAIL and ADMIN_PASSWORD add an admin. Use an address that's yours, since its mail can reset the password. If no admin can sign in, a new address adds another.
- SMTP is the mail relay's HOST:PORT, and SMTP_LOGIN is user:password@HOST if it needs a login. MAIL_FROM is the sender's address, and SITE_URL is where a mail's links lead. Without mail, nobody can join, and no roofer is mailed an answer.
