# A Roof From Odd Lots

A slate quarry's surplus board. The quarry lists its leftover lots. A roofer measures a roof, ticks some lots, and sees them laid row by row with the longest slates at the bottom, along with any height that's left uncovered. They offer for the slates used, and the quarry accepts or declines. SPEC.md is the brief, and NOTES.md has the rules.

## Starting it
    ADMIN_EMAIL=you@example.com ADMIN_PASSWORD=… stet run --watch    # http://127.0.0.1:8081

Sign in as that admin to list lots and answer offers. It also starts with no settings, but then has no staff. Whoever creates an account is a roofer, and `stet run` prints the code that it would mail them. At People, an admin makes someone staff. Staff can invite and disable roofers, and admins can demote or disable each other.

`stet prove` proves the claims, and `stet test --scripts` runs the tests, which need Node 22.15 or later and Chromium. Run `stet accept` after changing a saved type.

- share/ lays a roof, for both the page and the server. Start with plan.stet and laying.stet.
- src/ is the server. state.stet has what's saved, rules.stet how that may change, and access.stet who may do what.
- site/ is the page, which starts in site/src/app.stet.

## What's proved
For any roof and any choice of different lots:
- Each row climbs half of the slate's length less the lap, and the uncovered height is what the rows leave.
- Every row comes from one chosen lot, and has just enough slates to cross the roof.
- No row has longer slates than the one below, and no lot gives more slates than it has.
- No row starts at or above the ridge, and height is only left uncovered if no chosen lot can give another row, within the roofer's limits.

For every change that the server can save:
- Accepting an offer takes exactly its slates from each of its lots, and changes no other lot or offer. No lot goes below zero.
- Only a roofer makes an offer, in their own name, and only they withdraw it. Only staff answer one, and never their own.
- An offer's slates and amount never change, and it's answered or withdrawn only once.
- Only staff list or change a lot, and its slate size never changes.
- Only its roofer changes a roof, and not while its offer is waiting or accepted.

Also, taking an offer's slates fails exactly when a lot is short, and then takes none. A saved roof can only be opened for its roofer, and a saved offer for its roofer or staff.

## What's only tested
- That a roof's ticked lots are the ones laid, that longer lots are used up first, and that an offer saves the plan which its roofer saw.
- Prices and totals, the suggested mix, the warning about rival offers, and the mail.
- That a roof has only one offer standing, which the store also checks at every change.
- That no reply gives away someone else's roof or offer, and everything about accounts.
- Races, lost replies and crashes, and that a lot which is edited from an old screen doesn't get its sold slates back.
- The whole page, including the drawing.

No money changes hands here. The page is sent the whole board and all of a person's offers, which suits one quarry's hundreds of lots, and nothing limits how many roofs or offers an account makes.

## The page's parts
It uses Stet's look, data_table, zoomable, dialog, toasts, tabs, relative_time, avatar and icons. It leaves these:
- sortable, since the slates' lengths set the order of the rows.
- combobox's MultiSelect, since a roofer compares lots side by side, with a limit for each.
- panes, since the drawing scales to its column, and goes above the lots on a phone.
- tooltips, since the drawing's labels and the schedule say it all without a pointer, and on paper too.
- menus and shortcuts, since no screen has more than a few actions.

## Putting it online
Stet's pages are experimental, and `stet doc KNOWN.pages` lists their known bugs.

For a hosting service, run `stet release --verify --target x86_64-linux-gnu` and then `stet deploy docker`, which adds a Dockerfile and out/backup. Ship everything in out/, and give it these settings. `stet doc DEPLOY BACKUPS` has the rest.
- HOST=0.0.0.0 serves other machines, and PORT is 8080 by default. HOSTS lists the names that people call it by, separated by commas, such as notes.example.com or a router's nas.lan or nas.fritz.box. The server refuses any other, apart from an address or a local name such as localhost.
- STET_BEHIND_PROXY=https says that a proxy in front of it handles TLS. With no proxy, as on a local network, set it to `none`. Passwords and cookies then travel unencrypted.
- DATA is the folder that it saves in, which has to be on a disk that lasts. After the first start, set DATA_THERE=1, so that it won't start empty if that disk is missing. Back it up with `out/backup --from FOLDER --to NEW_FOLDER`, and never with cp.
- ADMIN_EMAIL and ADMIN_PASSWORD add an admin. Use an address that's yours, since its mail can reset the password. If no admin can sign in, a new address adds another.
- SMTP is the mail relay's HOST:PORT, and SMTP_LOGIN is user:password@HOST if it needs a login. MAIL_FROM is the sender's address, and SITE_URL is where a mail's links lead. Without mail, nobody can join, and no roofer is mailed an answer.
