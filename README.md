# How Fast Litter Returns

A web app for neighborhood cleanup crews. A leader lists the blocks and shares an invitation link, and volunteers report what they pick up. The app works out how fast each block gets dirty again, draws its sawtooth chart, and estimates what's lying there today. So a block that's littered fast stands apart from one that has only been neglected.

    stet run --watch    # serves it at http://127.0.0.1:8081, and needs Node 22.15 or later
    stet test           # runs the tests, and with --scripts also tries the built server
    stet prove          # proves the claims

It needs no settings. Create an account with the code that the server prints in place of mailing it, and start a neighborhood. NOTES.md has the rules, and the questions that the brief left open.

## What's proved
For every change that the server can save:
- Only a report's author or the neighborhood's leader changes or deletes it, and only while they're in the crew.
- A new report is in the name of the crew member who made it, and keeps that author.
- No report is saved with a date after the neighborhood's today. Finding today from the time zone is only tested.
- A report's block is in its own neighborhood, and isn't deleted while it has reports.
- Only the leader changes a neighborhood, its blocks or its invitation, or removes someone else. The leader is always in the crew.

For any list of a block's hauls, in any order:
- There's a rate just when the block has been fully cleaned on two different days.
- The rate counts exactly the pieces collected after the day of the first full cleaning, through the day of the last, including partial pickups. Each stretch counts exactly those after its first day, through its last.
- An estimate is never below zero, and is zero on the day of a full cleaning. If nothing has been picked up since the last one, it's the rate times the days, to the nearest piece.

## What's only tested
- Finding a block's reports, dividing its pieces by its days, and that the stretches join each full cleaning to the next.
- The estimate after a partial pickup, which is compared with a day-by-day model.
- The charts, the labels "Litters fast" and "Long neglected", and everything else that the page shows.
- That the people who may make a change can, and that only the current link lets someone join.
- That outsiders and removed volunteers learn nothing. Reports and invitations are also private rows, which the compiler lets only the rules and src/access.stet open.
- Screens that are out of date, two people saving at once, lost replies, a restart, and a neighborhood of 200 blocks and 10,400 reports.

## Where things are
- share/ has the sums, as pure functions: rates, estimates, the sawtooth, and how blocks compare.
- src/ is the server. Start at state.stet, which has the saved data and its rules, and access.stet, which says who may see and do what. The .tests files open the page as several people.
- site/ is the page, which starts in site/src/app.stet.

The page uses Stet's look, data tables, dialogs, menus, toasts, tooltips, combobox and icons. Stet has no chart, so that's drawn here. These parts were left:
- Tabs, since each section has its own address, and the other switches only reorder or rescale one view.
- Zoomable, since it would enlarge a chart's labels too. A chart has a choice of periods instead.
- The combobox for choosing a block, since a phone's own picker needs no typing out on the street.

Accounts are apart from neighborhoods. Anyone can create one, with a code that's mailed to them. At /people, staff can invite and disable accounts, and admins give those roles and can demote or disable each other. Neither role gives access to a neighborhood.

## Putting it online
Stet's pages are experimental, and `stet doc KNOWN.pages` lists their known bugs.

For a hosting service, run `stet release --verify --target x86_64-linux-gnu` and then `stet deploy docker`, which adds a Dockerfile and out/backup. Ship everything in out/, and give it these settings. `stet doc DEPLOY BACKUPS` has the rest.
- HOST=0.0.0.0 serves other machines, and PORT is 8080 by default. HOSTS lists the names that people call it by, separated by commas, such as notes.example.com or a router's nas.lan or nas.fritz.box. The server refuses any other, apart from an address or a local name such as localhost.
- STET_BEHIND_PROXY=https says that a proxy in front of it handles TLS. With no proxy, as on a local network, set it to `none`. Passwords and cookies then travel unencrypted.
- DATA is the folder that it saves in, which has to be on a disk that lasts. After the first start, set DATA_THERE=1, so that it won't start empty if that disk is missing. Back it up with `out/backup --from FOLDER --to NEW_FOLDER`, and never with cp.
- ADMIN_EMAIL and ADMIN_PASSWORD add an admin. Use an address that's yours, since its mail can reset the password. If no admin can sign in, a new address adds another.
- SMTP is the mail relay's HOST:PORT, and SMTP_LOGIN is user:password@HOST if it needs a login. MAIL_FROM is the sender's address, and SITE_URL is where a mail's links lead.
