# How Fast Litter Returns

A web app for neighborhood cleanup crews. A leader lists the blocks and shares an invitation link, and volunteers report what they pick up. The app works out how fast each block gets dirty again, draws its sawtooth chart, and estimates what's lying there today. So a block that's littered fast stands apart from one that has only been neglected.

The leader can also record a street change, such as a new bin. The app compares the block's rate just before and just after it, and the crew can download those results for the city. A block's rate is then that of its latest period with at least 14 days between full cleanings.

If a block was listed twice, the leader can merge one into the other from the Manage screen. All of its reports and street changes move in one step.

    stet run --watch    # serves it at http://127.0.0.1:8081, and needs Node 22.15 or later
    stet test           # runs the tests, and with --scripts also tries the built server
    stet prove          # proves the claims

It needs no settings. Create an account with the code that the server prints in place of mailing it, and start a neighborhood. NOTES.md has the rules.

## Limits
| | At most |
|-|-|
| Saved reports by one account, over all neighborhoods | 20,000 |
| Neighborhoods that one account leads, whether started or handed to it | 10 |
| Reports in a neighborhood | 50,000 |
| Blocks in a neighborhood, counting retired ones | 500 |
| Street changes on a block | 20 |

A request that would pass a limit saves nothing, and deleting makes room. Data that's already over one still opens and is kept, though the spreadsheet of a neighborhood that's far over can be too large to download. To clear out junk, a leader can delete all of one person's reports from the Crew screen, even after that person has gone.

A merge is saved as one change. The largest, 50,000 reports with the longest notes, holds up other saves for about two seconds and needs about 250 MB more memory.

Anyone can make an account, so someone could use many to get round these. To close sign-up, set `anyone_may_join` to `false` in share/joining.stet, and release again. Existing accounts go on working, and staff invite new people and disable the culprits at /people.

A report has no time of day, so a block's reports for one day count as one pickup. A partial pickup on the day of a full cleaning belongs to the stretch that ends that day, even if it came afterward. On the day of the first full cleaning, it's in no rate.

## What's proved
The proofs take the store's word for how it keeps rows, and say nothing of a call that panics. They also trust sign-in to say who is calling, and `Neighborhood.date_at` to say what day it is. Both of those are only tested.

For every change that the server can save (src/state.stet):
- Someone only gets into a crew by starting the neighborhood, or by their own request with its current link.
- Only the leader changes a neighborhood, its blocks or its invitation, or removes someone else. The leader is always in the crew.
- Nobody is removed by the leader while the link stays as it was. This rests on a check at run time, listed below.
- A neighborhood is only deleted while it has no blocks or volunteers, and its crew and link go with it.
- Only a report's author or the neighborhood's leader changes or deletes it, and only while they're in the crew.
- A new report is in the name of the crew member who made it, keeps that author, and names whoever saved it last.
- No report is saved with a date after the neighborhood's today, and none is added or moved to a retired block.
- A report's block is in its own neighborhood, and isn't deleted while it has reports.
- Only the leader adds, corrects or deletes a street change. None is given a date after the neighborhood's today, or added to a retired block.
- A street change is on a block of its neighborhood, and none is left on a block that's deleted.
- No account, neighborhood or block is taken past a limit. An account's reports and neighborhoods are counted by two indexes, and that those file each row under its author or leader is only tested.

For any request about a report or the crew (src/reports.stet, src/crew.stet):
- A valid report, correction or deletion from someone who may make it is accepted, unless it's a new report that would pass a limit or is an unconfirmed repeat. It's saved as it was sent, and no other report changes.
- A new report needs confirming just when a saved one has the same block, date and pieces, and those aren't zero. That the page asks first, and whom it names, is only tested.
- Only the leader deletes all of a person's reports at once. They all go if the count that was sent is right, and otherwise none do, and the reply has the right count. No report of another author or another neighborhood changes, and no street change. That the page sends the count that it showed is only tested.
- The current link always lets someone join, and the leader can always replace it or remove a volunteer.
- A volunteer can always leave. Leaving or being removed changes no report, and nobody else's place in a crew.
- The lead can be handed to someone else just when they're in the crew, their account isn't disabled, and they lead fewer than 10 neighborhoods.

For any request about a street change (src/street_changes.stet):
- A new one is accepted just when it's from the leader, for an active block that has fewer than 20, on a day that has come and has no other.
- The leader's correction to such a day, or deletion, is accepted if their screen was up to date, even on a retired block.
- It's saved as it was sent. No report changes, and no other street change.

For any request to merge two blocks (src/merging.stet):
- It's accepted just when it's from the leader, for two different blocks of that neighborhood that are as the leader saw them, and what would move fits. That means no more than 20 street changes between the two, no two on one day, nothing for a day that hasn't come, and nothing to a retired block.
- The confirmation is only offered for blocks that could be merged at that moment. Its names and counts are only tested.
- A refused merge changes nothing.
- Every report of the first block gets the kept block, and the leader as whoever saved it last. Nothing else about it changes, and no other report does. So no report comes or goes, and each keeps its author and pieces.
- The kept block ends up with just the street changes that the two had. Those of other blocks stay as they were.
- The first block is deleted, and no other block or anyone's place in a crew changes.

For the figures that the server sends, whatever reports and street changes are saved (src/litter.stet, share/):
- Anyone in the crew gets them. The overview has each block once, and a block's figures come from all of its saved reports and street changes, and no others.
- There's a rate just when the block has been fully cleaned on two different days, so street changes never take it away.
- It's the rate of the latest period that covers at least 14 days. If there's none, or the block has no street change, it runs from the first full cleaning to the last. Either way it counts exactly the pieces collected after its first day, through its last, including partial pickups.
- Every stretch counts whole in exactly one period, or in none if a street change falls inside it. Each street change comes with the periods just before and just after it.
- A block is marked as still measuring just when it has a rate and a street change, and its last period covers fewer than 14 days.
- The stretches run from each full cleaning through the next, with none skipped, and each counts exactly its own pieces.
- The estimate is what counting day by day gives, to the nearest piece: each day since the last full cleaning adds the rate, and each partial pickup takes what it found, down to zero. Pickups never raise it, or lower it by more than they collected.
- An estimate is marked as a floor just when some day after the last full cleaning, through today, had a partial pickup and ended with an estimate of 0. So an unmarked 0 means that nothing was picked up on any of those days.
- The sawtooth has a tooth for each day with a pickup, which in the overview covers the last 150 days. A full cleaning leaves zero. A partial pickup leaves what had fallen at its stretch's rate less what had been picked up, or the estimate if the stretch hasn't ended, and never less than zero.
- The typical rate is the exact median of the active blocks that have a rate.

For what the page works out from those. These proofs stop at the values, before anything is drawn:
- Unless a report is ahead of today, the line drops by exactly each day's haul, at every tooth whose height is known but the first. If there's an estimate, the line ends there. Its solid and dashed parts together are all of it.
- A block "Litters fast" just when it gets at least a piece a day and one and a half times the median, with no rounding. So one is never called fast while a dirtier one isn't.
- A street change's result is the first in NOTES.md that fits, and its percentage is the exact one with halves rounded up. "Down" always means a lower rate, by no more than 100%, and "Up" a higher one. The spreadsheet uses the same function.
- A block is "Long neglected" just when its last full cleaning was 60 days ago or more.

For what's private (src/privacy.stet, src/crew.stet):
- Someone outside a crew, even an admin, gets one fixed refusal from each query about its neighborhood, and it isn't in their own list. That covers the queries in `privacy.Question`, so add any new one there. It doesn't cover mutations, the spreadsheets or timing.
- An outsider who sends a report gets that same refusal, so it doesn't say whether the haul has been reported (src/reports.stet).
- Opening a wrong or old link gets one fixed refusal.
- The crew's list only has its invitation code filled in for the leader.

## What the compiler checks
- Reports, street changes and invitations are private rows, which only the rules, the reports' indexes and src/access.stet can open.
- Only src/state.stet can name the indexes of authors, dates and pieces. Its two searches need the Reader that the check on the crew gives, and are proved to find nothing in another neighborhood. Its count of an account's reports only answers for the caller.
- The store can't hide everything. Any of the server's code can still list the ids of a neighborhood's or a block's reports, tell which blocks have ever had a street change, and test an exact guess at a whole row.

## What's checked at run time
- A new link differs from the one that it replaces. That it can't be guessed, and isn't an even older one, is left to the store's ids.
- Only staff set someone else's name.
- No two blocks in a neighborhood have the same name.
- Whatever saves a block's street changes keeps them in order, with no two on one day.
- The limits on names, labels, notes, searches, pieces and dates, as each request is read.

## What's only tested
- All that the page shows: dividing pieces by days, the totals, the wording of a floor or a result, which cleanings a block that's still measuring needs, the order of the blocks, and scaling, drawing and marking the charts. So is that the line never falls between pickups, and that a small chart's line comes in from its left edge.
- The list of reports, the crew's totals, the list of those who have gone, and both spreadsheets.
- That the list of street changes has each one once, in order, beside its own block.
- That the leader's changes to blocks and settings are accepted and saved, including deleting a block that has street changes, as are starting and deleting a neighborhood. So is that someone's own list has all of their neighborhoods.
- That no other mutation or download tells an outsider, an admin or a removed volunteer what was reported or what has changed on a street, and that no other reply gives a volunteer the link.
- That a merged block reads as one that had everything from the start, that the other's name is free again, that each refusal gives the right reason, and that the largest merge fits the server's limits on memory and time.
- Screens that are out of date, two people saving at once, a removal that races with a rejoining, a merge that races with a report or another merge, lost replies, a restart, and a neighborhood at its limits, with the longest notes, labels and names.
- That a very long text in a request about a neighborhood, or 9,000 days of pickups on one block, doesn't keep the server busy.

## Where things are
- share/ has the sums, as pure functions: rates, periods, estimates, the sawtooth, and how blocks compare.
- src/ is the server. Start at state.stet, which has the saved data and its rules, and access.stet, which says who may see and do what. The .tests files open the page as several people.
- share/proofs/ and src/proofs/ have the lemmas. Each claim is on its function, and the terms that it uses are at the foot of a file.
- site/ is the page, which starts in site/src/app.stet.

The page uses Stet's look, data tables, dialogs, menus, toasts, tooltips, combobox and icons. Stet has no chart, so that's drawn here. These parts were left:
- Tabs, since each section has its own address, and the other switches only reorder or rescale one view.
- Zoomable, since it would enlarge a chart's labels too. A chart has a choice of periods instead.
- The combobox for choosing a report's block, since a phone's own picker needs no typing out on the street.

Accounts are apart from neighborhoods. Anyone can create one, with a code that's mailed to them. At /people, staff can invite and disable accounts, and admins give those roles and can demote or disable each other. Neither role gives access to a neighborhood.

## Putting it online
Stet's pages are experimental, and `stet doc KNOWN.pages` lists their known bugs.

For a hosting service, run `stet release --verify --target x86_64-linux-gnu` and then `stet deploy docker`, which adds a Dockerfile and out/backup. Ship everything in out/, and give it these settings. `stet doc DEPLOY BACKUPS` has the rest.
- HOST=0.0.0.0 serves other machines, and PORT is 8080 by default. HOSTS lists the names that people call it by, separated by commas, such as notes.example.com or a router's nas.lan or nas.fritz.box. The server refuses any other, apart from an address or a local name such as localhost.
- STET_BEHIND_PROXY=https says that a proxy in front of it handles TLS. With no proxy, as on a local network, set it to `none`. Passwords and cookies then travel unencrypted.
- DATA is the folder that it saves in, which has to be on a disk that lasts. After the first start, set DATA_THERE=1, so that it won't start empty if that disk is missing. Back it up with `out/backup --from FOLDER --to NEW_FOLDER`, and never with cp.
- ADMIN_EMAIL and ADMIN_PASSWORD add an admin. Use an address that's yours, since its mail can reset the password. If no admin can sign in, a new address adds another.
- SMTP is the mail relay's HOST:PORT, and SMTP_LOGIN is user:password@HOST if it needs a login. MAIL_FROM is the sender's address, and SITE_URL is where a mail's links lead.
