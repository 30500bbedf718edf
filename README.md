# How Fast Litter Returns

A web app for neighborhood cleanup crews. A leader lists the blocks and shares an invitation link, and volunteers report what they pick up. The app works out how fast each block gets dirty again, draws its sawtooth chart, and estimates what's lying there today. So a block that's littered fast stands apart from one that has only been neglected.

The leader can also record a street change, such as a new bin. The app compares the block's rate just before and just after it, and the crew can download those results for the city. A block's rate is then that of its latest period with at least 14 days between full cleanings.

If a block was listed twice, the leader can merge one into the other from the Manage screen. All of its reports and street changes move in one step.

    stet run --watch    # serves it at http://127.0.0.1:8081, and needs Node 22.15 or later
    stet test           # runs the tests, some in Chromium, and with --scripts tries the built server
    stet prove          # proves the claims

It needs no settings. Create an account with the code that the server prints in place of mailing it, and start a neighborhood. NOTES.md has the rules.

## Limits
| | At most |
|-|-|
| Saved reports by one account, over all neighborhoods | 20,000 |
| Neighborhoods that one account leads, whether started or handed to it | 10 |
| Reports in a neighborhood | 50,000 |
| Blocks in a neighborhood, counting retired ones | 500 |
| Street changes on a block | 20 |

A request that would pass a limit saves nothing, and deleting makes room. Data that's already over one still opens and is kept, though the spreadsheet of a neighborhood that's far over can be too large to download. To clear out junk, a leader can delete all of one person's reports from the Crew screen, even after that person has gone.

A merge is saved as one change. The largest, 50,000 reports with the longest notes, holds up other saves for about two seconds and needs about 250 MB more memory.

Anyone can make an account, so someone could use many to get round these. To close sign-up, set `anyone_may_join` to `false` in share/joining.stet, and release again. Existing accounts go on working, and staff invite new people and disable the culprits at /people.

A block can't be given a name that another in its neighborhood has, whatever the capitals, spaces or invisible characters. Look-alike letters from different alphabets aren't caught, so "Oak St" with a Cyrillic О is another name. If an earlier release saved one name twice, both blocks are kept until the leader renames or merges them.

A report has no time of day, so a block's reports for one day count as one pickup. A partial pickup on the day of a full cleaning belongs to the stretch that ends that day, even if it came afterward. On the day of the first full cleaning, it's in no rate.

## What's proved
A *stretch* runs from one full cleaning of a block through the next. A block's street changes cut its history into *periods*, and a period is *measured* once its stretches cover 14 days.

These gaps apply to all of the rules below:
- The proofs trust Stet's store to keep what's saved, sign-in to say who is calling, and `Neighborhood.date_at` to say what day it is. The last two are only tested.
- "Accepted" means that the app's rules allow a request. It can still fail if the server is too busy, runs out of room or hits an internal error (a panic).
- The proofs are about what the server receives, saves and sends, and a few of the page's sums. That the page sends what a person chose, and shows the right words, badges and charts, is only tested.

For every change that the server can save (src/state.stet):
- Someone only gets into a crew by starting the neighborhood, or by their own request with its current link.
- Only the leader changes a neighborhood, its blocks or its link, or removes someone else. The leader is always in the crew.
- Removing someone replaces the link. That the new one differs is checked on every call.
- No block is added or renamed to a blank name, or to one that another block in its neighborhood has. Which names count as blank or as the same is only tested, and so is that a free name is accepted.
- A neighborhood is only deleted while it has no blocks or volunteers, and its crew and link go with it.
- Only a report's author or the neighborhood's leader changes or deletes it, and only while they're in the crew.
- A new report is in the name of the crew member who made it, keeps that author, and names whoever saved it last.
- No report is saved with a date after the neighborhood's today, and none is added or moved to a retired block.
- A report's block is in its own neighborhood, and isn't deleted while it has reports.
- Only the leader adds, corrects or deletes a street change. None is given a date after the neighborhood's today, or added to a retired block.
- A street change is on a block of its neighborhood, and none is left on a block that's deleted.
- No account, neighborhood or block is taken past a limit. Counting an account's reports and neighborhoods is only tested, and so is that the limit on blocks is 500.

For any request about a report or the crew (src/reports.stet, src/crew.stet):
- A crew member's valid report for an active block is accepted, unless it would pass a limit or is a repeat that they haven't confirmed.
- A report is a repeat just when a saved one has the same block, date and pieces, and those aren't zero. Naming who made the other is only tested.
- A valid correction or deletion by the author or the leader is accepted, if their screen was up to date.
- A report or correction is saved as it was sent. Adding, correcting or deleting one report changes no other.
- Only the leader deletes all of a person's reports at once. They all go if the leader confirmed the right number of them. Otherwise none do, and the reply has the right number. No report of another author or another neighborhood changes, and no street change.
- The current link always lets someone join, and the leader can always replace it or remove a volunteer.
- A volunteer can always leave. Leaving or being removed changes no report, and nobody else's place in a crew.
- The lead can be handed to someone else just when they're in the crew, their account isn't disabled, and they lead fewer than 10 neighborhoods.

For any request about a street change (src/street_changes.stet):
- A new one is accepted just when it's from the leader, for an active block that has fewer than 20, on a day that has come and has no other on that block.
- The leader can correct one to such a day, or delete it, if their screen was up to date. That's so even on a retired block.
- It's saved as it was sent. No report changes, and no other street change.

For any request to merge two blocks (src/merging.stet):
- It's accepted just when all of these hold:
  - It's from the leader, for two different blocks of that neighborhood.
  - Both blocks are still as the leader saw them, apart from their reports and street changes.
  - The two have at most 20 street changes between them, and no two on one day.
  - Nothing would move to a retired block, and nothing that would move is dated after today.
- Before the confirmation, the server says correctly whether the two could be merged. The confirmation's names and counts are only tested, and so is that the page then merges those two the right way round.
- A refused merge changes nothing.
- Every report of the first block moves to the kept block, and names the leader as whoever saved it last. Nothing else about it changes. No other report changes, and none is added or lost.
- The kept block ends up with just the street changes that the two had. Those of other blocks stay as they were.
- The first block is deleted, and no other block or anyone's place in a crew changes.

For the figures that the server sends, whatever reports and street changes are saved (src/litter.stet, share/):
- Anyone in the crew gets them. The overview has each block once, and a block's figures come from all of its saved reports and street changes, and no others.
- There's a rate just when the block has been fully cleaned on two different days, so street changes never take it away.
- The rate comes from the latest measured period. If there's none, or the block has no street change, it runs from the first full cleaning to the last. Either way it counts exactly the pieces collected after its first day, through its last, including partial pickups.
- No stretch is skipped, and each counts exactly its own pieces.
- Every stretch counts whole in exactly one period, or in none if a street change falls inside it. Each street change comes with the periods just before and just after it.
- A block is "Still measuring" just when it has a rate and a street change, and its last period isn't measured.
- The estimate is what counting day by day gives, to the nearest piece: each day since the last full cleaning adds the rate, and each partial pickup takes what it found, down to zero. So partial pickups since then never raise it, or lower it by more than they collected.
- An estimate is marked "Likely more" just when some day after the last full cleaning, through today, had a partial pickup and ended with an estimate of 0. So a plain 0 means that nothing was picked up on any of those days. A pickup on the day of the cleaning itself doesn't count here.
- A block's chart has every day with a pickup, or in the overview those of the last 150 days.
- On the chart, a full cleaning leaves zero. A partial pickup leaves what had fallen at its stretch's rate, less what had been picked up, and never less than zero. After the last full cleaning, it leaves that day's estimate.
- The neighborhood's typical rate is the exact median of the active blocks that have a rate.

For the sums that the page does with those figures (share/, site/src/chart_scale.stet):
- Unless a report is ahead of today, a chart's line drops by exactly each day's haul. That leaves out the haul that starts the line, and partial pickups that came before the first full cleaning or on a block with no rate.
- If there's an estimate, the line ends there. Splitting the line into solid and dashed parts loses none of it.
- An active block "Litters fast" just when it gets at least a piece a day, and at least one and a half times the typical rate, with no rounding. So one is never called fast while a faster one isn't.
- A street change's result follows the rule in NOTES.md, and its percentage is the exact one with halves rounded up. A fall always means a lower rate, by no more than 100%, and a rise a higher one. Writing that as "Down" or "Up", on the page or in the spreadsheet, is only tested.
- An active block is "Long neglected" just when its last full cleaning was 60 days ago or more. One that has never been fully cleaned isn't.

For what's private (src/privacy.stet, src/crew.stet, src/reports.stet):
- Someone outside a crew, even an admin, gets one fixed refusal when they ask for the neighborhood's details, blocks, figures, reports, street changes or crew. It isn't in their own list either.
- An outsider who sends a report gets that same refusal, so it doesn't say whether the haul has been reported.
- Opening any link but the current one gets one fixed refusal.
- The crew's list only includes the invitation link for the leader.

That the spreadsheets and an outsider's other requests give nothing away is only tested. Nothing is proved about how long a reply takes. The first rule covers the queries listed in `privacy.Question`, so add any new one there.

## What the compiler checks
- Reports, street changes and invitations are private rows, which only the rules, the reports' indexes and src/access.stet can open.
- Only src/state.stet can name the indexes of authors, dates and pieces. Its two searches need the Reader that the check on the crew gives, and are proved to find nothing in another neighborhood. Its count of an account's reports only answers for the caller.
- The page can't use Stet's dialogs that close at a tap outside them (package.stet).
- The store can't hide everything. Any of the server's code can still list the ids of a neighborhood's or a block's reports, tell which blocks have ever had a street change, and test an exact guess at a whole row.

## What's checked at run time
- A new link differs from the one that it replaces. That it can't be guessed, and isn't an even older one, is left to the store's ids.
- Only staff set someone else's name.
- Whatever saves a block's street changes keeps them in order, with no two on one day.
- The limits on names, labels, notes, searches, pieces and dates, as each request is read.

## What's only tested
- All that the page shows: dividing pieces by days, the totals, the wording of an estimate or a result, which cleanings a block that's still measuring needs, the order of the blocks, and scaling, drawing and marking the charts. So is that the line never falls between pickups, and that a small chart's line comes in from its left edge.
- That no warning follows a saved report, and that a tap outside a form keeps what was entered.
- That the screens, forms and questions fit the window with the longest names, labels and notes. That's tried in Chromium alone, at six widths from 320 to 1,280 pixels.
- That blocks which an earlier release saved with the same name or a blank one can still be used, renamed and merged.
- The list of reports, the crew's totals, the list of those who have gone, and both spreadsheets.
- That the list of street changes has each one once, in order, beside its own block.
- That the leader's changes to blocks and settings are accepted and saved, including deleting a block that has street changes, as are starting and deleting a neighborhood. So is that someone's own list has all of their neighborhoods.
- That no other mutation or download tells an outsider, an admin or a removed volunteer what was reported or what has changed on a street, and that no other reply gives a volunteer the link.
- That a merged block reads as one that had everything from the start, that the other's name is free again, that each refusal gives the right reason, and that the largest merge fits the server's limits on memory and time.
- Screens that are out of date, two people saving at once, a removal that races with a rejoining, a merge that races with a report or another merge, lost replies, a restart, and a neighborhood at its limits, with the longest notes, labels and names.
- That a very long text in a request about a neighborhood, or 9,000 days of pickups on one block, doesn't keep the server busy.

## Where things are
- share/ has the sums, as pure functions: rates, periods, estimates, the sawtooth, and how blocks compare. It also says when two blocks' names are the same.
- src/ is the server. Start at state.stet, which has the saved data and its rules, and access.stet, which says who may see and do what. The .tests files open the page as several people.
- share/proofs/ and src/proofs/ have the lemmas. Each claim is on its function, and the terms that it uses are at the foot of a file.
- site/ is the page, which starts in site/src/app.stet.

The page uses Stet's look, data tables, dialogs, menus, toasts, tooltips, combobox and icons. Stet has no chart, so that's drawn here. These parts were left:
- Tabs, since each section has its own address, and the other switches only reorder or rescale one view.
- Zoomable, since it would enlarge a chart's labels too. A chart has a choice of periods instead.
- The plain Dialog, since a tap outside closes it. Forms use AlertDialog.
- `dialog.confirm` for a repeated haul, since the page would then warn that the saved report may be unsaved.
- The combobox for choosing a report's block, since a phone's own picker needs no typing out on the street.

Accounts are apart from neighborhoods. Anyone can create one, with a code that's mailed to them. At /people, staff can invite and disable accounts, and admins give those roles and can demote or disable each other. Neither role gives access to a neighborhood.

## Putting it online
Stet's pages are experimental, and `stet doc KNOWN.pages` lists their known bugs.

For a hosting service, run `stet release --verify --target x86_64-linux-gnu` and then `stet deploy docker`, which adds a Dockerfile and out/backup. Ship everything in out/, and give it these settings. `stet doc DEPLOY BACKUPS` has the rest.
- HOST=0.0.0.0 serves other machines, and PORT is 8080 by default. HOSTS lists the names that people call it by, separated by commas, such as notes.example.com or a router's nas.lan or nas.fritz.box. The server refuses any other, apart from an address or a local name such as localhost.
- STET_BEHIND_PROXY=https says that a proxy in front of it handles TLS. With no proxy, as on a local network, set it to `none`. Passwords and cookies then travel unencrypted.
- DATA is the folder that it saves in, which has to be on a disk that lasts. After the first start, set DATA_THERE=1, so that it won't start empty if that disk is missing. Back it up with `out/backup --from FOLDER --to NEW_FOLDER`, and never with cp.
- ADMIN_EMAIL and ADMIN_PASSWORD add an admin. Use an address that's yours, since its mail can reset the password. If no admin can sign in, a new address adds another.
- SMTP is the mail relay's HOST:PORT, and SMTP_LOGIN is user:password@HOST if it needs a login. MAIL_FROM is the sender's address, and SITE_URL is where a mail's links lead.
