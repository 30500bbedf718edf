# How Fast Litter Returns

This is a web app for neighborhood cleanup crews. A leader lists the blocks and shares an invitation link, and volunteers report what they pick up. The app works out how fast each block gets dirty again, draws its sawtooth chart, and estimates what's lying there today. So a block that's littered fast stands apart from one that has only been neglected.

The leader can also record a street change, such as a new bin, and the app compares the block's rate before and after it. The crew can download those results for the city.

## Try it
1. Start the server from this folder. It needs no settings, and saves its data in data/.

       stet run

2. Open http://127.0.0.1:8080 and press **Create an account**. Enter `lea@example.com`, the name `Lea` and the password `sweep-the-street`, and press **Join**.
3. The server prints the mail that it would have sent. Copy the code on the line below "Your code to join" into **Code**, and press **Join** again.
4. Press **Start a neighborhood**, name it `Elmwood`, and press **Start**.
5. Press **List the blocks**, enter `Oak St`, and press **Add blocks**.
6. Open **Blocks**. For each row below, press **Report a pickup**, choose Oak St, fill in the form, and press **Save report**. The form starts at today, so count back from there.

   | Day | Pieces collected | Was the block left fully clean? |
   |-|-|-|
   | 14 days ago | 100 | Yes, fully clean |
   | 10 days ago | 15 | No, only part |
   | 4 days ago | 35 | Yes, fully clean |

Oak St's card now shows **5 pieces a day**, and **20 lying there today**. The first cleaning only started the clock. The other two pickups found 50 pieces in 10 days, which is 5 a day, and 4 days have passed since the block was last clean. Press **Oak St** to see those sums beside its chart.

To invite volunteers, send them the link on the **Crew** screen.

## Limits
| | At most |
|-|-|
| Saved reports by one account, over all neighborhoods | 20,000 |
| Neighborhoods that one account leads, whether started or handed to it | 10 |
| Reports in a neighborhood | 50,000 |
| Blocks in a neighborhood, counting retired ones | 500 |
| Street changes on a block | 20 |

A request that would pass a limit saves nothing, and deleting makes room. Data that's already over one still opens and is kept, though the spreadsheet of a neighborhood that's far over can be too large to download. To clear out junk, a leader can delete all of one person's reports from the Crew screen, even after that person has gone.

The figures can mislead:
- Two full cleanings a day apart are enough for a rate.
- A report with the wrong year can wreck a rate, and nobody is asked about it.
- While a block is still measuring after a street change, an older period's rate can stand, however much has been collected since.
- A report has no time of day, so a partial pickup on the day of a full cleaning counts as coming before it, even if it came afterward. On the day of the first full cleaning, it's in no rate.

Blocks and merges have these limits:
- Two blocks in a neighborhood can't be given the same name, whatever the capitals, spaces or invisible characters. Look-alike letters from different alphabets aren't caught, so "Oak St" with a Cyrillic О is another name.
- If a block was listed twice, the leader can merge the two from the Manage screen. A merge counts a haul twice if it was reported under both names.
- The largest merge, of 50,000 reports with the longest notes, holds up other saves for about two seconds and needs about 250 MB more memory.

Accounts have these:
- Nobody can change a person's name.
- Anyone can make an account, so someone could use many to get round the table's limits. To close sign-up, set `anyone_may_join` to `false` in share/joining.stet, and release again. Existing accounts go on working, and staff invite new people and disable the culprits at /people.
- With sign-up closed, an invitation still tells a newcomer to create an account.

## What's proved and what's tested
NOTES.md has the rules. `stet prove` proves these, for every request and whatever has been saved:
- Only the current link lets someone join a crew. Only the leader changes a neighborhood, its blocks or their street changes, or removes someone else.
- Only its author or the leader changes or deletes a report, and it always keeps its author.
- No report or street change is given a day that hasn't come, or is added to a retired block.
- No request passes a limit in the table, or gives a block a blank name or another's. Counting an account's reports and neighborhoods is only tested. So are the figure of 500 blocks, and which names count as blank or the same.
- A report, a correction or a street change that the rules allow is accepted from an up-to-date screen, and is saved as it was sent. A new report that repeats a haul is only saved once it's confirmed.
- A merge moves all of the block's reports and street changes, and loses none. A refused merge changes nothing.
- The server works out a block's estimate, its chart's heights, and the pieces and days of its rate as NOTES.md says, from all of that block's reports and no others. The sums that decide "Litters fast", "Long neglected" and a street change's result follow NOTES.md too.
- Someone outside a crew gets one fixed refusal if they send it a report, or make any of the queries in src/privacy.stet.

The proofs trust Stet's store to keep what's saved. They also trust sign-in to say who is calling, and the time zone to say what day it is, both of which are only tested. A request that the rules allow can still fail if the server is too busy, runs out of room or hits an internal error.

A few rules aren't proved, but are checked on every call. A new link differs from the one that it replaces, only staff set someone else's name, and names, labels, notes, searches, pieces and dates are within their bounds.

`stet test --scripts` runs the tests, some of which need Chromium. These things are only tested:
- The page sends what a person chose, and shows the right words, figures and charts. That includes dividing pieces by days, and the example above.
- The screens and forms fit a phone, which is tried in Chromium alone.
- The lists, the totals and the spreadsheets are right, and an outsider's other requests and downloads give nothing away.
- The leader's other changes to blocks and settings are accepted and saved.
- The app copes with two people saving at once, lost replies, a restart, an earlier release's data, and a neighborhood at its limits.

## Working on it
AGENTS.md says where things are. `stet run --watch` serves the app at http://127.0.0.1:8081 and follows your edits, which needs Node 22.15 or later.

The page uses Stet's look, data tables, dialogs, menus, toasts, tooltips, combobox and icons. Stet has no chart, so that's drawn here. These parts were left:
- Tabs aren't used, since each section has its own address, and the other switches only reorder or rescale one view.
- Zoomable would enlarge a chart's labels too, so a chart has a choice of ranges instead.
- The plain Dialog closes at a tap outside, so forms use AlertDialog.
- `dialog.confirm` doesn't ask about a repeated haul, since the page would then warn that the saved report may be unsaved.
- The combobox doesn't choose a report's block, since a phone's own picker needs no typing out on the street.

## Putting it online
Stet's pages are experimental, and `stet doc KNOWN.pages` lists their known bugs.

For a hosting service, run `stet release --verify --target x86_64-linux-gnu` and then `stet deploy docker`, which adds a Dockerfile and out/backup. Ship everything in out/, and give it these settings. `stet doc DEPLOY BACKUPS` has the rest.
- HOST=0.0.0.0 serves other machines, and PORT is 8080 by default. HOSTS lists the names that people call it by, separated by commas, such as notes.example.com or a router's nas.lan or nas.fritz.box. The server refuses any other, apart from an address or a local name such as localhost.
- STET_BEHIND_PROXY=https says that a proxy in front of it handles TLS. With no proxy, as on a local network, set it to `none`. Passwords and cookies then travel unencrypted.
- DATA is the folder that it saves in, which has to be on a disk that lasts. After the first start, set DATA_THERE=1, so that it won't start empty if that disk is missing. Back it up with `out/backup --from FOLDER --to NEW_FOLDER`, and never with cp.
- ADMIN_EMAIL and ADMIN_PASSWORD add an admin. Use an address that's yours, since its mail can reset the password. If no admin can sign in, a new address adds another.
- SMTP is the mail relay's HOST:PORT, and SMTP_LOGIN is user:password@HOST if it needs a login. MAIL_FROM is the sender's address, and SITE_URL is where a mail's links lead.

At /people, staff can invite and disable accounts. Admins also give those roles, and can demote or disable each other.
