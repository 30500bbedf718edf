# Reviews

## 2027-01-08, at d58e5c0
I found two small bugs. I found no wrong figure, lost report, panic or leak.

### Bugs, worst first
1. **A link in a block's note pushes the report form off a phone's screen.**
   - Input: the leader gives a block the note `Map: https://www.google.com/maps/place/Oak+St,+Chicago,+IL/@41.9007324,-87.6324511,17z`. A volunteer opens that block's screen on a phone (Chromium's mobile mode, 390 × 800), and presses "Report a pickup".
   - Right: the note wraps and the form fits, as they do with the same link in a report's note. Volunteers report from the street, and a map link is a natural note for a block.
   - Seen: the page is 579 pixels wide, and 1,174 with a longer link. The form opens partly off the right and bottom edges, so "Pieces collected" and "No, only part" are cut off, and "Save report" can't be read without panning.
2. **Two blocks can have the same name.**
   - Input: add `Işık Sokak` and `IŞIK SOKAK`, or `İnönü Cd` and `inönü cd`. Or add `Oak St`, and then `Oak St` followed by U+200E, an invisible direction mark that can come with pasted text.
   - Right: the second of each pair is refused, as `STRASSE` is after `Straße`. NOTES.md says "No two blocks in a neighborhood have the same name, whatever the capitals."
   - Seen: all are saved. The merge's picker then offers two choices that both read "Oak St". A name of U+200E alone is saved too.

### For the owner to decide
Each of these follows README.md, NOTES.md or the ticket, but could hurt a user. I tried them all.
- **A merge counts a haul twice if it was reported under both names.** Oak St had full cleanings 21 and 7 days ago, the second of 140 pieces, and Ann had reported those 140 on Oak Street too. The merge took the rate from 10 to 20, with no warning. The ticket's case 5 asks for that, but the confirmation could count such pairs.
- **A merge is refused if both blocks have "New bin" on the same day,** which is likely for a block that's listed twice. The leader has to delete one first. This is the open question in NOTES.md.
- **A crew whose leader has gone or been disabled can't protect itself.** With Lea disabled, a new account joined by the old link and reported 100,000 pieces. Only its author can delete that, and neither a volunteer nor an admin can replace the link or the leader. The link also goes on working after someone who knows it leaves.
- **A partial pickup later on the day of a full cleaning counts as if it came before.** After 28 pieces in 14 days, an evening pickup of 30 that left litter behind took the rate from 2 to 4.1, and the card showed a plain 0. On the day of the first full cleaning, such a pickup is in no rate.
- **A block that has never been fully cleaned is never "Long neglected",** and comes last under "Longest wait". Mine had only a partial pickup of 300, 200 days ago.
- **One day is enough for a rate.** Full cleanings 31 and 30 days ago, the second of 20 pieces, gave "Litters fast" and 600 pieces at the top of the list. The card doesn't say how little that rests on.
- **An old rate outlasts newer evidence after a street change.** A block's last two stretches, 35 days in all, ran at 30 a day after its bin was removed. It still showed 2 a day and 10 pieces. The card says "Still measuring", but the neighborhood's total doesn't.
- **"Delete all their reports" goes by a name and a count.** Ann deleted her one report and made another, and a request with the old count deleted the new one. Two volunteers named Ann differ only by their totals on the Crew screen, and not at all in the spreadsheet.
- **Three accounts can fill a neighborhood's 50,000 reports** in about a minute, and anyone with the link can make three accounts.

### What I tried
- Figures: 300 random blocks against a separate model in exact fractions, through 260 attempts at merging and three kills of the server. In Chromium, I checked 208 more blocks' cards, badges, chart lines and results against it. They included 1.65 beside a median of 1.1, 59 and 60 days, and falls of 0.5% and 99.5%.
- Merging: by a volunteer and an admin, repeated across a restart, three in a circle while reports arrived, and after a move of time zone. I merged 50,000 reports with the longest notes, and killed the server at six moments during or after that. It was always whole or not at all.
- The page: a merge while a report, a correction or a deletion was open, going back with a dialog open, a double click, and a changed report sent after a lost reply. Also a phone's width, a German browser, and 500 blocks with 50,000 reports, which opens in under 4 seconds.
- Input: odd names, numbers, dates and page sizes, every listed time zone, formulas in notes, and downloads by outsiders.
- Not tried: backing up and restoring, since `stet deploy docker` couldn't run with this copy of the toolchain, and mail through a real relay.

## 2027-01-08, second review, at 1172a0b
I looked where the review above didn't, and found two more small bugs, both on the page. I found no wrong figure, lost report, panic or leak. The code hasn't changed since that review, so its two bugs stand.

### Bugs, worst first
1. **After "Count both", the page warns that a saved report may not have been saved.**
   - Input: Lea has reported 40 pieces on Oak St today. In Chromium, Ann reports 40 for the same block and day, and answers "Is this a separate haul?" with "Count both". The network is fine, and nobody else does anything.
   - Right: only "Thank you! Your pickup is saved.", as after any other report. NOTES.md says that a repeat is saved once it's confirmed, and it was.
   - Seen, every time: "This page has changed, and your text may not have been saved. You had typed: “40”". On a phone it hides the "Thank you" and covers the tabs, and it was still there 70 seconds later. It invites Ann to enter the haul again, which counts it twice if she gives the same answer.
2. **A long neighborhood name pushes the tabs and the report form off a phone's screen.**
   - Input: name a neighborhood `Prospect Lefferts Gardens Neighborhood Association`, which is 50 of the 80 characters allowed. Open any of its screens on a phone (Chromium's mobile mode, 390 × 800).
   - Right: the name is shortened or wraps, and the rest fits as it does for `Elmwood`. Volunteers report from the street.
   - Seen: the page is 516 pixels wide. The tabs (Blocks, Reports, Changes, Crew) are 200 pixels below the screen, and the account menu is off its right edge, until the person pans or zooms out. The report form is cut off through "Pieces collected" and "Save report". `Logan Square Neighborhood Association` is enough to lose the tabs, and also overflows a tablet that's 800 wide.
   - A block's name does the same to its own screen if it has one long word: `Washington/Jefferson/Madison/Monroe` makes it 453 wide. Unlike the first review's bug, neither needs a note or a link.

### For the owner to decide
No rule forbids these, but each could hurt a user. I tried them all.
- **One wrong year wrecks a block's rate, with no question.** A block had four weekly full cleanings of 70 pieces. A fifth, dated 2026-01-08 in place of 2027-01-08, took it from 10 a day to 0.78, and its estimate from 70 to 5. That slip is likely in January. The form could ask about a date that's months old.
- **A tap just outside the report form throws away what was typed,** with no question or notice, and the form opens blank next time. The report isn't saved, though the form closes just as it does on saving.
- **Nobody can change a person's name,** not even that person or an admin. A typo stays on every report and in the spreadsheet, and the account made by ADMIN_EMAIL is "Admin" for good.
- **With sign-up closed as README.md advises, the leader's link is a dead end for a newcomer.** It still says "Sign in or create an account to join it", with no way to create one, and doesn't say whom to ask. I saw that in a scratch build with `anyone_may_join = false`.

### What I tried
- Accounts: joining from a link, codes for another address or used twice, addresses that are taken or invited, old reset links, staff acting on admins, 1,300 accounts at /people, and requests from another site.
- Sessions: one that ends with a report half typed, and then the same or another person signs in. Also signing out with two tabs open, and going back.
- Mail, through a plain relay on this machine that refused, delayed or hung on some addresses among good ones, and was down across a restart. The good ones arrived.
- Saved data: an upgrade from the first release (8d4710b) with 603 blocks and an old page still open, a second server on the same folder, and a log that was cut short, emptied or had a byte changed. The upgrade kept everything, and the server refused to start in the other cases.
- Forms: each of a neighborhood's forms with real keys, typing during a slow save, a block retired or a volunteer removed meanwhile, two people correcting one report, midnight, 45 minutes offline, and counts such as `1,200` and `٤٢` in three languages.
- Screens: searches with quotes and accents, deleting a table's last page, odd addresses, browsers 14 hours ahead of UTC and 11 behind, and widths from 320 to 1,200. With 40 tabs open on 49,000 reports, another neighborhood's saves took 20 ms at most.
- Not tried: any browser but Chromium, a relay with TLS or a login, and backups. `stet deploy backup` needs a tool that this copy of the toolchain lacks.
