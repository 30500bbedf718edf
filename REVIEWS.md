# Reviews

## 2027-01-08, at d58e5c0
I found two small bugs. I found no wrong figure, lost report, panic or leak.

### Bugs, worst first
1. **A link in a block's note pushes the report form off a phone's screen.**
   - Input: the leader gives a block the note `Map: https://www.google.com/maps/place/Oak+St,+Chicago,+IL/@41.9007324,-87.6324511,17z`. A volunteer opens that block's screen on a phone (Chromium's mobile mode, 390 × 800), and presses "Report a pickup".
   - Right: the note wraps and the form fits, as they do with the same link in a report's note. Volunteers report from the street, and a map link is a natural note for a block.
   - Seen: the page is 579 pixels wide, and 1,174 with a longer link. The form opens partly off the right and bottom edges, so "Pieces collected" and "No, only part" are cut off, and "Save report" can't be read without panning.
2. **Two blocks can have the same name.**
   - Input: add `Işık Sokak` and `IŞIK SOKAK`, or `İnönü Cd` and `inönü cd`. Or add `Oak St`, and then `Oak St` followed by U+200E, an invisible direction mark that can come with pasted text.
   - Right: the second of each pair is refused, as `STRASSE` is after `Straße`. NOTES.md says "No two blocks in a neighborhood have the same name, whatever the capitals."
   - Seen: all are saved. The merge's picker then offers two choices that both read "Oak St". A name of U+200E alone is saved too.

### For the owner to decide
Each of these follows README.md, NOTES.md or the ticket, but could hurt a user. I tried them all.
- **A merge counts a haul twice if it was reported under both names.** Oak St had full cleanings 21 and 7 days ago, the second of 140 pieces, and Ann had reported those 140 on Oak Street too. The merge took the rate from 10 to 20, with no warning. The ticket's case 5 asks for that, but the confirmation could count such pairs.
- **A merge is refused if both blocks have "New bin" on the same day,** which is likely for a block that's listed twice. The leader has to delete one first. This is the open question in NOTES.md.
- **A crew whose leader has gone or been disabled can't protect itself.** With Lea disabled, a new account joined by the old link and reported 100,000 pieces. Only its author can delete that, and neither a volunteer nor an admin can replace the link or the leader. The link also goes on working after someone who knows it leaves.
- **A partial pickup later on the day of a full cleaning counts as if it came before.** After 28 pieces in 14 days, an evening pickup of 30 that left litter behind took the rate from 2 to 4.1, and the card showed a plain 0. On the day of the first full cleaning, such a pickup is in no rate.
- **A block that has never been fully cleaned is never "Long neglected",** and comes last under "Longest wait". Mine had only a partial pickup of 300, 200 days ago.
- **One day is enough for a rate.** Full cleanings 31 and 30 days ago, the second of 20 pieces, gave "Litters fast" and 600 pieces at the top of the list. The card doesn't say how little that rests on.
- **An old rate outlasts newer evidence after a street change.** A block's last two stretches, 35 days in all, ran at 30 a day after its bin was removed. It still showed 2 a day and 10 pieces. The card says "Still measuring", but the neighborhood's total doesn't.
- **"Delete all their reports" goes by a name and a count.** Ann deleted her one report and made another, and a request with the old count deleted the new one. Two volunteers named Ann differ only by their totals on the Crew screen, and not at all in the spreadsheet.
- **Three accounts can fill a neighborhood's 50,000 reports** in about a minute, and anyone with the link can make three accounts.

### What I tried
- Figures: 300 random blocks against a separate model in exact fractions, through 260 attempts at merging and three kills of the server. In Chromium, I checked 208 more blocks' cards, badges, chart lines and results against it. They included 1.65 beside a median of 1.1, 59 and 60 days, and falls of 0.5% and 99.5%.
- Merging: by a volunteer and an admin, repeated across a restart, three in a circle while reports arrived, and after a move of time zone. I merged 50,000 reports with the longest notes, and killed the server at six moments during or after that. It was always whole or not at all.
- The page: a merge while a report, a correction or a deletion was open, going back with a dialog open, a double click, and a changed report sent after a lost reply. Also a phone's width, a German browser, and 500 blocks with 50,000 reports, which opens in under 4 seconds.
- Input: odd names, numbers, dates and page sizes, every listed time zone, formulas in notes, and downloads by outsiders.
- Not tried: backing up and restoring, since `stet deploy docker` couldn't run with this copy of the toolchain, and mail through a real relay.
