# Notes

These rules add to the brief in SPEC.md and the limits in README.md.

## Rules that always hold
Who may see and do what:
- Someone outside a neighborhood's crew learns nothing of it, not even whether a haul has been reported. With its current invitation link they see its name and its leader's, and can join.
- Nobody gets into a crew without its current link, apart from whoever starts the neighborhood. Removing a volunteer replaces the link.
- A volunteer sees the neighborhood's blocks, street changes, reports and crew, reports their own pickups, and can leave.
- Only the author or the leader changes or deletes a report, and only while they're in the crew. Nobody reports in someone else's name, and a report's author never changes.
- Only the leader changes the neighborhood, its blocks and their street changes, merges blocks, sees or replaces the link, removes a volunteer, hands over the lead, or deletes all of a person's reports at once.
- A neighborhood always has one leader, who is in its crew. The lead is never handed to a disabled account.
- The site's staff and admins look after accounts, which gives them nothing in any neighborhood. So if a leader disappears or is disabled, volunteers can go on reporting, but nobody can take the lead or replace the link.

What's saved:
- No report or street change is added, corrected or moved with a day that hasn't come yet in the neighborhood.
- No report or street change is added or moved to a retired block. Those that it has can still be corrected and deleted.
- Every report and street change is on a block of its own neighborhood. A block that has reports is never deleted, and one that's deleted takes its street changes with it.
- A block never has two street changes on one day.
- No block is added or renamed to a blank name, or to one that another block in its neighborhood has. Blocks that were already saved with such names can still be used, edited, renamed and merged.
- No request passes a limit in README.md's table, even when two arrive at once. Its refusal says which limit, and correcting and deleting still work at one.
- Deleting all of a person's reports touches no street change, and no report of another author or another neighborhood.
- A merge joins two different blocks of one neighborhood, and happens whole or not at all. It loses no report or street change, and changes no other block and nobody's totals. If it would break a rule above, it's refused, and says what to do first.

Figures:
- A *stretch* runs from one full cleaning of a block through the next. The block's street changes cut its history into *periods*.
- A stretch is before a street change if it ends on or before that date, and after it if it starts on or after that date. So it counts whole in exactly one period, or in none if a street change falls strictly inside it.
- A period is *measured* once its stretches cover at least 14 days. Its rate is their pieces over their days.
- A block's rate is that of its latest measured period. If none is measured, or the block has no street change, it pools all of its stretches: all their pieces over all their days.
- A block's reports for one day count as one pickup, which is a full cleaning if any of them says so. Nothing collected on or before the day of the first full cleaning is in a rate.
- A block has a rate and an estimate just when it has been fully cleaned on two different days, whatever its street changes.
- An estimate is never below zero, and is zero on the day of a full cleaning. It's never a plain 0 if there has been a partial pickup since that day.

The page:
- Once the server has said that a report is saved, the page never says that it may not be.
- A tap outside a form never discards what was entered. Cancel and Escape close it without saving.
- At any width from 320 pixels up, no allowed name, label or note makes a screen or a form wider than the window, or puts the tabs, the account menu or a form's buttons out of reach.

## Other rules that a user would notice
Neighborhoods and crews:
- Anyone with an account can start a neighborhood, and leads it until they hand it to someone in its crew. It can only be deleted while it has no blocks and no volunteers.
- Leaving or handing over doesn't replace the link, so whoever has it can still join or pass it on.
- Two people in a crew may have the same name.
- The reports of someone who leaves or is removed stay under their name, and count toward their limit. The leader's Crew screen lists that person while they have any.
- Before deleting all of someone's reports, which may be their own, the leader confirms the name and the count. If the count has changed since it was shown, nothing is deleted, and they're asked again.
- Anyone in the crew can download its reports and its street changes as spreadsheets.
- Long names, labels and notes wrap, and all of a block's note is on its screen. The top bar shortens names instead, and under 960 pixels it shows a person's initials without their name.

Days:
- "Today" is the date in the neighborhood's time zone, which the leader sets. A report or a street change is dated in 2000 or later.
- Moving the time zone west can leave either one ahead of today. Until its day comes, a full cleaning counts as today's, a partial pickup after it isn't taken off the estimate, and a street change counts and is marked at today on the charts.

Blocks:
- Blocks' names are compared without the invisible characters that Unicode calls default ignorable. I, ı, İ and i are one letter, and other accents make a difference. A name is saved with single spaces, and none at its ends.
- A block's name is blank if it has nothing but spaces and those invisible characters. In a list of new blocks, such a line is skipped. Only a block's name counts as blank that way, so a neighborhood's name, a person's name or a label can be U+200E alone.
- A retired block is left out of the neighborhood's figures.
- A merge moves all of a block's reports and street changes to the kept block, and deletes the first, which may be retired. The kept block keeps its own name and note, and its figures are as if everything had been recorded there. What moves changes only its block, though a moved report counts as corrected by the leader.
- A merge that would be refused says why at once. Otherwise its confirmation names both blocks, counts what will move, and says that it can't be undone. Whatever arrives while that's open moves too, but if either block is edited, retired, brought back or deleted meanwhile, the merge is refused.

Reports:
- A report has 0 to 100,000 pieces. Zero is only for a block that was found clean, and counts as a full cleaning.
- A new report with the same block, date and pieces as a saved one, by anyone, full or partial, is only saved once the person confirms it, and then both count. The question names the authors of the latest ten such reports, and backing out keeps what was typed. Nobody is asked about zero pieces, on a correction, or about a report that would be refused anyway.
- A report that was last corrected by someone other than its author says by whom.
- A search of the reports has up to 300 characters.

Estimates, labels and charts:
- Today's estimate is the rate times the days since the last full cleaning, less the partial pickups since, rounded to a whole piece. That's so even if the rate's period ended at an earlier cleaning.
- If a partial pickup finds more than was estimated, the estimate falls to zero and grows again from that day. The pickup is in no rate until the next full cleaning.
- An estimate is a floor when some day after the last full cleaning, through today, had a partial pickup and ended with an estimate of 0, as rounded. It's written as "0+" or "6+", with the label "Likely more", and the block's screen says why. A total that includes one begins "At least".
- A block "Litters fast" if its rate is at least one and a half times the median of the neighborhood's active blocks, and at least one piece a day. That goes by the exact rates, and not the rounded ones that are shown.
- A block is "Long neglected" from 60 days after its last full cleaning. One that has never been fully cleaned isn't, and comes last under "Longest wait".
- A chart drops by each day's haul, and to zero at a full cleaning. A partial pickup leaves what had fallen at its stretch's own rate, less what had been picked up, and never less than zero. After the last full cleaning, it leaves that day's estimate.
- The neighborhood's small charts cover 150 days on one scale. A first full cleaning's haul doesn't set that scale, and shows its number if it's off the top.

Street changes:
- A street change has a label of 1 to 80 characters, not blank. Only a merge moves it to another block.
- A block that has a rate and a street change says "Still measuring" while its last period isn't measured, even if it's retired. Its screen says which full cleanings are needed.
- A street change compares the periods just before and just after it. Its result is the first that fits: "Not enough cleanings" if either isn't measured, "Up from 0" if only the earlier rate is zero, "About the same" if both are zero or the percentage rounds to 0, and otherwise "Down 80%" or "Up 25%".
- That percentage is of the earlier rate, from the exact rates. Its size is rounded to a whole number, halves up, so a fall of 99.5% reads "Down 100%".
- The list of street changes is newest first, then by block name, and marks retired blocks. In its spreadsheet, a period that isn't measured has its pieces and days, and a blank rate.
