# Notes

## Open questions
- Should a neighborhood's name, a person's name or a street change's label also count as blank if it has only invisible characters, such as U+200E? The rule was given for blocks, so for now those are still accepted.

## Rules that always hold
Who may see and do what:
- Someone outside a neighborhood's crew sees nothing of it. With its current invitation link they see its name and its leader's, and can join.
- An outsider who sends a report gets the same refusal whether or not it repeats a saved haul.
- Nobody gets into a crew without its current link, apart from whoever starts the neighborhood.
- Removing a volunteer replaces the invitation link, so that they can't come back by the old one.
- A volunteer sees the neighborhood's blocks, street changes, reports and crew, reports their own pickups, and can leave.
- Only the leader changes the neighborhood and its blocks, sees or replaces the invitation link, removes a volunteer, or hands over the lead.
- Only the leader adds, corrects or deletes a street change, whoever added it.
- The site's staff and admins look after accounts. That gives them nothing in any neighborhood.
- No admin can replace a leader. If one disappears or is disabled, volunteers can go on reporting, but nobody can take the lead or replace the link.

Reports:
- Only the author or the leader can change or delete a report.
- Only the leader deletes all of a person's reports at once, and that changes no report of another author or another neighborhood.
- Nobody reports in someone else's name, and a correction never changes the author.
- Nobody reports a pickup for a day that hasn't come yet in the neighborhood.
- Once the server has said that a report is saved, the page never says that it may not be.
- Every report is for a block of its own neighborhood, so a block that has reports is never deleted.
- A neighborhood always has one leader, who is in its crew. The lead is never handed to a disabled account.

Block names:
- No block is added or renamed to a blank name, or to one that another block in its neighborhood has.
- Blocks that were already saved with such names are kept with their reports, and can be used, edited, renamed and merged.

Street changes:
- A block has at most 20, and one a day, even when two arrive at once.
- Nobody adds or corrects one to a day that hasn't come yet in the neighborhood.
- A retired block takes no new ones. Its own can be corrected and deleted.
- They don't stop a block from being deleted, and go with it unless it's merged. Deleting reports deletes none of them.
- They never alter a report or take away a block's rate.

Merging blocks:
- Only the leader merges blocks, and only two different ones in their own neighborhood.
- A merge happens whole or not at all. It loses no report or street change, and leaves the totals on the Crew screen and every other block's records as they were.
- A merge is no exception to any other rule. It's refused, and says what to do first, if it would:
  - give the kept block more than 20 street changes, or two on one day, even with the same label;
  - move a report or a street change to a retired block;
  - move a report or a street change that a new time zone has left ahead of today.

Limits:
- No request takes an account past 20,000 saved reports over all neighborhoods, or past leading 10 neighborhoods, even when two arrive at once.
- Nor does any take a neighborhood past 50,000 reports or 500 blocks, counting retired ones.
- A request that would pass a limit saves nothing, and its refusal says which limit.
- Correcting and deleting work at a limit, and deleting makes room. Data that's already over a limit still opens, and is kept.

The page:
- A tap outside a form never discards what was entered. Cancel and Escape close it without saving.
- At any width from 320 pixels up, no allowed name, label or note makes a screen or a form wider than the window, or puts the tabs, the account menu or a form's buttons out of reach.

Figures:
- A rate counts everything collected after one full cleaning through the next, including partial pickups.
- A block's street changes cut its history into periods. A stretch is before a change if it ends on or before that date, and after it if it starts on or after that date.
- Every stretch counts whole in exactly one period, or in none if a street change falls strictly inside it.
- A period is measured once its stretches cover at least 14 days. Its rate is their pieces over their days.
- A block's rate is that of its latest measured period. If none is measured, or the block has no street change, it pools all of its stretches: all their pieces over all their days.
- Reports have no time of day. A block's reports for one day count as one pickup, which is a full cleaning if any of them says so.
- A block's first full cleaning only starts the clock. Nothing collected on or before that day is in a rate.
- A block has no rate and no estimate until it has been fully cleaned on two different days.
- An estimate is never below zero, and is zero on the day of a full cleaning.
- A block that has had a partial pickup since the day of its last full cleaning never shows a plain 0. Marking a floor changes no rate or estimate.

## Other rules that a user would notice
- Today's estimate is the rate times the days since the last full cleaning, less the partial pickups since, rounded to a whole piece. That's so even if the rate's period ended at an earlier cleaning.
- If a partial pickup finds more than was estimated, the estimate falls to zero and grows again from that day. The pickup is in no rate until the next full cleaning.
- An estimate is a floor when some day after the last full cleaning, through today, had a partial pickup and ended with an estimate of 0, as rounded. It's written as "0+" or "6+", with the label "Likely more", and the block's screen says why. A total that includes one begins "At least". Blocks are still ordered by the number alone.
- "Today" is the date in the neighborhood's time zone, which the leader sets.
- Moving the time zone west can leave a report ahead of today. Until its day comes, a full cleaning counts as today's, a partial pickup after it isn't taken off the estimate, and a correction has to give a day that has come.
- A block "litters fast" if its rate is at least one and a half times the median of the neighborhood's active blocks, and at least one piece a day. That goes by the exact rates, and not the rounded ones that are shown.
- A block is "long neglected" from 60 days after its last full cleaning.
- The neighborhood's small charts cover 150 days on one scale. A first full cleaning's haul doesn't set that scale, and shows its number if it's off the top.
- Long names, labels and notes wrap, and all of a block's note is on its screen. The top bar shortens names instead, and under 960 pixels it shows a person's initials without their name.
- A search of the reports has up to 300 characters.
- Anyone in the crew can download all of its reports as a spreadsheet.
- A report has 0 to 100,000 pieces, and a date in 2000 or later. Zero is only for a block that was found clean, and counts as a full cleaning.
- A new report with the same block, date and pieces as a saved one, by anyone, full or partial, is only saved once the person confirms it, and then both count. If they back out, the form keeps what they typed. Nobody is asked about zero pieces, on a correction, or about a report that would be refused anyway.
- That question says who reported the other. If there are several, it names the authors of the latest ten.
- A report that was last corrected by someone other than its author says by whom.
- Blocks' names are compared without their capitals, extra spaces, or the invisible characters that Unicode calls default ignorable. I, ı, İ and i are one letter, and other accents make a difference. A name is saved with single spaces.
- A block's name is blank if it has nothing but spaces and those invisible characters. In a list of new blocks, such a line is skipped.
- A retired block keeps its reports, which can still be corrected. It takes no new ones, and is left out of the neighborhood's figures.
- Whoever starts a neighborhood leads it, until they hand it to someone in its crew. Anyone with an account can start one.
- Two people in a crew may have the same name.
- Someone who leaves or is removed can no longer see or change their reports, which stay under their name.
- Leaving or handing over doesn't replace the link, so whoever has it can still join or pass it on.
- A neighborhood can only be deleted while it has no blocks and no volunteers.
- Reports count toward their author's limit even in a neighborhood that they've left.
- On the Crew screen, the leader can delete all of anyone's reports in that neighborhood, even their own. Whoever has left or been removed is listed there for the leader while they still have reports.
- That confirmation gives the name and the count. If the count has changed since it was shown, nothing is deleted, and the leader is asked again.
- A street change has a label of 1 to 80 characters, not blank, and a date in 2000 or later. Only a merge moves it to another block.
- One that a move of time zone leaves ahead of today still counts, and is marked at today on the charts. As with a report, a correction has to give a day that has come.
- A block that has a rate and a street change says "Still measuring" while its last period isn't measured, even if it's retired. Its screen says which full cleanings are needed.
- A street change compares the periods just before and just after it. Its result is the first that fits: "Not enough cleanings" if either isn't measured, "Up from 0" if only the earlier rate is zero, "About the same" if both are zero or the percentage rounds to 0, and otherwise "Down 80%" or "Up 25%".
- That percentage is of the earlier rate, from the exact rates. Its size is rounded to a whole number, halves up, so a fall of 99.5% reads "Down 100%".
- The list of street changes is newest first, then by block name, and marks retired blocks. Anyone in the crew can download it as a spreadsheet, in which a period that isn't measured has its pieces and days, and a blank rate.
- A merge moves all of a block's reports and street changes to the kept block, and deletes the first, which may be retired. That frees its name and its place. The kept block keeps its own name and note, and its figures are as if everything had been recorded there.
- A moved report changes only its block, and counts as corrected by the leader. Nobody is asked about a repeated haul. A moved street change keeps its label and date.
- A merge's confirmation names both blocks, counts what will move, and says that it can't be undone. Whatever arrives while it's open moves too. If either block is edited, retired, brought back or deleted meanwhile, the merge is refused.
- A merge that would be refused anyway says why before it asks for confirmation.
