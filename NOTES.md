# Notes

## Open questions
The brief leaves these open. Each says what the app does today.

- **May someone who has seen an open plan be made an assistant?** Yes, after a warning, unless they
  have a variety. It could be refused while any trial is open.
- **Should a shuffle hide where the standards are?** It doesn't. They're at both ends of each row and
  at even steps between, in the same places every time, so an assistant can work them out. The inner
  ones could be placed by chance, at the cost of uneven gaps. The breeder can move them by hand.
- **Should starting, closing or deleting a trial stop if another breeder has just changed it?** They
  go ahead, except that a deletion stops at a new name or site. Each could ask for another look.
- **Is a gain in grams or in percent?** Grams: the plot's weight minus the average of its two
  standards. A percentage has no answer when both standards yield nothing.
- **What if the nearest standard is lost?** It's skipped, and the next one along the same row is used.
- **What if the nearest standard just hasn't been approved yet?** The plot waits for it. It isn't
  scored against a farther one meanwhile, since that score would be wrong.
- **Do students see results before the trial closes?** Yes, from approved weights, marked as
  provisional. The app can't stop a student from telling an assistant what grows where.
- **May the breeder enter weights?** No, since the breeder knows what grows where.
- **Is there a least number of scored plots to be ranked?** One is enough. The ranking shows how
  many each variety has.
- **What about someone whom an earlier release made an assistant despite their variety?** They keep
  the role, but every entry of theirs in that trial is refused, and they're told why. Entries that
  they've already made stand, and can be approved with no warning, so the breeder should look at
  those and send them back. Approving them could be refused instead.

## Rules that always hold

| Who | Sees | Does |
|-|-|-|
| Someone who has just joined | Nothing | Waits for a role |
| Student | Varieties, rows, approved weights, scores and ranking | Only looks |
| Field assistant | Plot numbers and what's been entered for them. Once the trial closes, all that a student sees | Enters weights, and reports lost plots |
| Breeder | Everything | Gives roles, plans trials, approves or sends back entries, marks plots lost, closes trials |

1. Until a trial closes, an assistant can't learn what grows in any plot, or even which varieties are in it.
2. Only a field assistant enters a weight. A student never can.
3. Only a breeder approves an entry or sends it back, and nobody approves a weight that they entered.
4. A weight counts only once it's approved, and then only a breeder can reopen it.
5. A plot's score is its weight minus the average of the nearest standard on each side, in its own row.
6. A lost plot is skipped, and never counts as zero, whether it's a new variety or the standard.
7. A plot without a usable standard on both sides in its row has no score.
8. Varieties are ranked by the middle (median) of their scores.
9. Only a breeder creates, plans, starts, closes or deletes a trial.
10. The varieties and the layout can't change once the harvest has started.
11. A trial closes only when every plot has an approved weight or is marked lost.
12. A closed trial never changes or reopens.
13. Everything that's entered or decided about a plot is kept, with who did it and when.
14. Nobody approves or overwrites an entry that has changed since they saw it.
15. Nobody with a variety in an open trial is made a breeder or an assistant, or changes anything in
    that trial.
16. An edit of a layout changes the row or plot that the breeder saw, or nothing.
17. Once someone has signed in, their role changes only from the one that the breeder saw.
18. A breeder can always tell which account made an entry or a decision.
19. Only a breeder sees other people's email addresses.

## Other rules that you'd notice
- Plots are numbered by row: 101, 102, … and then 201, 202, … A trial has up to 60 varieties, and
  up to 30 rows of up to 60 plots.
- Weights are whole grams, from 0 to 100,000. A weight of 0 is a real result, and counts.
- With an even number of scores, the middle is halfway between the two central ones. Nothing is rounded.
- Varieties with the same middle result share a rank (1, 1, 3). One with no score has no rank.
- An assistant's report of a lost plot needs approval, as a weight does.
- The breeder can mark any plot lost directly, even one that has a weight.
- Any assistant can correct an entry until it's approved. After 20 entries in a row for one plot, the
  breeder has to approve it or send it back, which allows 20 more.
- Once a weight or a loss is saved, the form is empty, even if there's no plot to go on to. After a
  refusal it keeps what was typed.
- The breeder sends an entry back with a reason from a fixed list, so that no remark can name a variety.
- Assistants see each other's weights and notes, and the trial's name and site, so the breeder
  should keep varieties out of those two.
- A weight is flagged if it's over twice or under half the trial's middle weight, once five plots
  have been weighed. A flag stops nothing.
- The harvest can start once some new variety is planted between two standards.
- A trial can go back to planning until its first entry, and can be deleted only in planning.
- A variety can't be removed while it's planted, and no two in a trial share a name.
- A variety can be credited only to a student. Until that trial closes, they can't be made a breeder
  or a field assistant, by a change of role or by a second invitation. Nor can their invitation be
  withdrawn, since they could then be invited afresh, but they can be disabled.
- Someone whom an earlier release made a breeder despite their variety keeps the role, and their
  earlier decisions stand. They can look at that trial and run the others, but can change nothing in
  it, and its screens say why. While it's being planned, another breeder can take their name off.
- The breeder is warned before any other change of role that would spoil the blind.
- People may share a name, and change theirs at any time. Every screen shows today's name. A breeder
  sees the email address with it in the review, each plot's history and the list of students to credit.
- Someone whose invitation is withdrawn keeps their name in any closed trial that credits them.
- Removing a plot or a row, or shuffling, numbers the plots afresh. A press on a row or a plot that
  was made before the screen had caught up is refused.
