# Notes

## Rules that always hold

| Who | Sees | Does |
|-|-|-|
| Someone who has just joined | Nothing | Waits for a role |
| Student | Varieties, rows, approved weights, scores and ranking | Only looks |
| Field assistant | Plot numbers and what's been entered for them. Once the trial closes, all that a student sees | Enters weights, and reports lost plots |
| Breeder | Everything | Gives roles, plans trials, opens and removes pickings, approves or sends back entries, marks plots lost, closes trials |

1. Until a trial closes, the app tells an assistant nothing of what grows in any plot, or even which
   varieties are in it.
2. Only a field assistant enters a weight. A student never can, and nor can a breeder, who knows what
   grows where.
3. Only a breeder approves an entry or sends it back, and nobody approves a weight that they entered.
4. A weight counts only once it's approved, and then only a breeder can reopen it.
5. A plot's score is its weight minus the average of the nearest standard on each side, in its own row.
   Each of the three weights is a total over exactly the same pickings.
6. A lost plot is skipped, and never counts as zero, whether it's a new variety or the standard. A
   missing, unapproved or lost picking is never counted as zero, or left out of a total.
7. A plot without a usable standard on both sides in its row has no score.
8. Varieties are ranked by the middle (median) of their scores.
9. Only a breeder creates, plans, starts, closes or deletes a trial.
10. The varieties and the layout can't change once the harvest has started.
11. A trial closes only when every picking is settled: each plot has an approved weight or loss in
    it, or was lost earlier.
12. A closed trial never changes or reopens.
13. Everything that's entered or decided about a plot is kept, with who did it and when.
14. Nobody approves or overwrites an entry that has changed since they saw it.
15. Nobody with a variety in an open trial is made a breeder or an assistant, or changes anything in
    that trial.
16. An edit of a layout changes the row or plot that the breeder saw, or nothing.
17. Once someone has signed in, their role changes only from the one that the breeder saw.
18. A breeder can always tell which account made an entry or a decision.
19. Only a breeder sees other people's email addresses.
20. An entry or a decision lands in the picking that the person saw, or nowhere.
21. A harvest has 1 to 8 pickings. A breeder opens another only once the newest has an entry, and
    removes only the newest, while it has none. Picking 1 is never removed.
22. An approved loss loses the plot from that picking on. Its later pickings take no entry or
    decision, and what they already have counts for nothing unless the loss is reopened.
23. A student sees no unapproved weight in any picking, nor a total that has one.
24. A flag stops nothing, and changes no weight, score or rank.
25. A flag never compares a weight with one from another picking or another trial.
26. Before starting a harvest, the breeder sees the layout's warnings, and before closing, every
    variety without a final score. A press that meets a warning which its dialog hadn't shown is
   refused.
27. The review shows every note that was written on a waiting plot in that picking.
28. No variety or standard is given a name that another in its trial has.

## Other rules that you'd notice
- Plots are numbered by row: 101, 102, … and then 201, 202, … A trial has up to 60 varieties, and
  up to 30 rows of up to 60 plots.
- The layout and the rows show every plot's whole name, on as many lines as it needs. On upright A4
  paper 13 plots fit on a line, and a longer row goes on below.
- Each plot takes its own weight or loss in each picking, with its own history. Earlier pickings
  needn't be finished, and stay open. A trial that an earlier release saved has one picking.
- Weights are whole grams, from 0 to 100,000 in each picking. A weight of 0 is a real result, as when
  nothing is ripe, and counts.
- For opening and removing a picking, anything in a plot's history there is an entry, even the
  breeder's own mark of a loss, a slip that was sent back, or a weight that an earlier loss has set
  aside.
- "Spilled, mixed up or not picked" loses the plot from then on, like any other loss, since its total
  can't be known. The form warns of it.
- The breeder confirms opening or removing a picking. Each is offered only while it's allowed.
- A picking that's removed and opened again is a new one, and refuses what was typed for the old one.
- The field sheet starts on the newest picking, and then stays where it is, even through a reload. It
  says when there's a newer one. If its picking is removed, it says so in place of the form.
- The review lists the waiting entries of every picking. A plot's loss can be approved together with
  its entry in a later picking, which is then approved too, but counts only if the loss is reopened.
- Under a waiting entry's own note come the plot's earlier notes in that picking, newest first, each
  marked as earlier, with its weight or loss. On a phone or a tablet each entry is a card, so the
  review never scrolls sideways.
- Up to a picking, a plot is lost if it has an approved loss by then, has its total if every weight
  is approved, and otherwise waits. Later pickings make no difference.
- The results start on the latest picking that's settled along with all before it, or else on
  picking 1. They go back to that if the chosen picking is removed. A choice carries over between the
  ranking, the rows and the spreadsheet.
- In a trial with several pickings, the spreadsheet's weight is the total, and it has a column for
  each picking covered, even if that's only picking 1. A cell there is blank unless its weight is
  approved and comes before any approved loss.
- A gain is in grams, and not in percent.
- If the nearest standard is lost, the next one along the same row is used. If it just hasn't been
  approved yet, the plot waits for it, and isn't scored against a farther one meanwhile.
- Students see the results of approved weights before the trial closes, marked as provisional.
- One scored plot is enough for a variety to be ranked. The ranking shows how many each has.
- With an even number of scores, the middle is halfway between the two central ones. Nothing is rounded.
- Varieties with the same middle result share a rank (1, 1, 3). One with no score has no rank.
- An assistant's report of a lost plot needs approval, as a weight does.
- The breeder can mark any plot lost directly, even one that has a weight.
- Any assistant can correct an entry until it's approved. After 20 entries in a row for one plot in
  one picking, the breeder has to approve it or send it back, which allows 20 more.
- Once a weight or a loss is saved, the form is empty, even if there's no plot to go on to. After a
  refusal it keeps what was typed.
- The breeder sends an entry back with a reason from a fixed list, so that no remark can name a variety.
- Assistants see each other's weights and notes, and the trial's name and site, so the breeder
  should keep varieties out of those two.
- Flags go by each plot's latest weight in the picking, whether it's waiting, approved or sent back. A
  plot has none if its latest entry is a loss, or if it was lost earlier.
- A weight is compared with the other plots of its variety, in any row, that weigh over 0 g. The
  standard counts as a variety. With two or more of those, it's heavy if it's over twice the heaviest,
  and light if it's under half the lightest, as 0 g is. The flag gives their range, and no name.
- With fewer, a weight is flagged "for this picking" if it's over twice or under half the middle of
  the picking's weights above 0 g, its own included, once there are five. That never flags 0 g.
- Until the trial closes, an assistant gets that second comparison for every plot, so their flags can
  differ from the breeder's, and an early variety can look heavy to them. After that they're the same.
- Flags follow each entry and decision without a reload. The field sheet shows the open plot's flag.
- A shuffle puts the standards at both ends of each row and at even steps between, in the same places
  every time, since that makes the scores fairer. The breeder can move them by hand.
- Starting, closing and deleting a trial go ahead despite another breeder's change, except that a
  deletion stops at a new name or site, and starting or closing at a warning that its dialog hadn't
  shown yet.
- On any tab, the starting dialog names each variety that isn't planted, and each plot that lacks a
  standard on one side. After eight plots it counts the rest. The breeder can still start.
- Wherever the closing dialog offers to mark plots lost, it warns that they'll be left out of the
  final ranking, earlier weights and all, and that nothing to pick needs an approved 0 g. It suggests
  removing the picking only while that's allowed.
- Once everything is settled, that dialog names each variety with no score over all the pickings,
  even one that was never planted. The breeder can still close.
- The harvest can start once some new variety is planted between two standards.
- A trial can go back to planning until its first entry, and can be deleted only in planning.
- A variety can't be removed while it's planted.
- Two varieties, or a variety and the standard, that an earlier release let share a name can keep it,
  and their trial runs as usual. If either name is changed at all, it has to be to a free one.
- A variety can be credited only to a student. Until that trial closes, they can't be made a breeder
  or a field assistant, by a change of role or by a second invitation. Nor can their invitation be
  withdrawn, since they could then be invited afresh, but they can be disabled.
- Someone whom an earlier release made a breeder despite their variety keeps the role, and their
  earlier decisions stand. They can look at that trial and run the others, but can change nothing in
  it, and its screens say why. While it's being planned, another breeder can take their name off.
- Someone whom an earlier release made an assistant despite their variety keeps the role, but each
  new entry of theirs in that trial is refused, and they're told why. Entries that an earlier release
  let through can still be approved, with no warning.
- The breeder is warned before any other change of role that would spoil the blind. After that
  warning, someone with no variety may be made an assistant, even if they have seen a plan.
- People may share a name, and change theirs at any time. Every screen shows today's name. A breeder
  sees the email address with it in the review, each plot's history and the list of students to credit.
- Someone whose invitation is withdrawn keeps their name in any closed trial that credits them.
- Removing a plot or a row, or shuffling, numbers the plots afresh. A press on a row or a plot that
  was made before the screen had caught up is refused.
