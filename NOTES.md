# Notes

## Rules that always hold

| Who | Sees | Does |
|-|-|-|
| Someone who has just joined | Nothing | Waits for a role |
| Student | Varieties, rows, approved weights, scores and ranking | Only looks |
| Field assistant | Plot numbers and what's been entered for them. Once the trial closes, all that a student sees | Enters weights, and reports lost plots |
| Breeder | Everything | Gives roles, plans trials, opens and removes pickings, approves or sends back entries, marks plots lost, closes trials |

1. Until a trial closes, the app tells an assistant nothing of what grows in any plot, or even which
   varieties are in it.
2. A student sees no unapproved weight in any picking, nor a total that has one.
3. Only a breeder sees other people's email addresses, and can always tell which account made an
   entry or a decision.
4. Only a field assistant enters a weight. A student never can, and nor can a breeder, who knows what
   grows where.
5. A weight counts only once it's approved. Only a breeder approves, sends back or reopens an entry,
   and nobody approves a weight that they entered.
6. Everything that's entered or decided about a plot is kept, with who did it and when. The review
   shows every note that was written on a waiting plot in that picking.
7. Nobody with a variety in an open trial is made a breeder or an assistant, or changes anything in
   that trial.
8. A change lands on what the person saw, or nowhere. That goes for the entry and the picking that
   they enter or decide on, the row or plot of a layout, and the role of anyone who has signed in.
9. Only a breeder creates, plans, starts, closes or deletes a trial. The varieties and the layout
   can't change once the harvest has started, and a closed trial never changes or reopens.
10. No variety or standard is given a name that another in its trial has.
11. A harvest has 1 to 8 pickings. A breeder opens another only once the newest has an entry, and
    removes only the newest, while it has none. Picking 1 is never removed.
12. A trial closes only when every picking is settled: each plot has an approved weight or loss in
    it, or was lost earlier.
13. Before starting, the breeder sees the layout's warnings, and before closing, every variety without
    a final score. They can go ahead despite those, or another breeder's change. But a press is
    refused if it meets a warning that its dialog hadn't shown.
14. A plot's score is its weight minus the average of the nearest usable standard on each side, in its
    own row, and without both it has none. The three weights are totals over exactly the same
    pickings. Varieties are ranked by the middle (median) of their scores.
15. An approved loss loses a plot from that picking on, whether it has a new variety or the standard.
    The plot is skipped, and its later pickings take no entry or decision. What they already have
    counts for nothing unless the loss is reopened.
16. A missing, unapproved or lost weight is never counted as zero, or left out of a total.
17. A flag stops nothing, and changes no weight, score or rank. It never compares a weight with one
    from another picking or another trial.

## Other rules that you'd notice

### People
- A variety can be credited only to a student. Until that trial closes, their invitation can't be
  withdrawn, since they could then be invited afresh, but they can be disabled.
- The breeder is warned before a change of role that would spoil the blind. After that, someone with
  no variety may be made an assistant, even if they have seen a plan.
- People may share a name, and change theirs at any time. Every screen shows today's name, even in a
  closed trial, and even once an invitation is withdrawn. A breeder sees the email address with it in
  the review, each plot's history and the list of students to credit.

### Planning
- Plots are numbered by row: 101, 102, … and then 201, 202, … Removing a plot or a row, or shuffling,
  numbers them afresh, and a press that was made before the screen had caught up is refused.
- A shuffle puts the standards at both ends of each row and at even steps between, since that makes
  the scores fairer. The breeder can move them by hand.
- The layout and the rows show every plot's whole name. On upright A4 paper 13 plots fit on a line,
  and a longer row goes on below.
- A variety can't be removed while it's planted.
- A trial can be deleted only in planning, and not if its name or site has changed since the breeder
  saw it.
- Assistants see the trial's name and site, so the breeder should keep varieties out of those.

### Starting and closing
- The harvest can start once some new variety is planted between two standards, and can go back to
  planning until its first entry.
- The starting dialog names each variety that isn't planted, and each plot that lacks a standard on
  one side. After eight plots it counts the rest.
- Wherever the closing dialog offers to mark plots lost, it warns that they'll be left out of the
  final ranking, earlier weights and all, and that nothing to pick needs an approved 0 g. It suggests
  removing the picking while that's allowed. Once all is settled, it names each variety with no score
  over all the pickings, even one that was never planted.

### Pickings
- Each plot takes its own weight or loss in each picking, with its own history. Earlier pickings
  needn't be finished, and stay open.
- The breeder confirms opening or removing a picking, and each is offered only while it's allowed.
  For that, anything in a plot's history there is an entry, even the breeder's own mark of a loss, a
  slip that was sent back, or a weight that an earlier loss has set aside.
- The field sheet starts on the newest picking, and then stays where it is, even through a reload. It
  says when there's a newer one. If its picking is removed, it says so in place of the form. A picking
  that's opened again is a new one, and refuses what was typed for the old one.

### Entries and losses
- A weight of 0 g is a real result, as when nothing is ripe, and counts.
- Assistants see each other's weights and notes, and any of them can correct an entry until it's
  approved. After 20 entries in a row for one plot in one picking, the breeder has to approve it or
  send it back, which allows 20 more.
- Once an entry is saved, the form is empty, even if there's no plot to go on to. After a refusal it
  keeps what was typed.
- The review lists the waiting entries of every picking. Under an entry's own note come the plot's
  earlier ones, newest first, each marked as earlier, with its weight or loss. On a phone or a tablet
  each entry is a card, so the review never scrolls sideways.
- The breeder sends an entry back with a reason from a fixed list, so that no remark can name a variety.
- An assistant's report of a loss needs approval, as a weight does. The breeder can mark any plot lost
  directly, even one that has a weight, and reopening the loss doesn't bring that weight back. Every
  cause loses the plot from then on, even "Spilled, mixed up or not picked", and the form warns of it.
- A loss can be approved together with its plot's entry in a later picking, which is then approved
  too, but counts only if the loss is reopened.

### Flags
- Flags go by each plot's latest weight in the picking, whether it's waiting, approved or sent back.
  A plot has none if its latest entry is a loss, or if it was lost earlier. The review and the field
  sheet's open plot show them, and follow each change without a reload.
- A weight is compared with the other plots of its variety, in any row, that weigh over 0 g. The
  standard counts as a variety. With two or more of those, it's heavy if it's over twice the heaviest,
  and light if it's under half the lightest, as 0 g is. The flag gives their range, and no name.
- With fewer, and always for an assistant until the trial closes, a weight is flagged "for this
  picking" if it's over twice or under half the middle of the picking's weights above 0 g, its own
  included, once there are five. That never flags 0 g. So an assistant's flags can differ from the
  breeder's, and an early variety can look heavy to them.

### Results
- Students see the results of approved weights before the trial closes, marked as provisional.
- The results start on the latest picking that's settled along with all before it, or else on
  picking 1. They go back to that if the chosen picking is removed. A choice carries over between the
  ranking, the rows and the spreadsheet.
- Up to a picking, a plot is lost if it has an approved loss by then, has its total if every weight
  is approved, and otherwise waits. Later pickings make no difference.
- If the nearest standard is lost, the next one along the row is used. If it just hasn't been approved
  yet, the plot waits for it, and isn't scored against a farther one meanwhile.
- With an even number of scores, the middle is halfway between the two central ones, and nothing is
  rounded. Varieties with the same middle share a rank (1, 1, 3), and one with no score has no rank.
- In a trial with several pickings, the spreadsheet's weight is the total, and it has a column for
  each picking covered, even if that's only picking 1. A cell there is blank unless its weight is
  approved and comes before any approved loss.

### Data from an earlier release
- A trial from before there were pickings has one picking.
- Two varieties, or a variety and the standard, that already share a name can keep it, and their trial
  runs as usual. If either name is changed at all, it has to be to a free one.
- Someone who was made a breeder or an assistant despite their variety keeps the role, but each change
  of theirs in that trial is refused, and they're told why. A breeder can still look at it and run the
  others, and while it's being planned, another breeder can take their name off. Their earlier
  decisions stand, and their earlier entries can still be approved, with no warning.
