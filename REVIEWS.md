# Reviews

## 2027-01-09, at b38d9c0

One small bug. I found no wrong score, rank or flag, no lost entry, and no leak of a plan.

### What I tried
- **The built server:** a stranger and each role asking for what isn't theirs, eight saves of one plot at once, repeated invitations, odd variety names in the spreadsheet, a kill and a restart, and a data file cut short, which stops it starting.
- **The page:** 16 ways of typing a weight, double presses, typing ahead on a slow line, going offline, reloads, two trials, and odd addresses. Entries, pickings and roles that changed while a form, a tick or a dialog was open. Random presses in each role, and flags at 320 to 850 px.
- **The largest trial,** with 14,400 entries waiting. The review, the field sheet and the rows each opened in under half a second, and one call approved them all as quickly.

### Bugs
1. **Two varieties in a trial can have what reads as the same name.** This is minor.
   - Input: in Add varieties, add `Blue Lake`, and then `Blue  Lake`, with two spaces. A no-break space, as in pasted text, gets through too.
   - Right answer: the second is refused, as `blue lake ` is. NOTES.md says that no two in a trial share a name.
   - What it did: it saved both. The ranking then had two varieties called "Blue Lake", drawn exactly alike, each with its own plots and rank. Once the harvest has an entry, neither can be renamed.

### For the owner to decide
The notes or the ticket allow each of these, but it could hurt someone. I saw each one.

1. **One slip in a picking that was opened by mistake can empty the final ranking.** Settle picking 1, open picking 2, enter one weight there, and send it back. The picking can't be removed now. The dialog for closing offers "Mark these lost", but no longer warns that this leaves those plots out of the final ranking. I marked them all lost and closed, and the ranking said "No plot could be scored", for good. The safe way out is to enter and approve 0 g for every plot, and that dialog doesn't say so. Should it keep its warning, and name that way?
2. **Assistants still get the flags that the ticket complained of** (the open question in NOTES.md). In the ticket's case 2, the breeder sees just 108 flagged. An assistant sees the sound 102 and 105 flagged as heavy, and nothing on 108. Those flags also hint at which plots have the early variety.
3. **An assistant seldom sees the flag on their own slip.** With case 1's first six weights in, saving 1,800 g for 107 flags it. But the sheet goes straight on to 108, and 107's tile shows no flag.
4. **A slip that's been sent back hides the next one.** In case 1, enter 9,000 g for 108, send it back, and enter 9,500 g for 105. Neither is flagged, and the sound 900 g in 102 is "Unusually light for its variety (others: 9,000 to 9,500 g)". Should a weight that's been sent back count?
5. **Reopening a loss doesn't bring back the weight that it replaced.** If the breeder marks an approved plot lost by mistake, its weight stays only in the history, and an assistant has to enter it again. The dialog says just "You can reopen it".
6. **The blind, and the bar on judging one's own variety, go by account.** A student with a variety was invited as an assistant at a second address. An assistant who was made a student could read the layout, and weighed in that trial once they were made an assistant again. And a breeder whom an earlier release promoted despite their variety could invite a second address as a breeder, and disable the first breeder.
