# Reviews

## 2027-01-09, at b38d9c0

One small bug. I found no wrong score, rank or flag, no lost entry, and no leak of a plan.

### What I tried
- **The built server:** a stranger and each role asking for what isn't theirs, eight saves of one plot at once, repeated invitations, odd variety names in the spreadsheet, a kill and a restart, and a data file cut short, which stops it starting.
- **The page:** 16 ways of typing a weight, double presses, typing ahead on a slow line, going offline, reloads, two trials, and odd addresses. Entries, pickings and roles that changed while a form, a tick or a dialog was open. Random presses in each role, and flags at 320 to 850 px.
- **The largest trial,** with 14,400 entries waiting. The review, the field sheet and the rows each opened in under half a second, and one call approved them all as quickly.

### Bugs
1. **Two varieties in a trial can have what reads as the same name.** This is minor.
   - Input: in Add varieties, add `Blue Lake`, and then `Blue  Lake`, with two spaces. A no-break space, as in pasted text, gets through too.
   - Right answer: the second is refused, as `blue lake ` is. NOTES.md says that no two in a trial share a name.
   - What it did: it saved both. The ranking then had two varieties called "Blue Lake", drawn exactly alike, each with its own plots and rank. Once the harvest has an entry, neither can be renamed.

### For the owner to decide
The notes or the ticket allow each of these, but it could hurt someone. I saw each one.

1. **One slip in a picking that was opened by mistake can empty the final ranking.** Settle picking 1, open picking 2, enter one weight there, and send it back. The picking can't be removed now. The dialog for closing offers "Mark these lost", but no longer warns that this leaves those plots out of the final ranking. I marked them all lost and closed, and the ranking said "No plot could be scored", for good. The safe way out is to enter and approve 0 g for every plot, and that dialog doesn't say so. Should it keep its warning, and name that way?
2. **Assistants still get the flags that the ticket complained of** (the open question in NOTES.md). In the ticket's case 2, the breeder sees just 108 flagged. An assistant sees the sound 102 and 105 flagged as heavy, and nothing on 108. Those flags also hint at which plots have the early variety.
3. **An assistant seldom sees the flag on their own slip.** With case 1's first six weights in, saving 1,800 g for 107 flags it. But the sheet goes straight on to 108, and 107's tile shows no flag.
4. **A slip that's been sent back hides the next one.** In case 1, enter 9,000 g for 108, send it back, and enter 9,500 g for 105. Neither is flagged, and the sound 900 g in 102 is "Unusually light for its variety (others: 9,000 to 9,500 g)". Should a weight that's been sent back count?
5. **Reopening a loss doesn't bring back the weight that it replaced.** If the breeder marks an approved plot lost by mistake, its weight stays only in the history, and an assistant has to enter it again. The dialog says just "You can reopen it".
6. **The blind, and the bar on judging one's own variety, go by account.** A student with a variety was invited as an assistant at a second address. An assistant who was made a student could read the layout, and weighed in that trial once they were made an assistant again. And a breeder whom an earlier release promoted despite their variety could invite a second address as a breeder, and disable the first breeder.

## 2027-01-09, second review, at a1dc2b6

I found no new bug. I looked where the review above didn't. The code hasn't changed since, so its bug and its six points still stand.

### What I tried
All of it was on the built server, with the page in Chromium.
- **Accounts:** joining with an address that's invited, taken or disabled, used and withdrawn links, a class of 40 invitations, and two breeders demoting each other at once. Two people on one browser, with the Back button, and a session that ended over a typed weight.
- **Planning:** the dialogs, double presses and a slow line, 600 shuffles, and going back to planning under an assistant's open form. Two breeders editing, removing, shuffling, starting and deleting at once.
- **The review and the results:** ticks across pages, a row that moved under the pointer, sorting the ranking, each plot's working, the downloaded spreadsheet, and long names on a phone and in the print styles.
- **Running it:** an earlier release's data, a second server on one folder, changes of ADMIN_EMAIL, a mail relay that was down, and a save across a restart. With 1,465 plots, 8 pickings and 40 callers reading the results, each save took under a second.
- I didn't try out/backup, or a full disk.

### For the owner to decide
Nothing rules these out, but each could hurt someone. I saw each one.

1. **Losing its worst plots late in the season can make a variety win.** Plant standard, Ruby, Jade, Ruby, Jade, Ruby, Jade, standard, and approve 500, 200, 700, 250, 700, 900, 700 and 500 g. Ruby is last, at −250 g. In picking 2, lose 102 and 104, and approve 100 g for the rest. Once the trial closes, Ruby has "First place" at +400 g, from one plot. Only the table's "1 of 3" hints at it. Should the headline say so, or a rank need more plots?
2. **The harvest starts with no warning that a variety can't be scored.** Add a variety after laying out the rows, and press "Start the harvest" on the Varieties tab. The dialog doesn't mention it, nor a plot with no standard on one side. Only the Layout tab warns. After the first entry the layout can't be mended, and the trial can't be deleted.
3. **A correction takes the earlier note out of the review.** Enter 70 g with the note "Bag torn, a third spilled", and correct it to 700 g. The form starts empty, so the review shows 700 g with no note, and no sign of an earlier entry. The breeder has to open the plot's history to find it.
4. **An assistant can work out every standard plot of a shuffled trial.** README.md says that they may guess. With six varieties and the dialog's own numbers, 50 shuffles all put the standards in plots 1, 5 and 9 of each row.
5. **Similar names can't be told apart on a printed layout.** In a row of 13 plots, "Kentucky Wonder F5-1" and "Kentucky Wonder F5-2" both read "Kentucky Wonder F…". On paper only their colors differ, so someone who sows from it could swap them.
6. **A student can change the name that a closed trial credits.** Sam renamed his account "Professor Lee", and the final ranking then credited Ruby to that name.
7. **The spreadsheet alters names that look like numbers or dates.** Varieties `007` and `3-12` are written as `'007` and `'3-12`. That protects them from Excel, but they no longer match a list of seed lots.
