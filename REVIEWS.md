# Reviews

## 2027-01-09, at 83f3e95

I drove the built page in Chromium, with real keys and clicks. I tried odd figures and names, rounds
with edge stitches, flags, the smallest and largest heads, and 150 rounds of 100 cells in 12 sizes,
where the slowest step took about 4 seconds. I tried sorting, edits and Undo partway through Knit
along, two tabs, a link that's cut short, sharing from a subfolder, printing in dark mode, a
rollback, and killing the browser. I saw no wrong count, flag or instruction.

### Bugs

Both need a browser that's killed soon after some work. I sent SIGKILL to all of Chromium's
processes, and started it again on the same profile. The first 10-second wait matters: without it,
neither bug showed.

**1. A link that's opened just after a crash says that its hat was saved, and the hat is lost.**

- Input: in a new profile, go to Knit along and press Round done. Wait 10 seconds, press it again,
  and kill the browser 2 seconds later. Start it on a link to a hat that it doesn't have, "Sent".
- Right answer: "Sent" opens, and is in My hats beside the others. The page says that it is, and
  README.md says that saved hats aren't lost unasked.
- What it did: it said "“Sent” is now among your hats", and showed Little Hearts. My hats had only
  the four examples, after a reload too, and the link was gone from the address bar. She has to find
  the link again. The work from before the crash was kept.
- It did the same when killed 15 or 40 seconds after the last press, and was right at 70.

**2. After a crash, the page opens in an earlier size or hat, with no warning.**

- Input: in a new profile, go to Knit along and press Round done, in 32 weeks. Wait 10 seconds, choose
  24 weeks, and press Round done 7 times. Kill the browser 2 or 15 seconds later, open the page, and
  go to Knit along.
- Right answer: "7 of 39 rounds done, in size 24 weeks", with "[k2, k3 CC, k3] 8 times". README.md
  says that a new tab starts from the hat that was last opened, and the size that was last worked in.
- What it did: "1 of 51 rounds done, in size 32 weeks", with "[k1, p1] 40 times". A reload then gave
  the right size and place, so nothing was lost, though it looks as if her rounds were.
- With a new hat started and knitted in place of 24 weeks, it opened Little Hearts.

### For the owner to decide

README.md names or allows each of these, and each could hurt someone. The hats have the usual gauge
and sizes.

- **A hat that can't go on may be "Good".** Take a brim of 4 rounds of `[kkkkkkkk]`, a body of one
  more, and a crown of `[////]` and 24 rounds of `[kkkk]`. In 32 weeks, its top half is 5 in around
  for a head of 11.5 in, and every size is Good. With no body, a brim that halves in round 3 of 48 is
  Good in three sizes. The last ticket chose to leave both as they are.
- **So may a hat that's far too wide above its edge.** With a brim that ends in `[vvvvvvvv]` and a
  body of 16 knits, 32 weeks is 20 in around from round 3 up. It shows "10.00 in" and Good.
- **A removed round can be gone for good, with no question.** Remove one, open another hat, and come
  back: Undo is disabled.
- **A figure that's typed and not entered is lost at a reload.** A head typed as 9 came back as 8.50.
- **Commas in names blur a pattern's list of sizes.** Three sizes read "Sizes: Micro, 1-2 lb (Small
  (3 lb), Big, 5 lb)." A knitter who counts along that may take the wrong figure.
- **Two tabs that save at the same moment lose work silently, even in different hats.** Two tabs each
  pressed Round done 20 times, on the same timer, and 20 of the 40 were kept. One person is unlikely
  to manage that.
- **A rollback to the first release hides newer hats, and a hat made there is missing once the
  rollback ends.** Going back to before there were ticks, and saving, ticks every size again.

## 2027-01-09, a second look, at ef8b8d1

The code is the same as above, so I looked elsewhere, again in Chromium with real keys, clicks and
taps. I tried Ctrl+Z inside fields, double clicks, a click straight after typing, the browser's Back
and Forward, a frozen tab, blocked storage, saved text that's cut short, 100 hats, odd links, a link
that arrives during a question, a two-page printout, phones held either way, and high contrast. A
separate model read the copied patterns of 120 random charts, in 478 sizes and both wordings, and
agreed with every stitch, cast-on and measurement. I didn't retry the two bugs above.

### Bugs

**1. Ctrl+Z in a field can garble another size's name, even in another hat, and that's saved.**

It needs a field that was cleared by selecting its text and pressing Backspace. Typing straight over
the selection didn't show it.

- Input: in Little Hearts, under Sizes, add a size and give it a head of 7.5. Select its name, press
  Backspace, type "22 weeks", and press Enter. Press "Sort smallest first". Click the first size's
  name, press Ctrl+Z once, and go to Pattern, "Several sizes".
- Right answer: the sort or the typing is taken back, or nothing happens. She never touched Full
  term, and the ticket says that each size keeps its name.
- What it did: "Sizes: 22 weeks (24 weeks, 28 weeks, 32 weeks, 36 weeks, Full termNew size).", after
  a reload too.
- In another hat: rename 24 weeks to "Micro" in that way, open Pumpkin Seed from My hats, click
  "Stitches per inch", press Ctrl+Z, and go to Pattern. Pumpkin Seed now has "24 weeks24 weeks".
- After a removal: rename it so, remove it, click another name, and press Ctrl+Z. The size doesn't
  come back, and the next is saved as "28 weeks24 weeks". The Undo button takes that back.
- A head of 8.50 that's cleared so and entered as 9 shows "9.008.50" at Ctrl+Z. That's refused, and I
  saw no wrong figure saved.

**2. On a phone held sideways, the round that's being typed is hidden under the buttons.**

- Input: in a window of 667 by 375, start a new hat, tap "Add a round", and tap "purl".
- Right answer: the cursor and its round are in sight, as they are with the phone upright. There's
  room for six rounds under the buttons.
- What it did: the new round was wholly behind the buttons, so she types blind. Scrolling by hand
  shows it, and it's hidden again two rounds later.
- It did the same at 667 by 320, 740 by 300 and 844 by 340. So did the up arrow at 683 by 330, which
  is about a small laptop at 200% zoom.

### For the owner to decide

- **A link that's opened again can look as if her place was lost.** Open a link, knit 7 rounds, choose
  another yarn color, and open the same link. It shows "0 of 50 rounds done", in a second hat with the
  same name. Her place is still in the first, but nothing says so.
- **Another tab can move a knitter to another size or hat, with no notice.** She was 7 rounds into 24
  weeks when another tab removed that size, and her tab went to the cast-on of 28 weeks. Deleting her
  hat there put her in Little Hearts.
- **A change of height alone sends her back to the cast-on.** After 8 rounds of 32 weeks, a height of
  5 gives "0 of 57 rounds done", though those 8 are the same. The note of how far she had got goes at
  the first Round done, while she's still pressing it to catch up.
- **Undo in Knit along takes back a chart edit, with no notice.** Change a stitch in round 9, knit 3
  rounds, and press Undo, as if to take back a round. The place stays, and the stitch is undone.
- **A double click can remove two sizes.** With 28 weeks removed, one on "Remove 36 weeks" took Full
  term too. One on "Round done" counts two rounds.
- **In dark high-contrast mode, the chart has no grid lines or repeat box.** They're white on white,
  so plain knits can't be counted. The yarn buttons are blank, apart from the chosen ones.
