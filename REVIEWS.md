# Reviews

## 2027-01-09, at 83f3e95

I drove the built page in Chromium, with real keys and clicks. I tried odd figures and names, rounds
with edge stitches, flags, the smallest and largest heads, and 150 rounds of 100 cells in 12 sizes,
where the slowest step took about 4 seconds. I tried sorting, edits and Undo partway through Knit
along, two tabs, a link that's cut short, sharing from a subfolder, printing in dark mode, a
rollback, and killing the browser. I saw no wrong count, flag or instruction.

### Bugs

Both need a browser that's killed soon after some work. I sent SIGKILL to all of Chromium's
processes, and started it again on the same profile. The first 10-second wait matters: without it,
neither bug showed.

**1. A link that's opened just after a crash says that its hat was saved, and the hat is lost.**

- Input: in a new profile, go to Knit along and press Round done. Wait 10 seconds, press it again,
  and kill the browser 2 seconds later. Start it on a link to a hat that it doesn't have, "Sent".
- Right answer: "Sent" opens, and is in My hats beside the others. The page says that it is, and
  README.md says that saved hats aren't lost unasked.
- What it did: it said "“Sent” is now among your hats", and showed Little Hearts. My hats had only
  the four examples, after a reload too, and the link was gone from the address bar. She has to find
  the link again. The work from before the crash was kept.
- It did the same when killed 15 or 40 seconds after the last press, and was right at 70.

**2. After a crash, the page opens in an earlier size or hat, with no warning.**

- Input: in a new profile, go to Knit along and press Round done, in 32 weeks. Wait 10 seconds, choose
  24 weeks, and press Round done 7 times. Kill the browser 2 or 15 seconds later, open the page, and
  go to Knit along.
- Right answer: "7 of 39 rounds done, in size 24 weeks", with "[k2, k3 CC, k3] 8 times". README.md
  says that a new tab starts from the hat that was last opened, and the size that was last worked in.
- What it did: "1 of 51 rounds done, in size 32 weeks", with "[k1, p1] 40 times". A reload then gave
  the right size and place, so nothing was lost, though it looks as if her rounds were.
- With a new hat started and knitted in place of 24 weeks, it opened Little Hearts.

### For the owner to decide

README.md names or allows each of these, and each could hurt someone. The hats have the usual gauge
and sizes.

- **A hat that can't go on may be "Good".** Take a brim of 4 rounds of `[kkkkkkkk]`, a body of one
  more, and a crown of `[////]` and 24 rounds of `[kkkk]`. In 32 weeks, its top half is 5 in around
  for a head of 11.5 in, and every size is Good. With no body, a brim that halves in round 3 of 48 is
  Good in three sizes. The last ticket chose to leave both as they are.
- **So may a hat that's far too wide above its edge.** With a brim that ends in `[vvvvvvvv]` and a
  body of 16 knits, 32 weeks is 20 in around from round 3 up. It shows "10.00 in" and Good.
- **A removed round can be gone for good, with no question.** Remove one, open another hat, and come
  back: Undo is disabled.
- **A figure that's typed and not entered is lost at a reload.** A head typed as 9 came back as 8.50.
- **Commas in names blur a pattern's list of sizes.** Three sizes read "Sizes: Micro, 1-2 lb (Small
  (3 lb), Big, 5 lb)." A knitter who counts along that may take the wrong figure.
- **Two tabs that save at the same moment lose work silently, even in different hats.** Two tabs each
  pressed Round done 20 times, on the same timer, and 20 of the 40 were kept. One person is unlikely
  to manage that.
- **A rollback to the first release hides newer hats, and a hat made there is missing once the
  rollback ends.** Going back to before there were ticks, and saving, ticks every size again.
