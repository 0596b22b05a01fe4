# Reviews

## 2027-01-09, of 896da40

I drove the built page in Chromium, and changed no code. These showed nothing wrong:

- 880 random sheets in four sessions, in the burn, at the edge of the crew's sweep and in two corners,
  with records, takings back, reloads and changed tolerances. The verdicts, the lines under "Check
  first", their buttons, the places and the downloads all agreed with a model that I wrote apart.
- 450 practice rounds by the advice, odd ways to type a number, double clicks, and the register's
  search and sorting.
- Storage that was really full, a census cut short with two tabs open, and a browser killed just
  after a record.
- 6,000 records up to the last new tag, and eight untagged neighbors at the widest tolerances. The
  slowest change to a sheet took 1.3 s.

Each case below starts in a fresh browser, under My own trunk. "The three tapes" are 4.4 m from 2341,
0.8 m from 2077 and 4.53 m from 2093. "The sapling" is a 5.5 cm beech, 2.52 m from 2341, 2.98 m from
2077 and 3.98 m from 2093.

### Bugs, worst first

1. **Recording anyway loses a good tape to a new tree that has no place yet.**
   - Input: record the sapling without its third tape, as 5001. Enter a 27.5 cm beech with the three
     tapes, and 3.72 m from 5001 on D. Press "Record as 2075 anyway", and then "Next trunk".
   - Right: the record has "3.72 m to 5001". The ticket says that it must hold that "recording a stem
     anyway drops or alters none of my measurements", and nothing on that line is mistaken.
   - Seen: the download has only the three tapes, and the sheet is gone. The page had said only "The
     search leaves out D for now." Tapes on mistaken lines are lost too, such as 3.105 m, or 6.1 m to
     a tag that the register lacks. README.md admits that a line that's left out gives only its tag,
     but the ticket makes no such exception.

2. **With look-alikes off, "wider tolerances" are narrower than the usual ones, and a real stem passes
   as a new tree with nothing to check.**
   - Input: a 13.4 cm sugar maple, 7.98 m from 2042, 7.91 m from 2077 and 8.39 m from 2082. At the usual
     tolerances, "Only 2058 fits". Set the tape and map error to 10 cm, and turn off "Allow look-alike
     species".
   - Right: "A stem would fit with wider tolerances. It's 2058, a red maple, 12.4 cm in 2022."
     README.md counts the look-alikes among the tolerances, and says that the wider ones are "at least
     the usual ones".
   - Seen: no "Check first". The page says "If it's new, that crew missed it." and "Nothing fits even
     with wider tolerances, …", and offers only "Record as a new tree".

3. **The map's labels can be under 11 pixels on a desktop.** This is minor.
   - Input: a 29.8 cm beech, 4.4 m from 2341, in a window with a scroll bar 15 pixels wide.
   - Right: README.md says "at least 11 pixels on any screen from 320 wide".
   - Seen: the tags, "North" and the scale are 10.7 pixels in a window 1,259 wide, and 10.9 at 1,366.
     With the browser's font size raised to 20, they shrink to 8.4 at 1,536. Phone widths are fine at
     the usual font size.

### For the owner to decide

README.md or a ticket allows each of these, but each could hurt.

1. **Should a tag on a tape that's set aside count as read?** Enter a 29.8 cm beech with the three
   tapes, and 5.13 m from 2098, misread as 2080. Record it anyway, without D. Now 2080 is "Tag read",
   with no button in the register. Its own trunk (29.0 cm, 4.29 m from 2341, 1.28 m from 2077 and
   3.14 m from 2093) gets the found-tree line, and can only be recorded as new. Freeing it means
   erasing 2075's record.
2. **Should a new tree's tag be given out again while a tape still names it?** Record the sapling as
   5001, and then 2075 with 3.72 m to 5001. Take back 5001, and record a new 6.0 cm hemlock (2.76 m
   from 2341, 3.72 m from 2098, 4.36 m from 2077). It gets 5001, so the download has 2075 at "3.72 m to
   5001", a tree that's 5.1 m away.
3. **Should a new tree keep its tag when its record is corrected?** Record 5001 and 5002, and take back
   5001 to mend its diameter. It's recorded again as 5003, and the tag that's on it is "no such tag".
4. **Should the page warn of a trunk that's already recorded, but doesn't fit as the sheet stands?**
   Record a 27.5 cm beech with the three tapes as 2075 anyway, and enter it again. The page says
   "Nothing fits even with wider tolerances, or without the diameter, …", and offers a new tag. An
   unplaced new tree that's entered twice likewise becomes both 5001 and 5002.
5. **Should an untagged neighbor be matched to a tag that's on another line?** Enter a 29.8 cm beech,
   with 0.8 m from 2077 on A, the tag 2341 with no distance on B, and an untagged 17.8 cm red maple at
   4.4 m on C. The page says that it leaves out B, and "Only 2075 fits", with C matched to 2341. So two
   neighbors on the sheet are one stem. Once B has its distance, no candidate fits.
6. **Should Undo ask before it erases a later placing?** Record the sapling without its third tape,
   place it in the register, go back and press Undo. The place and the fresh tapes go with no
   question, and the sheet that comes back has only the first two tapes.

## 2027-01-09, of f1a28ee

This is a second look at the same code, where the first didn't go. I drove the released page in
Chromium, and changed no code. The findings above aren't repeated. These showed nothing wrong, apart
from the bugs below:

- 600 trunks from all over the plot, taped by the advice, in 1,068 sheets. I checked the cards, the
  forecasts, the candidates' marks and "at most one candidate will be left" against the register, by a
  model that I wrote apart. The right stem was never lost.
- Sheets and records from the two earlier versions, and a tab of each left open beside this one. The
  old tab refuses to save, and no place or `set_aside` is lost.
- A browser killed just after Undo, a taking back and a placing. Storage blocked in the browser's
  settings. A slow reload, and Back to a page that had missed another tab's record.
- An emulated phone and tablet with double taps, *Place it* with eight lines on a small screen, dark
  mode, recording and taking back by keyboard, and changing rows in a filtered or paged register.

Each case starts in a fresh browser, under My own trunk, and "the three tapes" are as above.

### Bugs, worst first

1. **The map can write two candidates' tags on each other's marks.**
   - Input: a 39.9 cm red oak in quadrat J5, with no tapes, in a window 1,400 wide. Or a 12.9 cm white
     oak in E4, on a phone 390 wide.
   - Right: 3390 is shown north of 3387, since the register has them 95.06 and 94.47 m north. So is
     2097 of 2090, at 73.14 and 72.38 m. The page is there to tell such neighbors apart, and README.md
     has labels that don't fit being dropped.
   - Seen: "3387" is written across the northern mark, which is 3390's, and "3390" across 3387's.
     Zooming in leaves them swapped. On the phone, 2090 and 2097 are swapped too, and "2092" covers the
     "measure next" ring. A worker who goes by the map would give each tree the other's tag. Of 278
     sheets with no tapes, for stems that have a close look-alike, 5 had a swapped pair at 1,400 wide,
     2 at 390 and none at 1,920.

2. **A forecast can be for the tree that was just taped, so the true reading points to another
   candidate.**
   - Input: stand at 2734, and enter a 38.1 cm hemlock in H2. On A, enter only 1.02 m. That's a tape to
     the untagged yellow birch 2735, and it's 8 cm off the map, well within the tolerance.
   - Right: the page suggests "The nearest yellow birch", and says "Pass over any that you've taped"
     and "Here's what you should find at each candidate." So 2734's forecast should allow for 2.08 m, to
     2729, which is what the worker finds.
   - Seen: "If it's 2734", 0.94 m to 2735, and "If it's 2747", 2.04 m, with no sign of doubt. The tape
     agrees with the wrong stem's forecast. The search stays right: 2.08 m leaves both, and the birch's
     diameter then leaves 2734. In 6 of the 1,068 sheets, the true stem's forecast was for a tree that
     had been taped.

3. **Going Back to an earlier visit in the same tab loses the sheet and the practice census.** This is
   minor, and real records are safe.
   - Input: open the page, go to another address, and open the page again in that tab. Record the
     practice trunk as 2075, and enter a 29.8 cm beech of your own with the three tapes. Press Back
     twice, and then *Practice*.
   - Right: README.md says that the practice census "lasts as long as its tab", and that an unrecorded
     sheet "outlasts a reload".
   - Seen: the sheet is blank, and practice is at 11 candidates again. Going Forward shows the beech,
     but after a reload it and the practice record are gone.

### For the owner to decide

Nothing rules these out plainly, but each could hurt.

1. **Should *Place it* warn when the place is a missing stem's?** Record a 29.8 cm beech as a new tree,
   with bad tapes: 5.4 m from 2341, 1.8 m from 2077 and 7.53 m from 2093. Place it by the three tapes.
   It's saved 6 cm from 2075 with no warning, and 2075 stays "Not found yet". On the sheet, those tapes
   get "Only 2075 fits".
2. **Should taking a record back say which trees will be missing again?** Record a 29.8 cm beech as
   2075, with 4.4 m from 2341, 1.4 m from 2072 and 4.53 m from 2093. Now 2072 is "Tag read", so it has no
   *Mark found*. Take back 2075. The question doesn't name 2072, which is then offered as a candidate,
   though its tag was read in this census.
3. **Should the download show a match that was forced by a slider?** Enter a 27.5 cm beech with the
   three tapes, set the diameter error to 15 mm, and record it as 2075. Its `set_aside` is empty, as the
   ticket asks, so the office can't tell it from a match at the usual tolerances.
4. **Should "without neighbor C" allow for a second tape to C's tag?** Enter a 29.8 cm beech with the
   three tapes, but 5.53 m on C, and 5.5 m from 2093 on D, which is left out. The page says "A stem would
   fit without neighbor C. It's 2075". Remove C, and D takes its place, so still no candidate fits.
5. **Should the page open with no signal?** Reloaded offline, it gives the browser's error page. Nothing
   is lost, but a crew in the forest can't reach the sheet or the records until the signal is back.
   README.md's limits don't mention it.
