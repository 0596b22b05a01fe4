# Reviews

## 2027-01-09, of 896da40

I drove the built page in Chromium, and changed no code. These showed nothing wrong:

- 880 random sheets in four sessions, in the burn, at the edge of the crew's sweep and in two corners,
  with records, takings back, reloads and changed tolerances. The verdicts, the lines under "Check
  first", their buttons, the places and the downloads all agreed with a model that I wrote apart.
- 450 practice rounds by the advice, odd ways to type a number, double clicks, and the register's
  search and sorting.
- Storage that was really full, a census cut short with two tabs open, and a browser killed just
  after a record.
- 6,000 records up to the last new tag, and eight untagged neighbors at the widest tolerances. The
  slowest change to a sheet took 1.3 s.

Each case below starts in a fresh browser, under My own trunk. "The three tapes" are 4.4 m from 2341,
0.8 m from 2077 and 4.53 m from 2093. "The sapling" is a 5.5 cm beech, 2.52 m from 2341, 2.98 m from
2077 and 3.98 m from 2093.

### Bugs, worst first

1. **Recording anyway loses a good tape to a new tree that has no place yet.**
   - Input: record the sapling without its third tape, as 5001. Enter a 27.5 cm beech with the three
     tapes, and 3.72 m from 5001 on D. Press "Record as 2075 anyway", and then "Next trunk".
   - Right: the record has "3.72 m to 5001". The ticket says that it must hold that "recording a stem
     anyway drops or alters none of my measurements", and nothing on that line is mistaken.
   - Seen: the download has only the three tapes, and the sheet is gone. The page had said only "The
     search leaves out D for now." Tapes on mistaken lines are lost too, such as 3.105 m, or 6.1 m to
     a tag that the register lacks. README.md admits that a line that's left out gives only its tag,
     but the ticket makes no such exception.

2. **With look-alikes off, "wider tolerances" are narrower than the usual ones, and a real stem passes
   as a new tree with nothing to check.**
   - Input: a 13.4 cm sugar maple, 7.98 m from 2042, 7.91 m from 2077 and 8.39 m from 2082. At the usual
     tolerances, "Only 2058 fits". Set the tape and map error to 10 cm, and turn off "Allow look-alike
     species".
   - Right: "A stem would fit with wider tolerances. It's 2058, a red maple, 12.4 cm in 2022."
     README.md counts the look-alikes among the tolerances, and says that the wider ones are "at least
     the usual ones".
   - Seen: no "Check first". The page says "If it's new, that crew missed it." and "Nothing fits even
     with wider tolerances, …", and offers only "Record as a new tree".

3. **The map's labels can be under 11 pixels on a desktop.** This is minor.
   - Input: a 29.8 cm beech, 4.4 m from 2341, in a window with a scroll bar 15 pixels wide.
   - Right: README.md says "at least 11 pixels on any screen from 320 wide".
   - Seen: the tags, "North" and the scale are 10.7 pixels in a window 1,259 wide, and 10.9 at 1,366.
     With the browser's font size raised to 20, they shrink to 8.4 at 1,536. Phone widths are fine at
     the usual font size.

### For the owner to decide

README.md or a ticket allows each of these, but each could hurt.

1. **Should a tag on a tape that's set aside count as read?** Enter a 29.8 cm beech with the three
   tapes, and 5.13 m from 2098, misread as 2080. Record it anyway, without D. Now 2080 is "Tag read",
   with no button in the register. Its own trunk (29.0 cm, 4.29 m from 2341, 1.28 m from 2077 and
   3.14 m from 2093) gets the found-tree line, and can only be recorded as new. Freeing it means
   erasing 2075's record.
2. **Should a new tree's tag be given out again while a tape still names it?** Record the sapling as
   5001, and then 2075 with 3.72 m to 5001. Take back 5001, and record a new 6.0 cm hemlock (2.76 m
   from 2341, 3.72 m from 2098, 4.36 m from 2077). It gets 5001, so the download has 2075 at "3.72 m to
   5001", a tree that's 5.1 m away.
3. **Should a new tree keep its tag when its record is corrected?** Record 5001 and 5002, and take back
   5001 to mend its diameter. It's recorded again as 5003, and the tag that's on it is "no such tag".
4. **Should the page warn of a trunk that's already recorded, but doesn't fit as the sheet stands?**
   Record a 27.5 cm beech with the three tapes as 2075 anyway, and enter it again. The page says
   "Nothing fits even with wider tolerances, or without the diameter, …", and offers a new tag. An
   unplaced new tree that's entered twice likewise becomes both 5001 and 5002.
5. **Should an untagged neighbor be matched to a tag that's on another line?** Enter a 29.8 cm beech,
   with 0.8 m from 2077 on A, the tag 2341 with no distance on B, and an untagged 17.8 cm red maple at
   4.4 m on C. The page says that it leaves out B, and "Only 2075 fits", with C matched to 2341. So two
   neighbors on the sheet are one stem. Once B has its distance, no candidate fits.
6. **Should Undo ask before it erases a later placing?** Record the sapling without its third tape,
   place it in the register, go back and press Undo. The place and the fresh tapes go with no
   question, and the sheet that comes back has only the first two tapes.
