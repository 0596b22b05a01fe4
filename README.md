# Which Tree Is This

A web page that gives a tree its lost number back. You enter an untagged trunk's diameter, its
likely species and taped distances to a few neighbors. The page searches a made-up register of 2,400
stems, draws the candidates that are left, and suggests which neighbor to measure next.

It's written in Stet, and has no server. Stet's pages are experimental, and this one has only been
tried in Chromium.

    stet run --watch    # serves the page, and prints its address
    stet test           # runs the tests
    stet prove          # proves the claims
    stet release        # writes the site to site/dist

## Using it

- **Practice** stands you at a trunk in a simulated wood. Pick a neighbor to tape it, or press
  *Measure it* to follow the suggestion. Record your answer, and you're told whether it was right.
  Some of the trunks are new trees.
- **My own trunk** is the same sheet, left blank. Try a 29.8 cm beech that's 4.4 m from tag 2341.
- **Register** lists every stem. There you can mark a tree as found, place a new tree, take a record
  back, or download your records as CSV.

Records stay in your browser.

### The tapes in a record

Every record, and *Place it* too, keeps every line that has a distance, in the sheet's order. A line
that's left out is written as it was typed, without spaces at the ends of each entry: "left out:
3.72 m to 5001", or "left out: 2 m to untagged hemlock of 400 cm". It plays no part in searching or
placing. A line with no distance gives only its tag.

### Forecasts

A forecast for "The nearest …" is given only if it's the same whichever stems the untagged neighbors
are, of all the ways that they fit that candidate. Otherwise its row has no figure or tree, and says
"It depends on which tree you taped." That plays no part in which neighbor is suggested. Try a 38.1 cm
hemlock in H2, with only 1.02 m on A.

### Placing a new tree

When no candidate fits, the page works out where the trunk stands. Only tapes to tags of the 2022
register count, so errors don't pile up from one new tree to another. Try a 5.5 cm beech that's 2.52 m
from 2341, 2.98 m from 2077 and 3.98 m from 2093.

A *spot* is a point in the plot, edges included, on a 10 cm grid, that fits each such tape within your
tolerance. The best has the least sum of squared misses, with distances rounded to the centimeter.
Ties go west, then south. The page says the first that applies:

| If there's | It says |
|-|-|
| fewer than three such tapes | "To place it, tape three tags from the 2022 register." |
| no spot | "These tapes don't meet. Check them." |
| a spot over 1 m from the best | "It could stand in more than one place. Tape another tag, off to one side." |
| none of those | "It stands 100.50 m east and 71.50 m north, in F4.", and marks the best spot on the map |

- Recording a new tree saves its place, or says "It has no place yet." Older records have none.
- In the register, every new tree has *Place it*, which takes fresh tapes to tags and gives the same
  four answers. Only a place can be saved there. That replaces the record's place and tapes, and adds
  to its tags read. It leaves the rest of the record, and the sheet in hand, alone. Nothing else moves
  a saved place.
- The register shows a placed tree's east, north and the quadrat that they're in. The download's
  `east_m` and `north_m` are filled only for placed new trees.

### A new tree as a neighbor

- A placed new tree is a neighbor like any found stem: by its tag or untagged, in suggestions and
  forecasts, and on the map and the cards, where it has its own mark. It's never a candidate.
- It's allowed no growth, only the diameter error. A species that was recorded as "not sure" fits any.
- A line with an unplaced new tree's tag is left out, with "That new tree has no place yet." Placed or
  not, the tag counts as read.

### Tags on the map

A close view labels the stems with their tags. Labels are sized for 11 pixels or more on a screen from
320 wide (but see "Limits"), and never overlap. Those that don't fit are dropped, and the candidates,
the sheet's tags and the suggested tree are kept longest, in that order. Zooming in doesn't bring a
dropped label back.

No label covers a candidate's mark, halo included, or the "measure next" ring. The middle of a
candidate's label is nearer its own stem than any other candidate. A label that has no such spot is
dropped. The spot is below the stem, or for the trees that are kept longest, on any of its four sides.

"North" and the scale are as large as the labels. They have a strip of their own above the map, so
they cover no label and no stem.

### Practice is kept apart

- Practice has a census of its own, which starts from the crew's first sweep. Neither census affects
  the other's candidates, advice, map or new tags, and each places its own new trees. The tolerances
  are one setting for both.
- A new tree that practice has placed stands in its woods, where it can be taped. One with no place
  doesn't, and practice has no *Place it*, so to place it, Undo and tape again.
- The register, its totals and the download show only the real census. A practice record says
  "Practice only: this isn't in your records."
- The practice census outlasts a reload, and a new tab starts afresh. A trunk that's already in it
  isn't set again.
- Practice can record even when storage is full or off, though a reload may then lose it. It also
  goes on, under the notice, while your real records can't be read.
- **Practice records that an earlier version saved stay in the real census.** Take them back by hand,
  in the register.

### Taking a record back

- Taking back a retagging, by Undo or in the register, takes that tag off the trunk. The stem is
  missing again, and its tag leaves the tags read of every other record. Those records are otherwise
  unchanged, tapes included, and stay recorded. The register's question names them. It's all one
  change: if it can't be saved, none of it happens.
- Taking back a new tree takes it off the map, and its tag out of the other records in the same way.
- Taking back *Mark found* changes no other record, since they read the tree's own tag. The tree stays
  found if any did, and the page says so and names those records.
- Sheets aren't changed. If one still has a tag that has come off, clear that tag before you record
  it, or the stem will count as found again. A new tree's tag is "no such tag" until it's given out
  again, and then means the tree that has it.
- A stem that an earlier version left as "Tag read", after its retagging was taken back, can't be told
  from one that wears its own tag. To free it, take back the records that have it under `tags_read`
  in the download.

### Which stem would fit, and recording it anyway

When no candidate fits, each line under "Check first" goes on to say which stem it means. Try a
27.5 cm beech that's 4.4 m from 2341.

- If just one would fit, the line adds "It's 2080, a beech, 28.1 cm in 2022." and a button, *Record as
  2080 anyway*. If more would, it adds their number, as in "2 stems would.", and has no button.
- **A tree that's been found is named, but never has the button.** That includes a stem whose tag was
  read on the sheet in hand, even on the very neighbor that the line sets aside. If you misread that
  tag, correct the sheet.
- The button makes an ordinary retagging, in the census that you're working in. The record has the
  measurements as they were typed, including the one that was set aside.
- **A record that's made without a neighbor doesn't count that neighbor's tag as read,** even if
  another line repeats it, since the tag may be what was wrong. The tape stays in the record. While
  that tree is missing, the outcome adds "3093 isn't counted as found, since its tape was set aside."
  The tag still counts as read while the sheet is in hand, and in records that an earlier version
  saved. Every other way of recording counts all its tags.
- The download's last column, `set_aside`, has what the pressed line set aside: "diameter", "species",
  "quadrat", "tolerances", or that neighbor's tape as `tapes` writes it. It's empty for every other
  record.
- These stems aren't candidates, so they get no card, and no mark on the map.

### When a found tree would fit

If no candidate fits, but a stem of the register that's already been found, or a placed new tree,
would fit the sheet as it stands, "Check first" begins with: "A tree that's already been found would
fit. Check its tag and its record." That holds whoever found it, and in practice too. The line names
the stem, or counts them, as the others do, but the stem gets no card or button. The page still raises
the possibility of a new tree, and can still record one.

## What counts as a fit

| Entry | A recorded stem fits if |
|-|-|
| Diameter | it has grown by no more than its species can in five years (20 to 45 mm, or none for a new tree), and hasn't shrunk, give or take 5 mm |
| Species | it's that species or its look-alike: the other maple, oak, birch or conifer. A new tree that's "not sure" fits any |
| Quadrat | it's in that 20 m square, or up to 2 m past its edges |
| Distance | it's within 30 cm of the tape, from the middle of one trunk to the middle of the other |

Only the trunk's diameter is needed. The growth, the two errors and the look-alikes can be changed
under *Tolerances*. The growth limits are made up, like the plot.

## The rules, and how they're checked

These are **proved**, for every sheet, every census and every setting of the tolerances, up to the
gaps under "Where the proofs stop". The compiler checks that the page searches and advises only
through the proved functions in `census.stet`.

The sheet and the search:

- **Each line of the sheet is either one neighbor, under its own letter, or is named as left out.**
  It's left out just when it has no distance, has a mistake, or has the tag of a new tree with no
  place (`sheet.stet`).
- **Each neighbor that isn't left out is matched to a different stem, new trees included,** and never
  to the candidate itself.
- **A tree that's already been found in a census is never among its candidates,** in practice as in
  the real one. That covers the crew's finds, each recorded tag, each record's tags read, and each tag
  that was read on the sheet in hand, even on a line that's left out. A tag that *Measure it* wrote
  counts as read only once it has a distance.
- **A new tree is never a candidate.**
- **The search is exact.** Every candidate fits, and every missing stem that fits is listed, once.
- **"Whatever the tape reads, at most one candidate will be left" is true** whenever the advice says
  so, as long as nothing else changes on the sheet, in the tolerances or in the census. The advice
  only asks for a tag whose tree has been found and has a place.
- **A forecast for "The nearest …" never names a tree that a neighbor could be,** or passes over a
  nearer one of that kind that could still be untaped (`advice.stet`). That it's withheld just when
  the arrangements disagree is only tested.

"Check first":

- **It lists the diameter, the species, the quadrat or a neighbor just when a missing stem would fit
  without it** (`doubts.stet`).
- **It lists the tolerances just when a missing stem would fit wider ones,** which are never narrower
  than the worker's own or the usual ones.
- **It names or counts every missing stem that would fit at the usual tolerances,** however the
  worker's own are set.
- **It begins with the found-tree line just when a found stem fits the sheet as it stands.** So a
  trunk that fits a stem of the register, or a placed new tree, always has a candidate or something
  to check. The other lines look only at missing stems.
- **A stem that a line names would fit just as that line says,** while the lines that are left out stay
  out, and a line's count is exact.
- **Only a missing stem of the register can be recorded anyway,** and never one whose tag was read on
  the sheet. Any such stem can be, if it's the only one on its line.

Records:

- **No record drops or alters a measurement, short of being placed afresh or taken back.** It has the
  diameter, the species, the quadrat, and one tape for each line that has a distance, in order, even
  if that line was left out or set aside. *Place it* keeps its lines in the same way. Only a stem
  that's recorded anyway has something set aside.
- **Recording never makes a tree found by a tape that was set aside.** Apart from that neighbor's tag,
  a record lists every tag that was read on its sheet and is the register's or a new tree's, and no
  other. Recording it makes those trees and its own found, and no others.
- **No two records have the same tag,** and a new tree never gets the tag of a stem in the register.
- **Taking back a retagging makes that stem missing again, and taking back a new tree frees its tag.**
  Every other record keeps its measurements and its place, and loses only that tag from its tags read.
- **No record that was made for a practice trunk is added to the real census** (`app.stet`).
- The page asks before it gives up unreadable records, and before the register takes back a record
  that has measurements. The only other way to take a record back is Undo, which doesn't ask
  (`app.stet`).

Placing and the map:

- **A tree is placed only where every tape that counts fits, and never when a spot over 1 m from there
  fits too.** The answer is the first of the four that applies, and a place is the best spot, ties
  included (`placing.stet`). A new tree is recorded with that place, and a retagging with none.
- **Placing a recorded tree changes only its place, its tapes and its tags read,** which it adds to.
  It changes nothing if the tapes give no place. Nothing but *Place it* moves a saved place.
- The spaces that are set out for the map's labels never overlap, reach above the map, or cover the
  space that's given for a candidate's mark or the ring. The middle of a candidate's is nearer its own
  mark than any other candidate's (`labels.stet`).

**Where the proofs stop.** They're about calls that return, so they don't rule out a panic.

- **In the search, a line that's left out counts only for its tag.** Its distance, species and
  diameter are recorded, but aren't searched for.
- The search, placing and their claims share one definition of "fits", in `fit.stet`. Each limit in
  the table above is proved there, and so is that a tag is never taken for another, and that an
  untagged neighbor is held to the same limits as the trunk. That a stem fits just when it meets all
  of the limits is only tested. So are the species' growth and look-alikes, the usual tolerances, and
  how much wider the wider ones are.
- Placing and its claims share the sum of squared misses, which is only tested.
- Turning typed text into millimeters and centimeters is only tested. So is how a tape is written in a
  record, and what's written under `set_aside`.
- That the page uses the current sheet, the tapes in *Place it*, your tolerances and the census that
  you're working in, and shows the answers that it gets, is only tested. So is that a record made in
  practice is marked as one.
- That the advice makes its promise when it could is only tested, on each side of the limit.

One rule is **checked at run time:** a saved census that has a tag twice, a number out of range, or a
place for anything but a new tree, counts as unreadable.

These are **only tested**:

- **When no candidate fits, the page says so and raises the possibility of a new tree.**
- **Nothing else in practice changes your real records, and nothing in them changes practice.** Each
  kind of change is made to one census, and what the other shows is compared before and after.
- The register names the records that read a tag. A record that loses a tag, or is placed, stays
  recorded on its sheet, where it can still be undone. *Place it* leaves the sheet in hand alone.
- That each label is drawn within its area and is large enough, which is measured in Chromium at eight
  widths, with no scroll bar and the usual font size, and which labels are kept. "North" and the scale
  are measured in the same way.
- That the labels keep to their rules against the marks and the ring as they're drawn. That's measured
  for 26 stems that have a close look-alike, each at one of four widths.
- **A change to the real census counts only once it's saved.** If it can't be, the page says so, and
  the census and the sheet stay as they were.
- **While the saved census can't be read, the page says so and offers no tree for your own trunk,**
  and no change is saved over it. A tab that missed the damage finds out at its next change.
- Reloading, and working in two tabs, including one that has missed the other's record.
- The order of the candidates, which neighbor is suggested, and the forecasts for a tag. In 150
  practice rounds, following the suggestions ends at the right tree, or at none for a new one, and two
  tabs that practice in turn are each set the same trunks, once.
- All that's drawn and written on the page, and the CSV. The search and the forecasts are also
  compared with trying every arrangement, placing with trying every point, and each line's stems with
  changing the sheet and searching again.

## Choices where the brief was silent

- A neighbor that's half entered or mistaken is left out of the search, and the page says so. If
  its tag is the register's or a new tree's, that still counts as read.
- A tree that's been found can still be a neighbor, even one that's entered without its tag.
- Recording a trunk counts its tagged neighbors as found, since their tags were read, unless one was
  set aside.
- New trees are tagged from 5001.
- Whether a spot fits a tape, and whether it's over 1 m from the best, go by exact distances, as the
  search does. Only the misses are rounded.
- *Place it* leaves out a line with no tag, or with the tree's own. Its tapes are kept only once
  they're saved, so Cancel or a reload drops them.
- A new tree whose species is "not sure" can be forecast as the nearest of any species.
- A sheet holds eight neighbors. A suggestion weighs the best 40 candidates, and trees within 7.5 m.
- A line's number has a comma from 1,000 on, so that it isn't taken for a tag. A placed new tree that
  the found-tree line names has its diameter "in 2027".
- The wider tolerances under "Check first" are twice the worker's own, as far as the sliders go, and
  at least the usual ones. They always allow look-alikes, and leave the worker's own setting alone.

## Limits

The owner has accepted these.

- An unrecorded sheet outlasts a reload, but closing its tab drops it.
- Going Back to an earlier visit in the same tab can lose the unrecorded sheet and the practice census.
- The page doesn't open with no signal, though nothing that's saved is lost.
- Map labels, "North" and the scale can be under 11 pixels beside a scroll bar or with a larger font.
- A new tree's tag that was taken back can be given out again while another record's tapes name it.
- A new tree that's taken back and recorded again may get another tag than the one that's on it.
- Nothing warns of a trunk that's already recorded, if its stem doesn't fit the sheet or has no place.
- An untagged neighbor can be matched to a stem whose tag is on a line that's left out.
- "Without neighbor C" doesn't allow for a second tape to C's tag, which counts once C is removed.
- Undo doesn't ask before it erases a place and tapes that *Place it* has saved since.
- *Place it* doesn't warn when the place is a missing stem's.
- Taking a record back doesn't say that the trees which only it had read will be missing again.
- A match that was forced by a slider has an empty `set_aside`, like one at the usual tolerances.
- A browser whose storage is full or turned off can search and practice, but can't make real records.
- An unreadable census isn't mended. The worker can download what's left, and carry on from the last
  one that the tab could read, or else from an empty one. A copy stays under `census.unread` if
  there's room.
- Damage that leaves a valid census, such as a changed digit, isn't noticed.
- Browsers have no lock on their storage, so if two tabs record within a few milliseconds of each
  other, one record can be lost.

## The code

It's all in `site/src`.

| Part | Files |
|-|-|
| The rules | `species`, `plot`, `fit`, `pairing`, `search`, `advice`, `doubts`, `placing`, `sheet`, `census` |
| The map's layout | `frame`, `labels` |
| Lemmas | `proofs/advice` |
| The made-up world | `forest` is the register, and `woods` is how it stands today |
| State | `desk` has the sheets and the practice census, and `logbook` has the real one |
| Views | `app`, `identify`, `register`, `unreadable`, and the files that they import |

The page uses Stet's look, data table, zoomable frame, tabs, dialog, toasts and icons. It leaves out
the combobox, since nine species suit a plain select, and offering tags to pick from would invite a
guess at a number that ought to be read off the tree.
