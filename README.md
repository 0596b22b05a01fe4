# Which Tree Is This

Field crews remeasure the trees of a forest plot every five years, and some of the numbered tags have
always fallen off. This web page gives such a tree its number back. You enter the trunk's diameter,
its likely species and taped distances to a few neighbors. The page searches a made-up register of
2,400 stems from 2022, draws the candidates that are left, and suggests which neighbor to measure
next. It has no server, so your records stay in your browser.

## Running it

The page is written in Stet. Run these commands in this folder.

    stet run --watch    # serves the page, and prints its address
    stet test           # runs the tests
    stet prove          # proves the claims
    stet release        # writes the site to site/dist

Stet's pages are experimental, and this one has only been tried in Chromium.

## Identifying a trunk

Open the page in a browser that has no records yet, and follow these steps.

1. Press *My own trunk*, which gives you a blank sheet.
2. Enter 29.8 as the diameter, and choose beech as the likely species.
3. Press *Add a neighbor*, and enter 4.4 as its distance and 2341 as its tag. Two candidates fit, 2075
   and 2080, and the page suggests measuring "The tree tagged 2093" next.
4. Press *Measure it*, which adds a line for that tree, and enter 4.53 as its distance. The page says
   "Only 2075 fits". It now suggests 2077 as a check on the match, which you can do without.
5. Press *Record as 2075*.
6. Press *Register*, and then *Download my records*. You get this file, census-2027.csv:

       tag,finding,diameter_cm,likely_species,noted_quadrat,tapes,tags_read,east_m,north_m,set_aside
       "2075","Retagged","29.8","beech","","4.40 m to 2341; 4.53 m to 2093","2341; 2093","","",""

*Register* also lists every stem. There you can mark a tree as found, place a new tree, or take a
record back.

*Practice*, where the page opens, stands you at a trunk in a simulated wood. Pick a neighbor to tape
it, or press *Measure it* to follow the suggestion. When you record your answer, you're told whether it
was right. Some of the trunks are new trees.

## The rules

A *stem* is a tree that the register lists, and a *tape* is a distance from the middle of one trunk to
the middle of another. The *census* is what has been found in 2027: a first sweep by the crew, and your
records. A stem is *missing* until it's found, and a *candidate* is a missing stem that fits the sheet.

### The sheet

Only the trunk's diameter is needed. A sheet holds up to eight neighbors, one on each line, with tags
or without.

A line is *left out* if it has no distance, has a mistake, repeats the tag of a line above, or has the
tag of a new tree that has no place. The page says which lines those are, and why. Their measurements
play no part in searching or placing.

### What fits

| Measurement | A stem fits if |
|-|-|
| Diameter | it has grown by no more than its species can in five years (20 to 45 mm), and hasn't shrunk, give or take 5 mm |
| Species | it's that species or its look-alike, which is the other maple, oak, birch or conifer |
| Quadrat | it's in that 20 m square, or up to 2 m past its edges |
| Distance | it's within 30 cm of the tape |

You can change the growth, the two errors and the look-alikes under *Tolerances*. The growth limits
are made up, like the plot.

Each neighbor has to be matched to a different stem, and never to the candidate itself. A tree that's
been found can still be a neighbor, even one that's entered without its tag.

### Found trees and tags read

A tree that's been found is never a candidate. It's found if the crew found it, if it has a record, or
if its tag has been read, on the sheet in hand or in any record.

A tag is read once it's on any line of the sheet, even one that's left out, as long as it's the
register's or a new tree's. A tag that *Measure it* wrote is read only once it has a distance. A record
keeps its sheet's tags as its *tags read*, with one exception that's given under "Recording a stem
anyway".

### Suggestions and forecasts

The page suggests either a tagged tree that has been found and has a place, or "The nearest …" tree
of some kind. It weighs the best 40 candidates, and the trees within 7.5 m of them. A *forecast* says
what the tape should read at each candidate.

A forecast for "The nearest …" is given only if it's the same whichever stems the untagged neighbors
are, of all the ways that they fit that candidate. Otherwise its row has no figure or tree, and says
"It depends on which tree you taped." To see that, enter a 38.1 cm hemlock in H2, with only 1.02 m on A.

### When no candidate fits

The page says so, and raises the possibility of a new tree. It also lists what to "Check first". To see
that, enter a 27.5 cm beech that's 4.4 m from 2341.

- If a found stem or a placed new tree would fit the sheet as it stands, the list begins with "A tree
  that's already been found would fit. Check its tag and its record."
- A neighbor, the diameter, the species or the quadrat is listed if a missing stem would fit without it.
- The tolerances are listed if a missing stem would fit wider ones. Those are twice your own, as far as
  the sliders go, and at least the usual ones. They always allow look-alikes.

If just one stem would fit, the line names it: "It's 2080, a beech, 28.1 cm in 2022." A new tree has
its diameter "in 2027". If more would, the line counts them, as in "2 stems would.", with a comma from
1,000 on so that the number isn't taken for a tag. These stems aren't candidates, so they get no card
and no mark on the map.

### Recording a stem anyway

A line that names a missing stem has a button, such as *Record as 2080 anyway*, which makes an ordinary
retagging and notes what the line *set aside*. A found tree never has the button. That includes a stem
whose tag was read on the very neighbor that the line sets aside, so if you misread that tag, correct
the sheet.

When a neighbor is set aside, the record keeps its tape but doesn't count its tag as read, even if
another line repeats it, since the tag may be what was wrong. While that tree is missing, the outcome
adds a line such as "3093 isn't counted as found, since its tape was set aside."

### New trees

A trunk that has no candidate, and is at least 5.0 cm thick, can be recorded as a new tree. New trees
are tagged from 5001 to 9999.

Whenever no candidate fits, the page works out where the trunk stands. Only tapes to tags of the 2022
register count, so errors don't pile up from one new tree to another. To see that, enter a 5.5 cm beech
that's 2.52 m from 2341, 2.98 m from 2077 and 3.98 m from 2093.

A *spot* is a point in the plot, edges included, on a 10 cm grid, that fits each such tape within your
tolerance. The best spot has the least sum of squared misses, and ties go west, then south. Distances
are rounded to the centimeter for the misses, and are otherwise exact. The page gives the first of
these answers that applies.

| If there's | It says |
|-|-|
| fewer than three such tapes | "To place it, tape three tags from the 2022 register." |
| no spot | "These tapes don't meet. Check them." |
| a spot over 1 m from the best | "It could stand in more than one place. Tape another tag, off to one side." |
| none of those | "It stands 100.50 m east and 71.50 m north, in F4.", and marks the best spot on the map |

Recording a new tree saves its place, or says "It has no place yet." The register shows a placed tree's
east and north, and the quadrat that they're in.

In the register, every new tree has *Place it*, which takes fresh tapes and gives the same four answers.
It also leaves out a line that has no tag, or has the tree's own. Only a place can be saved there, and
until it is, Cancel or a reload drops the tapes. Saving replaces the record's place and tapes, and adds
to its tags read. It leaves the rest of the record, and the sheet in hand, alone. Nothing else moves a
saved place.

Once it's placed, a new tree is a neighbor like any found stem: by its tag or untagged, in suggestions
and forecasts, and on the map and the cards, where it has its own mark. It's allowed no growth, only
the diameter error. If its species was "not sure", it fits any, and can be forecast as the nearest of
any.

### What a record holds

A record has the trunk's diameter, species and quadrat as they were entered, and its tags read. It has
one tape for each line that has a distance, in the sheet's order, and so does one that *Place it* has
saved. A line that's left out is written as it was typed, without spaces at the ends of each field:
"left out: 3.72 m to 5001", or "left out: 2 m to untagged hemlock of 400 cm".

In the download, `east_m` and `north_m` are filled only for a placed new tree. `set_aside` is filled
only for a stem that was recorded anyway. It has "diameter", "species", "quadrat", "tolerances", or the
neighbor's tape as `tapes` writes it.

### Taking a record back

You can take a record back in the register, which asks first if it has measurements, or by Undo, which
brings back its sheet.

- Taking back a retagging makes the stem missing again, and taking back a new tree takes it off the
  map. Either way, its tag leaves the tags read of every other record, and the register's question
  names those records. They're otherwise unchanged, tapes included, and stay recorded.
- Taking back *Mark found* changes no other record, since they read the tree's own tag. The tree stays
  found if any did, and the page says so and names those records.
- Sheets aren't changed. If one still has a tag that has come off, clear that tag before you record
  it, or the stem will count as found again. A new tree's tag is "no such tag" until it's given out
  again, and then means the tree that has it.

### Saving

A change to your records counts only once all of it is saved. If it can't be, the page says so, and the
census and the sheet stay as they were.

While the saved census can't be read, the page says so and offers no tree for your own trunk, and no
change is saved over it. A tab that missed the damage finds out at its next change.

Records that earlier versions saved still open, and are left as they are:

- A new tree from before trees were placed has no place, whatever its tapes.
- A record that counted a set-aside tag as read still does.
- A practice record that went into the real census stays there, until you take it back in the register.
- A stem that was left as "Tag read", after its retagging was taken back, can't be told from one that
  wears its own tag. To free it, take back the records that have it under `tags_read` in the download.

### Practice

Practice follows the same rules, in a census of its own that starts from the crew's first sweep.
Neither census affects the other's candidates, advice, map, places or new tags, though the tolerances
are one setting for both. The register, its totals and the download show only the real census, and a
practice record says "Practice only: this isn't in your records."

- The practice census outlasts a reload, and a new tab starts afresh. A trunk that's already in it
  isn't set again.
- A new tree that practice has placed stands in its woods, where it can be taped. One with no place
  doesn't, and practice has no *Place it*, so to place it, Undo and tape again.
- Practice can record even when storage is full or off, though a reload may then lose it. It also
  goes on, under the notice, while your real records can't be read.

### Tags on the map

A close view labels the stems with their tags. Labels are sized for 11 pixels or more on a screen from
320 wide (but see "Limits"). "North" and the scale are as large, and have a strip of their own above
the map, so they cover no label and no stem.

A label never overlaps another, or covers a candidate's mark, halo included, or the "measure next"
ring. The middle of a candidate's label is nearer its own stem than any other candidate. A label that
has no such spot is dropped, and zooming in doesn't bring it back. The candidates, the sheet's tags and
the suggested tree are kept longest, in that order. Their labels can go on any of the four sides, and
the others' only below.

## What's proved, and what's only tested

### Proved

These hold for every sheet, every census, real or practice, and every setting of the tolerances, up to
the gaps under "Where the proofs stop".

- **Each line of the sheet is either one neighbor, under its own letter, or is named as left out,** and
  it's left out just when the rules say. The same lines count in *Place it*, less those with no tag or
  the tree's own.
- **The search is exact.** Every candidate fits, with a different stem for each neighbor, and every
  missing stem that fits is listed, once.
- **A found tree or a new tree is never a candidate.**
- **"Whatever the tape reads, at most one candidate will be left" is true** whenever the advice says
  so, as long as nothing else changes on the sheet, in the tolerances or in the census. The advice
  only asks for a tag whose tree has been found and has a place.
- **A forecast for "The nearest …" never names a tree that a neighbor could be,** or passes over a
  nearer one of that kind that could still be untaped.
- **"Check first" has just the lines that the rules give,** with a found tree first. A stem that a line
  names would fit just as that line says, while the lines that are left out stay out, and a line's
  count is exact. The wider tolerances are never narrower than your own or the usual ones.
- **A trunk that fits a stem or a placed new tree always has a candidate or something to check.** Every
  missing stem that would fit at the usual tolerances is named or counted, however your own are set.
- **Only a missing stem of the register can be recorded anyway,** and any can be if it's the only one
  on its line.
- **No record drops or alters a measurement,** short of being placed afresh or taken back. Only a stem
  that's recorded anyway has something set aside.
- **A record's tags read are just those that the rules give.** Recording it makes those trees and its
  own found, and no others.
- **No two records have the same tag,** and a new tree never gets the tag of a stem in the register.
- **A tree is placed only where every tape that counts fits,** and never when a spot over 1 m from there
  fits too. The answer is the first of the four that applies, and a place is the best spot, ties
  included. A new tree is recorded with that place, and a retagging with none.
- **Placing a recorded tree changes only its place, its tapes and its tags read,** which it adds to.
  It changes nothing if the tapes give no place.
- **Taking back a retagging makes that stem missing again, and taking back a new tree frees its tag.**
  Every other record keeps its measurements and its place, and loses only that tag from its tags read.
- **No record that was made for a practice trunk is added to the real census.**
- **The page asks before it gives up unreadable records,** and before the register takes back a record
  that has measurements.
- **The spaces that are set out for the map's labels** never overlap, reach above the map, or cover the
  space that's given for a candidate's mark or the ring. The middle of a candidate's is nearer its own
  mark than any other candidate's.

The compiler also checks that the page searches and advises only through the proved functions in
`inquiry.stet`, that nothing but *Place it* moves a saved place, and that only the register and Undo
take a record back.

One rule is checked each time that a census is loaded. If it has a tag twice, a number out of range, or
a place for anything but a new tree, it counts as unreadable.

### Where the proofs stop

The proofs are about calls that return, so they don't rule out a panic. They also rely on these, which
are only tested:

- The search, placing and their claims share one definition of "fits", in `fit.stet`. Each limit in
  the table is proved there, and so is that a tag is never taken for another, and that an untagged
  neighbor is held to the same limits as the trunk. That a stem fits just when it meets all of the
  limits is only tested. So are the species' growth and look-alikes, the usual tolerances, and how much
  wider the wider ones are.
- Placing and its claims share the sum of squared misses.
- Placing a record, taking one back and their claims share the way that a record is told from a later
  one of the same tag.
- Typed text is turned into millimeters and centimeters, and a record's tapes and `set_aside` are
  turned into text.
- The page passes the proved functions the current sheet, the tapes in *Place it*, your tolerances and
  the census that you're working in, and shows the answers that it gets. It marks a record that's made
  in practice as one.

### Only tested

- All that's drawn and written on the page is only tested, and so is the download. That includes saying
  that no candidate fits and raising a new tree, and naming the records that read a tag.
- So are the order of the candidates, which neighbor is suggested, the forecasts for a tag, that a
  forecast is withheld only when it must be, and that the advice makes its promise when it could. In 150
  practice rounds, following the suggestions ends at the right tree, or at none for a new one.
- The rules under "Saving" are tested, as are reloading and working in two tabs, including one that has
  missed the other's record. A record that loses a tag, or is placed, is tested to stay recorded on its
  sheet, where it can still be undone.
- To test that practice and your records don't otherwise affect each other, each kind of change is made
  to one census, and what the other shows is compared before and after. Two tabs that practice in turn
  are each set the same trunks, once.
- The labels, "North" and the scale are measured in Chromium at eight widths, with no scroll bar and the
  usual font size, for their size, their places and which are kept. The labels are measured against the
  marks and the ring as they're drawn for 26 stems that have a close look-alike, each at one of four
  widths.

The tests also compare the search and the forecasts with trying every arrangement, placing with trying
every point, and each line under "Check first" with changing the sheet and searching again.

## Limits

The owner has accepted these.

- An unrecorded sheet outlasts a reload, but closing its tab drops it.
- Going Back to an earlier visit in the same tab can lose the unrecorded sheet and the practice census.
- The page doesn't open with no signal, though nothing that's saved is lost.
- Map labels, "North" and the scale can be under 11 pixels beside a scroll bar or with a larger font.
- A new tree's tag that was taken back can be given out again while another record's tapes name it.
- A new tree that's taken back and recorded again may get another tag than the one that's on it.
- Nothing warns of a trunk that's already recorded, if its stem doesn't fit the sheet or has no place.
- An untagged neighbor can be matched to a stem whose tag is on a line that's left out.
- A forecast can name a tree that's on a line that's left out.
- "Without neighbor C" doesn't allow for a second tape to C's tag, which counts once C is removed.
- Undo doesn't ask before it erases a place and tapes that *Place it* has saved since.
- *Place it* doesn't warn when the place is a missing stem's.
- Taking a record back doesn't say that the trees which only it had read will be missing again.
- A match that was forced by a slider has an empty `set_aside`, like one at the usual tolerances.
- A browser whose storage is full or turned off can search and practice, but can't make real records.
- An unreadable census isn't mended. The worker can download what's left, and carry on from the last
  one that the tab could read, or else from an empty one. A copy stays under `census.unread` if
  there's room.
- Damage that leaves a valid census, such as a changed digit, isn't noticed.
- Browsers have no lock on their storage, so if two tabs record within a few milliseconds of each
  other, one record can be lost.

## The code

The code is all in `site/src`, and the styles are in `site/style.css`. Each name here is a `.stet` file.

| Files | What they hold |
|-|-|
| `species`, `plot`, `fit` | The trees, the plot, and what it means for a stem to fit |
| `sheet`, `fresh_tapes` | The field sheet and how it's read, and how *Place it* is read |
| `search`, `pairing` | The search for candidates |
| `advice`, `proofs/advice` | The neighbor to measure next, and the lemmas about it |
| `doubts`, `placing` | "Check first", and where a new tree stands |
| `entry`, `census` | One record, and the keeping of them all |
| `inquiry` | The search, the advice and "Check first" within one census, with the claims that a worker relies on |
| `words` | How measurements and tapes are written |
| `forest`, `woods` | The made-up register, and how the plot stands today |
| `desk`, `logbook` | The page's state: the sheets and the practice census, and the real census |
| `app`, `unreadable` | The page's frame, and the notice for a census that can't be read |
| `identify`, `sheet_form`, `findings`, `sketch`, `advice_card`, `no_match`, `outcome` | The screen on which a trunk is identified |
| `plot_map`, `marks`, `tag_labels`, `labels`, `frame` | The map, its marks and their sizes, its labels and their layout, and what it takes in |
| `scene`, `scenery`, `camera` | The picture of the practice woods, styled by `scene.css` and `scenery.css` |
| `register`, `place_form` | The register with its download, and *Place it* |

A file's tests are beside it, in a `.tests` file of the same name. `tapes.tests` follows a record's
tapes through every way of recording. The tests share their steps in `worker.tests`, and their sample
trees in `samples.tests`. Spec functions and the tests' slow models are kept apart from the code that
they check, however alike they look, so that one slip can't change both.

At the top of the project, `saved/` has the forms in which the page has saved its data, and
`proofs/found/` has proofs that were slow to find. Stet writes both.

The page uses Stet's look, data table, zoomable frame, tabs, dialog, toasts and icons. It leaves out
the combobox, since nine species suit a plain select, and offering tags to pick from would invite a
guess at a number that ought to be read off the tree.
