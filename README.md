# Which Tree Is This

A web page that gives a tree its lost number back. You enter an untagged trunk's diameter, its
likely species and taped distances to a few neighbors. The page searches a made-up register of 2,400
stems, draws the candidates that are left, and suggests which neighbor to measure next.

It's written in Stet, and has no server. Stet's pages are experimental, and this one has only been
tried in Chromium.

    stet run --watch    # serves the page, and prints its address
    stet test           # runs the tests
    stet prove          # proves the claims
    stet release        # writes the site to site/dist

## Using it

- **Practice** stands you at a trunk in a simulated wood. Pick a neighbor to tape it, or press
  *Measure it* to follow the suggestion. Record your answer, and you're told whether it was right.
  Some of the trunks are new trees.
- **My own trunk** is the same sheet, left blank. Try a 29.8 cm beech that's 4.4 m from tag 2341.
- **Register** lists every stem. There you can mark a tree as found, take a record back, or download
  your records as CSV.

Records stay in your browser. Practice trunks go in the same census as your own.

## What counts as a fit

| Entry | A recorded stem fits if |
|-|-|
| Diameter | it has grown by no more than its species can in five years (20 to 45 mm), and hasn't shrunk, give or take 5 mm |
| Species | it's that species or its look-alike: the other maple, oak, birch or conifer |
| Quadrat | it's in that 20 m square, or up to 2 m past its edges |
| Distance | it's within 30 cm of the tape, from the middle of one trunk to the middle of the other |

Only the trunk's diameter is needed. The growth, the two errors and the look-alikes can be changed
under *Tolerances*. The growth limits are made up, like the plot.

## The rules, and how they're checked

These are **proved**, for every input:

- **Each observed neighbor is matched to a different recorded stem,** and never to the candidate
  itself (`search.stet`, `pairing.stet`).
- **A tree that's already been found in this census is never among the candidates.** That covers the
  crew's finds, each recorded tag, and the tagged neighbors listed in each record (`census.stet`).
- **The search is exact.** Every candidate fits all the measurements that the search was given, and
  no stem that's still missing and fits them is left out. So an empty answer means that none fits.
- No tag is recorded twice, and taking one record back leaves the others.

The search and its claims share one definition of "fits", in `fit.stet`. A few facts about it are
proved, such as that a tag is never taken for another. Its limits, in the table above, are tested at
their edges.

These are **only tested**:

- **When no candidate fits, the page says so and raises the possibility of a new tree.** It also
  says which entries to check first.
- Reading the sheet, making a record from it, saving, and working in two tabs.
- The order of the candidates, the suggestions, and the promise that a tape will leave at most one.
  In 150 practice rounds, following the suggestions ends at the right tree, or at none for a new one.
- All that's drawn and written on the page. The search is also compared with one that tries every
  arrangement.

## Choices where the brief was silent

- A neighbor that's half entered or mistaken is left out of the search, and the page says so.
- A tree that's been found can still be a neighbor, even one that's entered without its tag.
- Recording a trunk counts its tagged neighbors as found, since their tags were read.
- A neighbor that's itself a new tree has no stem to match, so leave it off the sheet.
- New trees are tagged from 5001. They aren't mapped, so they can't serve as neighbors.
- A sheet holds eight neighbors. A suggestion weighs the best 40 candidates, and trees within 7.5 m.
- Browsers have no lock on their storage, so if two tabs record within a few milliseconds of each
  other, one record can be lost.

## The code

It's all in `site/src`.

| Part | Files |
|-|-|
| The rules | `species`, `plot`, `fit`, `pairing`, `search`, `advice`, `doubts`, `sheet`, `census` |
| The made-up world | `forest` is the register, and `woods` is how it stands today |
| State | `desk` has the sheet, and `logbook` has the saved census |
| Views | `app`, `identify`, `register`, and the files that they import |

The page uses Stet's look, data table, zoomable frame, tabs, dialog, toasts and icons. It leaves out
the combobox, since nine species suit a plain select, and offering tags to pick from would invite a
guess at a number that ought to be read off the tree.
