// The plot as it stands today, to practice in. The trees have grown, some have fallen, and none is
// quite where it was mapped. The search never sees this, but only what's written on the sheet.
import random { Rng }
import ./advice { Target }
import ./census { Census }
import ./forest
import ./plot { Diameter, Point, Stem, Tag }
import ./sheet { Line, Sheet }
import ./species { Species }
import ./words

// This is farther than any suggested tree can be, even after the errors in the map.
pub const sight = advice.reach + 30

// A beech in the burn, among four others of its size.
const opening_tag = 2_075

// The untagged trunk of one round. A new tree has no `tag`.
pub data Subject { tag: Tag?, species: Species, guess: Species, diameter: Diameter, at: Point }

// `today` has the tree's true place and size.
pub data Standing { today: Stem, wears_tag: Bool }

pub fn species_of(stem: Stem) -> Species {
  stem.species else panic("every tree in the woods has a species")
}

const lost_tags: List<Tag> = list_lost_tags()

fn list_lost_tags() -> List<Tag> {
  lost = forest.trees.filter(tree => tree.fate == :lost_tag and forest.is_swept(tree.stem.at))
  var tags = lost.map(tree => tree.stem.tag), rng = random.new(plot.this_census)
  rng.shuffle(edit tags)
  tags.sorted_by(tag => tag != opening_tag)
}

// One round in five is a new tree.
pub fn subject_of(round: Int) -> Subject {
  var rng = random.stream(plot.last_census, round)
  if round % 5 == 3 { return newcomer(edit rng) }
  tag = lost_tags[round % lost_tags.size]
  stem = as_it_stands(forest.stem_with(tag) else panic("every lost tag is in the register"))
  species = species_of(stem)

  // Now and then the worker takes a species for its look-alike.
  lookalike = Species.all.first_where(kind => kind != species and kind.look == species.look)
  guess = if rng.chance(0.2) { lookalike else species } else { species }
  Subject { tag, species, guess, diameter: stem.diameter, at: stem.at }
}

fn newcomer(edit rng: Rng) -> Subject {
  species = Species.all[rng.below(Species.all.size)]
  x = rng.between(sight, forest.swept_columns * plot.quadrat_side - sight)
  at = Point { x, y: rng.between(sight, plot.height - sight) }
  Subject { tag: none, species, guess: species, diameter: plot.least_diameter + rng.below(18), at }
}

// A new tree has no old tag to be found by, so it's known by its round.
fn is_in_census(round: Int, so_far: Census) -> Bool {
  (subject_of(round).tag is some(tag) and so_far.has_found(tag))
    or so_far.entries.any(entry => entry.practice_round == round)
}

// Returns the first round, from this one on, whose trunk is still untagged and has trees to tape.
pub fn playable_round(from: Int, so_far: Census) -> Int {
  var round = from
  while is_in_census(round, so_far) or subject_of(round).surroundings(Set(), []).size < 12 {
    round += 1
  }

  round
}

fn as_it_stands(stem: Stem) -> Stem {
  var rng = random.stream(plot.this_census, stem.tag)
  half_growth = stem.most_growth() / 2
  x = (stem.at.x + rng.below(17) - 8).clamp(0, plot.width)
  y = (stem.at.y + rng.below(17) - 8).clamp(0, plot.height)
  diameter = stem.diameter + rng.below(half_growth + 1) + rng.below(half_growth + 1)
  Stem { ..stem, diameter, at: Point { x, y } }
}

// The new trees that other rounds placed. One whose species wasn't sure has its round's.
pub fn new_trees_beside(round: Int, so_far: Census) -> List<Stem> {
  so_far.entries.filter_map(entry => {
    (stem, tagged_in) = (try entry.stem(), try entry.practice_round)
    if tagged_in == round { return none }
    Stem { ..stem, species: stem.species else subject_of(tagged_in).species }
  })
}

// The trees in sight, starting with the nearest.
pub fn Subject.surroundings(self, found: Set<Tag>, new_trees: [Stem]) -> List<Standing> {
  var standing = List<Standing>()
  for tree in forest.trees {
    if tree.stem.at.squared_distance(@at) > sight * sight { continue }
    if tree.fate == :fell or tree.stem.tag == @tag { continue }
    wears_tag = tree.fate == :kept_tag or found.has(tree.stem.tag)
    standing.push(Standing { today: as_it_stands(tree.stem), wears_tag })
  }

  for stem in new_trees {
    if stem.at.squared_distance(@at) > sight * sight { continue }
    standing.push(Standing { today: as_it_stands(stem), wears_tag: true })
  }

  standing.sorted_by(tree => tree.today.at.squared_distance(@at))
}

pub fn Subject.first_sheet(self) -> Sheet {
  Sheet { diameter: words.in_centimeters(@diameter), species: @guess }
}

// What the worker writes down after running the tape to a tree.
pub fn Subject.tape_to(self, tree: Standing) -> Line {
  stem = tree.today
  line = Line { distance: words.in_meters(max(@at.distance(stem.at), 1)), practice_tree: stem.tag }
  if tree.wears_tag { return Line { ..line, tag: "{stem.tag}" } }
  Line { ..line, species: stem.species, diameter: words.in_centimeters(stem.diameter) }
}

// The tree that a worker would walk to on this advice, if there is one.
pub fn find(target: Target, surroundings: [Standing], sheet: Sheet, so_far: Census) -> Standing? {
  untaped = surroundings.filter(tree => sheet.line_of(tree.today.tag, so_far) is none)
  untaped.first_where(tree => target.describes(tree.today))
}
