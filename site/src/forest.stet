// The made-up forest. It's grown from a fixed seed when the page is built.
import random { Rng }
import ./plot { Point, Stem, Tag }
import ./species { Species }

pub const first_tag = 1_001
pub const stem_count = 2_400

// The crew has read every tag that it could find in the columns west of this one.
pub const swept_columns = 7

// A ground fire took most of the tags here.
pub const burn_center = Point { x: 10_200, y: 7_400 }
pub const burn_radius = 1_900

// What has become of a stem since the last census. The search knows nothing of this.
pub type Fate = kept_tag | lost_tag | fell
pub data Tree { stem: Stem, fate: Fate }

pub const trees: List<Tree> = grow_forest()
pub const register: List<Stem> = trees.map(tree => tree.stem)

pub const found_by_crew: List<Tag> =
  trees.filter(tree => tree.fate == :kept_tag and is_swept(tree.stem.at)).map(tree => tree.stem.tag)

// A proof can't grow the forest, so the build works this out for it.
const is_in_tag_order: Bool = has_tags_in_order(register)

fn has_tags_in_order(stems: [Stem]) -> Bool {
  stems.size == stem_count and stem_count.all_below(i => stems[i].tag == first_tag + i)
}

pub proof fn tags_are_in_order() {
  claim register.size == stem_count
  claim every i in 0..stem_count { register[i].tag == first_tag + i }
  claim plot.has_distinct_tags(register)

  prove is_in_tag_order
}

pub fn stem_with(tag: Int) -> Stem? {
  claim if result is some(stem) { stem.tag == tag and register.has(stem) }
  claim if result is none {
    every stem in register { stem.tag != tag }
  }

  proof tags_are_in_order()
  if first_tag <= tag < first_tag + stem_count { register[tag - first_tag] } else { none }
}

pub fn is_swept(at: Point) -> Bool { at.quadrat().column < swept_columns }

// How far north the brook is, at a distance east.
pub fn brook_at(x: Int) -> F64 {
  east = F64(x)
  5_200.0 - 0.16 * east + 1_100.0 * (east / 2_300.0).sin() + 300.0 * (east / 700.0).sin()
}

fn grow_forest() -> List<Tree> {
  var rng = random.new(plot.last_census), grown = List<Tree>(), ground = Set<(Int, Int)>()
  while grown.size < stem_count { plant_clump(edit grown, edit ground, edit rng) }
  grown.truncate(stem_count)

  // The first crew hung its tags one quadrat at a time.
  grown.sort_by(tree => (tree.stem.at.quadrat().column, tree.stem.at.y))
  for i in 0..grown.size { grown[i].stem.tag = first_tag + i }
  grown
}

// Most trees stand alone. The rest came up together, so they look alike and are hard to tell apart.
fn plant_clump(edit grown: List<Tree>, edit ground: Set<(Int, Int)>, edit rng: Rng) {
  center = Point { x: rng.below(plot.width), y: rng.below(plot.height) }
  species = choose_species(center, edit rng)
  typical_diameter = min(58.0 - 150.0 * (1.0 - rng.float()).ln(), 850.0)
  count = if rng.chance(0.16) { 3 + rng.below(4) } else { 1 }
  is_burned = center.distance(burn_center) < burn_radius
  tag_loss = if is_burned or (count > 1 and rng.chance(0.35)) { 0.85 } else { 0.08 }

  for _ in 0..count {
    at = scatter(center, edit rng) else continue
    diameter = (typical_diameter + 9.0 * rng.normal()).to_int_clamped(plot.least_diameter, 900)
    stem = Stem { tag: first_tag, species, diameter, at }
    if take_ground(stem, edit ground) {
      grown.push(Tree { stem, fate: choose_fate(tag_loss, edit rng) })
    }
  }
}

// How common each species is beside the brook, and up on the slopes.
table abundance(species: Species) -> (F64, F64) {
  :red_maple    => (3.0, 4.0)
  :sugar_maple  => (1.0, 2.5)
  :red_oak      => (0.2, 5.0)
  :white_oak    => (0.1, 2.0)
  :yellow_birch => (4.0, 0.7)
  :paper_birch  => (0.5, 1.5)
  :beech        => (1.0, 3.0)
  :hemlock      => (10.0, 0.6)
  :white_pine   => (1.0, 1.5)
}

fn choose_species(at: Point, edit rng: Rng) -> Species {
  dryness = min(distance_from_brook(at) / 2_500.0, 1.0)
  weights = Species.all.map(species => {
    (wet, dry) = abundance(species)
    wet + (dry - wet) * dryness
  })

  Species.all[rng.weighted(weights) else panic("every weight is positive")]
}

fn choose_fate(tag_loss: F64, edit rng: Rng) -> Fate {
  if rng.chance(0.04) { return :fell }
  if rng.chance(tag_loss) { :lost_tag } else { :kept_tag }
}

// Returns a place near `center`, or none if that falls outside the plot.
fn scatter(center: Point, edit rng: Rng) -> Point? {
  (x, y) = (center.x + rng.below(361) - 180, center.y + rng.below(361) - 180)
  if 0 <= x < plot.width and 0 <= y < plot.height { Point { x, y } } else { none }
}

// Takes the half meter of ground under a stem, unless that's in the brook or beside another stem.
fn take_ground(stem: Stem, edit taken: Set<(Int, Int)>) -> Bool {
  if distance_from_brook(stem.at) < 130.0 { return false }
  (column, row) = (stem.at.x / 50, stem.at.y / 50)
  reach = 1 + stem.diameter / 400
  for x in column - reach..=column + reach {
    for y in row - reach..=row + reach {
      if taken.has((x, y)) { return false }
    }
  }

  taken.add((column, row))
  true
}

fn distance_from_brook(at: Point) -> F64 { (F64(at.y) - brook_at(at.x)).abs() }
