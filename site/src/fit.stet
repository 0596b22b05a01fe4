// What a worker observes, and what it means for a recorded stem to fit that.
import json { Json }
import ./plot { Diameter, Point, Quadrat, Stem, Tag }
import ./species { Species }

// A trunk near a line of stakes may have been mapped on the other side of it.
pub const quadrat_margin = 200

// The crew's tapes are 30 m long.
pub type Distance = Int where 1 <= it <= 3_000

pub const most_tape_error = 100
pub const most_diameter_error = 30
pub const most_growth_percent = 300

pub type TapeError = Int where 0 <= it <= most_tape_error
pub type DiameterError = Int where 0 <= it <= most_diameter_error
pub type GrowthPercent = Int where 0 <= it <= most_growth_percent

pub data Tolerances {
  // This covers the error in the register's map as well as the tape's own.
  tape: TapeError = 30,
  diameter: DiameterError = 5,
  // The growth to allow for, as a share of each species' `most_growth`.
  growth_percent: GrowthPercent = 100,
  allows_lookalikes: Bool = true,
}

pub Tolerances is Json

// What's known of a neighbor. A tag says all that there is to say.
pub type Identity = tagged(Tag) | untagged(species: Species?, diameter: Diameter?)

// The distance is from the middle of one trunk to the middle of the other.
pub data Neighbor { distance: Distance, identity: Identity }

pub fn Neighbor.tag(self) -> Tag? {
  if @identity is :tagged(tag) { tag } else { none }
}

// The trunk that has lost its tag.
pub data Trunk {
  diameter: Diameter,
  species: Species? = none,
  quadrat: Quadrat? = none,
  neighbors: List<Neighbor> = [],
  // The tags of neighbors that have no distance to go by. They can't be the trunk's own.
  untaped_tags: List<Tag> = [],
}

// Whether this tag was read on one of the trunk's neighbors.
pub spec fn Trunk.has_read(self, tag: Tag) -> Bool {
  @untaped_tags.has(tag) or any neighbor in @neighbors { neighbor.identity == :tagged(tag) }
}

pub fn Trunk.tags_read(self) -> List<Tag> {
  claim every tag: Tag { result.has(tag) == @has_read(tag) }

  @neighbors.filter_map(neighbor => neighbor.tag()) + @untaped_tags
}

pub fn Tolerances.most_growth(self, species: Species) -> Int { @share_of(species.most_growth) }
pub fn Tolerances.most_growth_of(self, stem: Stem) -> Int { @share_of(stem.most_growth()) }

fn Tolerances.share_of(self, growth: u8) -> Int { Int(growth) * @growth_percent / 100 }

pub fn Tolerances.fits_diameter(self, stem: Stem, measured: Diameter) -> Bool {
  // A tree that hasn't grown still fits, and one can only seem to shrink by the measuring error.
  claim if measured == stem.diameter { result }
  claim if result { stem.diameter <= measured + @diameter }

  // It has grown by no more than the chosen share of what its species can, give or take the error.
  spec least_growth = measured - @diameter - stem.diameter
  claim result
    == (stem.diameter <= measured + @diameter
      and 100 * least_growth <= @growth_percent * stem.most_growth())

  // A new tree was measured in this census, so it's allowed only the error.
  claim if stem.is_new { result == ((measured - stem.diameter).abs() <= @diameter) }

  growth = measured - stem.diameter
  growth >= -@diameter and growth <= @most_growth_of(stem) + @diameter
}

pub fn Tolerances.fits_species(self, recorded: Species?, guess: Species?) -> Bool {
  claim if recorded is none or guess is none or guess == recorded { result }

  // Another species fits only if it's a look-alike, and those are allowed.
  claim if recorded is some(actual) and guess is some(other) and other != actual {
    result == (@allows_lookalikes and other.look == actual.look)
  }

  (some(actual), some(likely)) = (recorded, guess) else return true
  likely == actual or (@allows_lookalikes and likely.look == actual.look)
}

pub fn Tolerances.fits_tape(self, from: Point, to: Point, taped: Distance) -> Bool {
  // Comparing squares gives the same answer as comparing lengths.
  claim every length in 0..=2 * plot.width {
    if length * length == from.squared_distance(to) { result == ((taped - length).abs() <= @tape) }
  }

  // Few lengths are whole centimeters. One that lies between two fits only if both of those do.
  claim every length in 0..2 * plot.width {
    if length * length < from.squared_distance(to) < (length + 1) * (length + 1) {
      result == (taped - @tape <= length and length + 1 <= taped + @tape)
    }
  }

  // So a tape that fits is within its error of the distance that the page shows.
  claim if result { (taped - to.distance(from)).abs() <= @tape }

  (shortest, longest) = (max(taped - @tape, 0), taped + @tape)
  shortest * shortest <= from.squared_distance(to) <= longest * longest
}

fn fits_quadrat(stem: Stem, quadrat: Quadrat?) -> Bool {
  // A quadrat is 20 m square, and takes in 2 m past each edge.
  claim if quadrat is none { result }
  claim if quadrat is some(square) {
    result
      == ((stem.at.x - (2_000 * square.column + 1_000)).abs() <= 1_200
        and (stem.at.y - (2_000 * square.row + 1_000)).abs() <= 1_200)
  }

  corner = quadrat?.corner() else return true
  reach = plot.quadrat_side + quadrat_margin
  (east, north) = (stem.at.x - corner.x, stem.at.y - corner.y)
  min(east, north) >= -quadrat_margin and max(east, north) <= reach
}

// Whether the stem could be the trunk, leaving the tapes aside.
pub fn Tolerances.fits_trunk(self, stem: Stem, trunk: Trunk) -> Bool {
  @fits_diameter(stem, trunk.diameter) and @fits_apart_from_diameter(stem, trunk)
}

pub fn Tolerances.fits_apart_from_diameter(self, stem: Stem, trunk: Trunk) -> Bool {
  @fits_species(stem.species, trunk.species)
    and fits_quadrat(stem, trunk.quadrat)
    and not trunk.untaped_tags.has(stem.tag)
}

// Whether the stem could be this neighbor of a trunk that stands at `from`.
pub fn Tolerances.fits_neighbor(self, from: Point, stem: Stem, neighbor: Neighbor) -> Bool {
  // A tag that was read is never taken for another.
  claim if result and neighbor.identity is :tagged(read_tag) { stem.tag == read_tag }

  // A neighbor with no tag is held to the same limits as the trunk, and to its tape.
  claim if neighbor.identity is :untagged(species, measured) {
    as_trunk = Trunk { diameter: measured else stem.diameter, species }
    result == (@fits_tape(from, stem.at, neighbor.distance) and @fits_trunk(stem, as_trunk))
  }

  if not @fits_tape(from, stem.at, neighbor.distance) { return false }
  match neighbor.identity {
    :tagged(tag) => stem.tag == tag
    :untagged(guess, none) => @fits_species(stem.species, guess)
    :untagged(guess, some(measured)) =>
      @fits_species(stem.species, guess) and @fits_diameter(stem, measured)
  }
}
