// Works out where a new tree stands. Only tapes to tags of the register count, so that errors don't
// pile up from one new tree to another.
import ./fit { Distance, Neighbor, Tolerances }
import ./forest
import ./plot { Point }

const grid = 10
pub const least_tapes = 3

// A spot that's farther than this from the best is another place.
const most_spread = 100

pub type Placing = too_few_tapes | no_spot | several_places | placed(Point)

pub fn Placing.place(self) -> Point? {
  if self is :placed(at) { at } else { none }
}

// A tape that counts, and where the register has its far end.
data Tape { to: Point, distance: Distance }

fn tapes_that_count(neighbors: [Neighbor]) -> List<Tape> {
  neighbors.filter_map(neighbor => {
    :tagged(tag) = neighbor.identity else return none
    Tape { to: (try forest.stem_with(tag)).at, distance: neighbor.distance }
  })
}

spec fn is_on_grid(at: Point) -> Bool { at.y <= plot.height and at.x % 10 == 0 and at.y % 10 == 0 }

// A point of the plot, on the 10 cm grid, that fits every tape.
spec fn is_spot(at: Point, tapes: [Tape], tolerances: Tolerances) -> Bool {
  is_on_grid(at) and every tape in tapes { tolerances.fits_tape(at, tape.to, tape.distance) }
}

// No spot has a smaller sum of squared misses. Ties go west, then south.
spec fn is_best(at: Point, tapes: [Tape], tolerances: Tolerances) -> Bool {
  is_spot(at, tapes, tolerances) and every other: Point {
    if is_spot(other, tapes, tolerances) {
      (misses(at, tapes), at.x, at.y) <= (misses(other, tapes), other.x, other.y)
    }
  }
}

spec fn has_spot_over_a_meter_from(at: Point, tapes: [Tape], tolerances: Tolerances) -> Bool {
  any other: Point {
    is_spot(other, tapes, tolerances) and other.squared_distance(at) > 100 * 100
  }
}

// Each tape to a tag of the register fits a tree that stands here.
spec fn fits_all(at: Point, neighbors: [Neighbor], tolerances: Tolerances) -> Bool {
  every neighbor in neighbors {
    if neighbor.identity is :tagged(tag) and forest.stem_with(tag) is some(stem) {
      tolerances.fits_tape(at, stem.at, neighbor.distance)
    }
  }
}

pub fn locate(neighbors: [Neighbor], tolerances: Tolerances) -> Placing {
  // A tree is placed only in the plot, where every tape that counts fits.
  claim if result is :placed(at) { at.y <= plot.height and fits_all(at, neighbors, tolerances) }

  // It's never placed when a spot over 1 m from there fits too.
  claim if result is :placed(at) {
    every other: Point {
      if is_on_grid(other) and fits_all(other, neighbors, tolerances) {
        other.squared_distance(at) <= 100 * 100
      }
    }
  }

  // It takes three tapes to the register's tags.
  claim (result == :too_few_tapes)
    == (neighbors.count(it => it.identity is :tagged(tag) and forest.stem_with(tag) is not none)
      < 3)

  by_tapes(tapes_that_count(neighbors), tolerances)
}

fn by_tapes(tapes: [Tape], tolerances: Tolerances) -> Placing {
  // The answer is the first of the four that applies.
  claim (result == :too_few_tapes) == (tapes.size < 3)
  claim if result == :no_spot {
    every at: Point { not is_spot(at, tapes, tolerances) }
  }

  claim if result == :several_places {
    any at: Point {
      is_best(at, tapes, tolerances) and has_spot_over_a_meter_from(at, tapes, tolerances)
    }
  }

  claim if result is :placed(at) {
    is_best(at, tapes, tolerances) and not has_spot_over_a_meter_from(at, tapes, tolerances)
  }

  if tapes.size < least_tapes { return :too_few_tapes }
  spots = spots_for(tapes, tolerances)
  best = spots.min_by(at => (misses(at, tapes), at.x, at.y)) else return :no_spot
  if spots.any(at => at.squared_distance(best) > most_spread * most_spread) {
    return :several_places
  }

  :placed(best)
}

fn misses(at: Point, tapes: [Tape]) -> Int {
  tapes.sum(tape => {
    miss = tape.distance - at.distance(tape.to)
    miss * miss
  })
}

fn spots_for(tapes: [Tape], tolerances: Tolerances) -> List<Point> {
  claim every at: Point { result.has(at) == is_spot(at, tapes, tolerances) }

  // Only the part of the plot that every tape reaches has to be tried.
  var west = 0, east = plot.width, south = 0, north = plot.height
  for tape in tapes {
    invariant west >= 0 and south >= 0 and 0 <= east <= plot.width and 0 <= north <= plot.height
    invariant every at: Point {
      if is_spot(at, tapes, tolerances) { west <= at.x <= east and south <= at.y <= north }
    }

    reach = tape.distance + tolerances.tape
    prove every at: Point {
      if tolerances.fits_tape(at, tape.to, tape.distance) {
        (at.x - tape.to.x).abs() <= reach and (at.y - tape.to.y).abs() <= reach
      }
    } by {
      is_within_square(at, tape.to, reach)
    }

    (west, east) = (max(west, tape.to.x - reach), min(east, tape.to.x + reach))
    (south, north) = (max(south, tape.to.y - reach), min(north, tape.to.y + reach))
  }

  var spots = List<Point>()
  for column in west / grid..east / grid + 1 {
    for row in south / grid..north / grid + 1 {
      invariant every spot: Point {
        spots.has(spot)
          == (is_spot(spot, tapes, tolerances) and (spot.x, spot.y) < (column * grid, row * grid))
      }

      at = Point { x: column * grid, y: row * grid }
      if tapes.all(tape => tolerances.fits_tape(at, tape.to, tape.distance)) { spots.push(at) }
    }
  }

  spots
}

proof fn is_within_square(at: Point, center: Point, reach: Int) {
  require reach >= 0, at.squared_distance(center) <= reach * reach
  claim (at.x - center.x).abs() <= reach and (at.y - center.y).abs() <= reach
}
