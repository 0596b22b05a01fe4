import ./samples { sapling_neighbors, tagged, untagged }

const usual = Tolerances {}

fn placed_at(x: Int, y: Int) -> Placing { :placed(Point { x, y }) }
fn tape(x: Int, y: Int, distance: Int) -> Tape { Tape { to: Point { x, y }, distance } }

test "three tapes to the register's tags place a tree, if they meet in one place" {
  two = sapling_neighbors[..2]
  expect locate([], usual) == :too_few_tapes and locate(two, usual) == :too_few_tapes
  expect locate(sapling_neighbors, usual) == placed_at(10_050, 7_150)
  expect locate(two + [tagged(2_093, 598)], usual) == :no_spot

  in_line: List<Neighbor> = [tagged(2_341, 252), tagged(2_098, 329), tagged(2_093, 398)]
  expect locate(in_line, usual) == :several_places
  expect locate(in_line + [tagged(2_077, 298)], usual) == placed_at(10_050, 7_150)
}

test "a tape to a new tree, or to one with no tag, neither places a tree nor stops that" {
  two = sapling_neighbors[..2]
  others: List<Neighbor> = [tagged(5_001, 900), untagged(900)]
  expect locate(two + others, usual) == :too_few_tapes
  expect locate(others + sapling_neighbors, usual) == placed_at(10_050, 7_150)
}

test "ties go west, then south" {
  // These tags are the same on either side of a line that runs between two spots.
  across = [tape(705, 1_000, 300), tape(1_305, 1_000, 300), tape(1_005, 1_300, 300)]
  expect by_tapes(across, usual) == placed_at(1_000, 1_000)
  along = across.map(it => tape(it.to.y, it.to.x, it.distance))
  expect by_tapes(along, usual) == placed_at(1_000, 1_000)

  // Two spots miss these by nothing, and the one to the west is also to the north.
  slanting = [tape(705, 705, 424), tape(1_305, 1_305, 424), tape(605, 605, 566)]
  expect misses(Point { x: 1_010, y: 1_000 }, slanting) == 0
  expect by_tapes(slanting, Tolerances { tape: 1 }) == placed_at(1_000, 1_010)
}

test "a spot that's just 1 m from the best is the same place, and one any farther isn't" {
  // Tags in a line can't tell one side of it from the other.
  exact = Tolerances { tape: 0 }
  mirrored = [tape(1_000, 1_000, 50), tape(1_120, 1_000, 130), tape(880, 1_000, 130)]
  expect by_tapes(mirrored, exact) == placed_at(1_000, 950)
  wider = [tape(1_000, 1_000, 60), tape(1_080, 1_000, 100), tape(920, 1_000, 100)]
  expect by_tapes(wider, exact) == :several_places
}

test "a tree can stand on the plot's edge, and never beyond it" {
  expect by_tapes([tape(300, 0, 300), tape(0, 400, 400), tape(300, 400, 500)], usual)
    == placed_at(0, 0)
  corner = [tape(19_700, 10_000, 300), tape(20_000, 9_600, 400), tape(19_700, 9_600, 500)]
  expect by_tapes(corner, usual) == placed_at(20_000, 10_000)
  beyond = [tape(1_000, 9_900, 300), tape(1_400, 9_900, 500), tape(600, 9_800, 566)]
  expect by_tapes(beyond, usual) == :no_spot
}

// The rule as its owner worded it, tried on every point within 12 m of the northwest corner.
fn placed_plainly(tapes: [Tape], tolerance: Int) -> Placing {
  if tapes.size < 3 { return :too_few_tapes }
  var spots = List<(F64, Int, Int)>()
  for x in 0..=1_200 by 10 {
    for y in 8_800..=10_000 by 10 {
      var fits = true, sum = 0.0
      for it in tapes {
        length = F64((it.to.x - x).pow(2) + (it.to.y - y).pow(2)).sqrt()
        fits = fits and (length - F64(it.distance)).abs() <= F64(tolerance)
        sum += (length.round() - F64(it.distance)) * (length.round() - F64(it.distance))
      }

      if fits { spots.push((sum, x, y)) }
    }
  }

  var best = spots.first() else return :no_spot
  for spot in spots {
    if spot.0 < best.0 { best = spot }
  }

  is_spread = spots.any(spot => F64(spot.1 - best.1).hypot(F64(spot.2 - best.2)) > 100.001)
  if is_spread { :several_places } else { placed_at(best.1, best.2) }
}

type Offset = Int where 0 <= it <= 400
type Slip = Int where -40 <= it <= 40

test "placing agrees with trying every point" (
  tree: (Offset, Offset),
  tags: List<(Offset, Offset, Slip)>,
  tolerance: fit.TapeError,
) {
  at = Point { x: tree.0, y: plot.height - tree.1 }
  tapes = tags[..min(tags.size, 5)].map(((x, south, slip)) => {
    to = Point { x, y: plot.height - south }
    Tape { to, distance: max(at.distance(to) + slip, 1) }
  })

  expect by_tapes(tapes, Tolerances { tape: tolerance }) == placed_plainly(tapes, tolerance)
}
