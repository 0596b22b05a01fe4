import ./fit { Neighbor, Trunk }
import ./samples { new_stem_at, stem_at, tagged, untagged }

const usual = Tolerances {}

const beech = Trunk { diameter: 210, species: :beech }

fn candidates_in(mapped: [Stem], found: [Tag], neighbors: List<Neighbor>) -> List<Candidate> {
  search.search(mapped, Set.of(found), Trunk { ..beech, neighbors }, usual)
}

fn advice_in(
  mapped: [Stem],
  found: [Tag],
  neighbors: List<Neighbor> = [],
  skipped: List<Target> = [],
) -> Advice? {
  advise(
    mapped,
    Set.of(found),
    Trunk { ..beech, neighbors },
    candidates_in(mapped, found, neighbors),
    usual,
    skipped,
  )
}

// Two beeches are 2 m apart. The hemlock is as far from one as from the other, and the oak and the
// pine are in line with them.
fn twins() -> List<Stem> {
  [
    stem_at(1, 1_000, 1_000),
    stem_at(2, 1_200, 1_000),
    stem_at(3, 1_100, 1_100, species: :hemlock),
    stem_at(4, 1_500, 1_000, species: :red_oak),
    stem_at(5, 500, 1_000, species: :white_pine, diameter: 500),
  ]
}

test "the nearest tag that separates two candidates is chosen over a nearer one that doesn't" {
  advice = advice_in(twins(), [3, 4, 5]) else panic("there's advice")
  expect advice.target == :tagged(4) and advice.is_decisive
  expect advice.forecasts.map(it => (Int(it.candidate), it.sighting()?.distance else 0))
    == [(1, 500), (2, 300)]
}

test "a tag that nobody has seen in this census isn't asked for" {
  advice = advice_in(twins(), [3]) else panic("there's advice")
  expect advice.target == :nearest(:red_oak) and not advice.is_decisive
}

test "a skipped target gives way to the next best" {
  expect advice_in(twins(), [3, 4, 5], skipped: [:tagged(4)])?.target == :tagged(5)
}

test "a lone candidate is checked by the nearest tag that hasn't been taped" {
  expect advice_in(twins(), [2, 3, 4])?.target == :tagged(3)
  expect advice_in(twins(), [2, 3, 4], neighbors: [tagged(3, 141)])?.target == :tagged(2)
}

test "candidates that are far apart get advice that can be followed at either" {
  mapped = [
    stem_at(1, 1_000, 1_000),
    stem_at(2, 9_000, 1_000),
    stem_at(3, 1_200, 1_000, species: :hemlock),
    stem_at(4, 9_500, 1_000, species: :hemlock),
  ]
  expect advice_in(mapped, [3, 4])?.target == :nearest(:hemlock)
}

test "there's no advice without a candidate, or without a tree in reach" {
  expect advice_in(twins(), [1, 2]) is none
  expect advice_in([stem_at(1, 0, 0), stem_at(2, 5_000, 0)], []) is none
}

// Two beeches in line with a tagged oak.
fn is_decisive_for(apart: Int, tape: Int) -> Bool {
  mapped = [stem_at(1, 100, 0), stem_at(2, 100 + apart, 0), stem_at(3, 0, 0, species: :red_oak)]
  candidates = candidates_in(mapped, [3], [])
  advise(mapped, Set.of([Tag(3)]), beech, candidates, Tolerances { tape }, [])?.is_decisive == true
}

test "advice is decisive once two forecasts are farther apart than twice the tape's error" {
  for tape in [5, 30, 65, 100] {
    expect not is_decisive_for(2 * tape, tape) and is_decisive_for(2 * tape + 2, tape)
  }
}

test "advice isn't decisive if there are candidates that weren't weighed" {
  // Forty beeches are each 15 cm farther from the oak. The last has a twin, which is listed after
  // it.
  var mapped = List.filled_by(40, i => stem_at(i + 1, 100 + 15 * i, 0))
  mapped.extend([stem_at(41, 0, 100 + 15 * 39), stem_at(50, 0, 0, species: :red_oak)])
  (found, tight) = (Set.of([Tag(50)]), Tolerances { tape: 5 })
  candidates = candidates_in(mapped, [50], [])
  expect advise(mapped, found, beech, candidates[..40], tight, [])?.is_decisive == true
  advice = advise(mapped, found, beech, candidates, tight, []) else panic("there's advice")
  expect advice.target == :tagged(50) and not advice.is_decisive
}

type Nearby = Int where 0 <= it <= 250

test "after decisive advice, no reading leaves two candidates" (a: Nearby, b: Nearby, c: Nearby) {
  mapped = [stem_at(1, a, b), stem_at(2, b, c), stem_at(3, c, a), stem_at(4, 300, 0)]
  advice = advice_in(mapped, [4]) else panic("there's advice")
  if not advice.is_decisive { return }
  for reading in 1..=450 {
    expect candidates_in(mapped, [4], [tagged(4, reading)]).size <= 1
  }
}

test "a new tree of no sure species could be the nearest of any" {
  hemlock = Target.nearest(:hemlock)
  expect hemlock.describes(new_stem_at(5_001, 0, 0, species: none))
  expect not hemlock.describes(new_stem_at(5_001, 0, 0, species: :beech))
}

test "a new tree can't have caught up with a thicker stem" {
  (sapling, thicker) = (new_stem_at(5_001, 0, 0), stem_at(1, 0, 0, diameter: 66))
  expect not look_alike(sapling, thicker, usual)
  expect look_alike(Stem { ..sapling, is_new: false }, thicker, usual)
}

test "a tag's forecast stands, though an untagged neighbor could be that tree" {
  mapped = [stem_at(1, 0, 0), stem_at(2, 100, 0, :hemlock), stem_at(3, 0, 110, :hemlock)]
  advice = advice_in(mapped, [3], [untagged(100)]) else panic("there's advice")
  expect advice.target == :tagged(3) and advice.forecasts[0].sighting()?.distance == 110
}

// Every way to give each neighbor a stem of its own.
fn arrangements(center: Stem, others: [Stem], neighbors: [Neighbor]) -> List<List<Stem>> {
  neighbor = neighbors.first() else return [[]]
  others.filter(stem => usual.fits_neighbor(center.at, stem, neighbor)).flat_map(stem => {
    rest = arrangements(center, others.filter(other => other != stem), neighbors[1..])
    rest.map(matched => matched + [stem])
  })
}

// The tree that the worker would come to under each arrangement, without repeats.
fn could_find(center: Stem, mapped: [Stem], neighbors: [Neighbor], wanted: Species?) -> List<Tag?> {
  others = mapped.filter(stem => stem != center)
  fitting = others.filter(stem => wanted is none or stem.species == wanted)
  nearest = arrangements(center, others, neighbors).map(
    taped => fitting
      .filter(stem => not taped.has(stem))
      .min_by(stem => stem.at.distance(center.at))?.tag
  )
  Set.of(nearest).keys()
}

// Stems and tapes come in half meters, so that many of them clash, and all are in reach.
type Steps = Int where 1 <= it <= 4
type Grove = List<(Steps, Steps, Bool)> where it.size <= 7
type Tapes = List<(Steps, Bool)> where it.size <= 3

test "the nearest tree is forecast just when every arrangement agrees on it" (
  grove: Grove,
  tapes: Tapes,
) {
  var mapped: List<Stem> = [stem_at(1, 100, 100)]
  for i, (x, y, is_beech) in grove {
    mapped.push(stem_at(i + 2, x * 50, y * 50, if is_beech { :beech } else { :hemlock }))
  }

  neighbors =
    tapes.map(((steps, is_sure)) => untagged(steps * 50, if is_sure { :hemlock } else { none }))
  var skipped = List<Target>()
  while advice_in(mapped, [], neighbors, skipped) is some(advice) {
    :nearest(wanted) = advice.target else panic("no tag has been seen")
    for forecast in advice.forecasts {
      ways = could_find(mapped[forecast.candidate - 1], mapped, neighbors, wanted)
      expect forecast.sighting()?.stem.tag == if ways is [only] { only } else { none }
      expect (forecast.prospect == :depends) == (ways.size > 1)
    }

    skipped.push(advice.target)
  }
}
