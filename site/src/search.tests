import ./samples { stem_at, tagged, untagged }

// Beech 1 has two hemlocks 3 m away, and beech 2 has only one.
fn grove() -> List<Stem> {
  [
    stem_at(1, 1_000, 1_000),
    stem_at(2, 1_620, 1_000),
    stem_at(3, 1_300, 1_000, species: :hemlock),
    stem_at(4, 1_000, 1_300, species: :hemlock),
  ]
}

fn offered(neighbors: List<Neighbor>, found: List<Tag> = []) -> List<Int> {
  trunk = Trunk { diameter: 212, species: :beech, neighbors }
  search(grove(), Set.of(found), trunk, Tolerances {}).map(candidate => Int(candidate.stem.tag))
}

test "with no tapes, every stem of the right size and species is offered" {
  expect offered([]) == [1, 2]
}

test "the candidate that's nearest to the tape comes first" {
  expect offered([tagged(3, 302)]) == [1, 2]
  expect offered([tagged(3, 318)]) == [2, 1]
}

test "two neighbors can't be the same stem" {
  expect offered([untagged(300), untagged(310)]) == [1]
  expect offered([untagged(300), tagged(3, 310)]) == [1]
  expect offered([untagged(300), untagged(300), untagged(300)]) == []
}

test "a trunk can't be its own neighbor" { expect offered([untagged(10)]) == [] }

test "a tree that was found isn't offered, but can still be a neighbor" {
  expect offered([untagged(300)], found: [1, 3]) == [2]
}

test "middling growth comes before none, and the likely species before its look-alike" {
  mapped = [
    stem_at(1, 0, 0, species: :red_maple, diameter: 215),
    stem_at(2, 0, 0, species: :sugar_maple, diameter: 203),
    stem_at(3, 0, 0, species: :red_maple, diameter: 200),
  ]
  candidates = search(mapped, Set(), Trunk { diameter: 215, species: :red_maple }, Tolerances {})
  expect candidates.map(candidate => candidate.stem.tag) == [3, 2, 1]
}

// Stems and tapes come in half meters, so that many of them clash.
type Steps = Int where 1 <= it <= 5

// Tries every way to give the tapes to different stems.
fn can_be_taped(center: Stem, others: [Stem], tapes: [Int]) -> Bool {
  tape = tapes.first() else return true
  others.any(other => {
    length = F64(other.at.x - center.at.x).hypot(F64(other.at.y - center.at.y))
    (length - F64(tape)).abs() <= 30.0
      and can_be_taped(center, others.filter(stem => stem != other), tapes[1..])
  })
}

test "the search agrees with trying every arrangement" (
  places: List<(Steps, Steps, Bool)>,
  steps: List<Steps>,
) {
  var mapped = List<Stem>(), found = Set<Tag>()
  for i, (x, y, is_found) in places[..min(places.size, 8)] {
    mapped.push(stem_at(i + 1, x * 50, y * 50))
    if is_found { found.add(i + 1) }
  }

  tapes = steps[..min(steps.size, 5)].map(count => count * 50)
  trunk = Trunk { diameter: 200, neighbors: tapes.map(tape => untagged(tape)) }
  expected = mapped.filter(
    stem => not found.has(stem.tag)
      and can_be_taped(stem, mapped.filter(other => other != stem), tapes)
  )
  stems = search(mapped, found, trunk, Tolerances {}).map(candidate => candidate.stem)
  expect stems.sorted_by(stem => stem.tag) == expected
}
