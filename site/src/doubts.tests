import ./plot { Quadrat }
import ./samples { stem_at, tagged, untagged }

fn doubts_in_grove(trunk: Trunk, found: List<Tag> = []) -> List<Doubt> {
  mapped = [
    stem_at(1, 1_000, 1_000),
    stem_at(2, 1_300, 1_000, diameter: 500),
    stem_at(3, 1_000, 1_400, diameter: 500),
  ]
  doubts_about(mapped, Set.of(found), trunk, Tolerances {}).map(lead => lead.doubt)
}

test "each kind of slip is traced to its entry" {
  right = Trunk { diameter: 210, species: :beech, neighbors: [tagged(2, 300), tagged(3, 400)] }
  expect doubts_in_grove(Trunk { ..right, neighbors: [tagged(2, 300), tagged(3, 900)] })
    == [:neighbor(1)]
  expect doubts_in_grove(Trunk { ..right, untaped_tags: [9, 1] }) == [:untaped_tag(1)]
  expect doubts_in_grove(Trunk { ..right, species: :hemlock }) == [:species]
  expect doubts_in_grove(Trunk { ..right, quadrat: Quadrat { column: 3, row: 3 } }) == [:quadrat]
  expect doubts_in_grove(Trunk { ..right, diameter: 260 }) == [:diameter, :tolerances]
  expect doubts_in_grove(Trunk { ..right, diameter: 261 }) == [:diameter]
}

test "a tolerance that was turned right down is widened to the usual one" {
  mapped = [stem_at(1, 1_000, 1_000), stem_at(2, 1_300, 1_000, diameter: 500)]
  trunk = Trunk { diameter: 230, neighbors: [tagged(2, 330)] }
  usual = Tolerances {}
  for tight in [
    Tolerances { ..usual, tape: 5 },
    Tolerances { ..usual, diameter: 0, growth_percent: 0 },
  ] {
    expect doubts_about(mapped, Set(), trunk, tight).any(lead => lead.doubt == :tolerances)
  }
}

test "a found tree comes first if it fits the sheet as it stands" {
  right = Trunk { diameter: 210, species: :beech, neighbors: [tagged(2, 300), tagged(3, 400)] }
  expect doubts_in_grove(right, found: [1]) == [:found_tree]
  expect doubts_in_grove(Trunk { diameter: 210 }, found: [1]) == [:found_tree, :diameter]
  at_neighbor = Trunk { diameter: 500, neighbors: [tagged(1, 300)] }
  expect doubts_in_grove(at_neighbor, found: [1, 2]) == [:found_tree, :neighbor(0)]
  expect doubts_in_grove(Trunk { ..right, diameter: 260 }, found: [1]) == []
  expect doubts_in_grove(Trunk { ..right, neighbors: [tagged(2, 331)] }, found: [1]) == []

  // Its tag was read on another tree, just now.
  expect doubts_in_grove(Trunk { ..right, untaped_tags: [1] }, found: [1]) == []
}

test "a tree that was found raises no doubt about an entry" {
  expect doubts_in_grove(Trunk { diameter: 210, species: :hemlock }, found: [1]) == []
}

test "a recruit can be no thicker than five years' growth past 5 cm" {
  expect could_be_recruit(Trunk { diameter: 80, species: :beech }, Tolerances {})
  expect not could_be_recruit(Trunk { diameter: 81, species: :beech }, Tolerances {})
  expect could_be_recruit(Trunk { diameter: 100 }, Tolerances {})
}

test "whichever one entry is wrong, it's among those to check" (wrong: Trunk, slip: fit.Neighbor) {
  right = Trunk { diameter: 210, species: :beech, neighbors: [tagged(2, 300), tagged(3, 400)] }

  // This names every field, so that one that's added to a trunk has to be tried here too.
  Trunk { diameter, species, quadrat, neighbors: _, untaped_tags: _ } = wrong
  expect doubts_in_grove(Trunk { ..right, diameter }).has(:diameter)
  expect doubts_in_grove(Trunk { ..right, species }).has(:species)
  expect doubts_in_grove(Trunk { ..right, quadrat }).has(:quadrat)
  expect doubts_in_grove(Trunk { ..right, neighbors: [slip, tagged(3, 400)] }).has(:neighbor(0))
  expect doubts_in_grove(Trunk { ..right, untaped_tags: [1] }).has(:untaped_tag(1))
}

// Stems and tapes come in half meters, so that many of them clash.
type Steps = Int where 1 <= it <= 4
type Kind = Int where 0 <= it <= 2

// Finds the stems as the worker used to, by changing the sheet and searching again.
fn by_trial(doubt: Doubt, mapped: [Stem], found: Set<Tag>, trunk: Trunk) -> List<Tag> {
  var sheets: List<Trunk> = [copy trunk], allowed = Tolerances {}, passed_over = copy found
  match doubt {
    :found_tree => passed_over = Set.of(mapped.map(it => it.tag).filter(it => not found.has(it)))
    :neighbor(position) => _ = sheets[0].neighbors.remove(position)
    :untaped_tag(_) => sheets[0].untaped_tags = []
    :diameter => sheets = mapped.map(stem => Trunk { ..trunk, diameter: stem.diameter })
    :species => sheets[0].species = none
    :quadrat => sheets[0].quadrat = none
    :tolerances => allowed = Tolerances { tape: 60, diameter: 10, growth_percent: 200 }
  }

  fitting = sheets.flat_map(sheet => search.search(mapped, passed_over, sheet, allowed))
  mapped.map(stem => stem.tag).filter(tag => fitting.any(it => it.stem.tag == tag))
}

test "each line has the stems that changing the sheet would turn up" (
  stems: List<(Steps, Steps, Kind, Kind, Bool)>,
  tapes: List<(Steps, Steps?)>,
  column: Kind,
) {
  var mapped = List<Stem>(), found = Set<Tag>()
  for i, (x, y, size, kind, is_found) in stems[..min(stems.size, 8)] {
    species = if kind == 0 { Species.hemlock } else { Species.beech }
    mapped.push(stem_at(i + 1, 1_700 + x * 50, y * 50, species, diameter: 160 + 40 * size))
    if is_found { found.add(i + 1) }
  }

  neighbors = tapes[..min(tapes.size, 3)].map(((steps, tag)) => match tag {
    some(number) => tagged(number, steps * 50)
    none => untagged(steps * 50)
  })

  quadrat = Quadrat { column, row: 0 }
  trunk = Trunk { diameter: 200, species: :beech, quadrat, neighbors, untaped_tags: [5] }
  in_order = [Doubt.found_tree]
    + List.filled_by(neighbors.size, position => Doubt.neighbor(position))
    + [:untaped_tag(5), :diameter, :species, :quadrat, :tolerances]
  expected = in_order.map(doubt => (doubt, by_trial(doubt, mapped, found, trunk)))
  leads = doubts_about(mapped, found, trunk, Tolerances {})
  expect leads.map(lead => (lead.doubt, lead.stems.map(stem => stem.tag).sorted()))
    == expected.filter(((_, tags)) => not tags.is_empty())
}
