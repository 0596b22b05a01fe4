// Searches for the stems that an untagged trunk could be. Here, in `advice` and in `doubts`,
// `mapped` has the register's stems and the new trees that have been placed.
import ./fit { Neighbor, Tolerances, Trunk }
import ./pairing
import ./plot { Diameter, Stem, Tag }

// `neighbors` has the stem that each of the trunk's neighbors would be, in the same order.
pub data Candidate { stem: Stem, neighbors: List<Stem> }

// Each observed neighbor is matched to a recorded stem that fits it. No two share a stem, and none
// is matched to the trunk's own.
pub spec fn is_arrangement(
  stem: Stem,
  matched: [Stem],
  mapped: [Stem],
  trunk: Trunk,
  tolerances: Tolerances,
) -> Bool {
  matched.size == trunk.neighbors.size and every i in 0..matched.size {
    mapped.has(matched[i])
      and tolerances.fits_neighbor(stem.at, matched[i], trunk.neighbors[i])
      and matched[i].tag != stem.tag
      and every j in 0..i { matched[j].tag != matched[i].tag }
  }
}

// The stem fits all that was measured.
pub spec fn fits(stem: Stem, mapped: [Stem], trunk: Trunk, tolerances: Tolerances) -> Bool {
  tolerances.fits_trunk(stem, trunk)
    and any matched: List<Stem> { is_arrangement(stem, matched, mapped, trunk, tolerances) }
}

// Some stem that hasn't been found fits all that was measured.
pub spec fn something_fits(
  mapped: [Stem],
  found: Set<Tag>,
  trunk: Trunk,
  tolerances: Tolerances,
) -> Bool {
  any stem in mapped {
    not found.has(stem.tag) and fits(stem, mapped, trunk, tolerances)
  }
}

// Returns the candidates, with the closest fit first.
pub fn search(
  mapped: [Stem],
  found: Set<Tag>,
  trunk: Trunk,
  tolerances: Tolerances,
) -> List<Candidate> {
  // A tree that was already found in this census is never offered.
  claim every offered in result { not found.has(offered.stem.tag) }

  // What's offered is a recorded stem that fits all that was measured.
  claim every offered in result {
    mapped.has(offered.stem)
      and tolerances.fits_trunk(offered.stem, trunk)
      and is_arrangement(offered.stem, offered.neighbors, mapped, trunk, tolerances)
  }

  // No stem that fits is overlooked, so an empty answer means that nothing does.
  claim every stem in mapped {
    every matched: List<Stem> {
      if not found.has(stem.tag)
          and tolerances.fits_trunk(stem, trunk)
          and is_arrangement(stem, matched, mapped, trunk, tolerances) {
        any offered in result { offered.stem == stem }
      }
    }
  }

  claim result.is_empty() == not something_fits(mapped, found, trunk, tolerances)

  // No stem is offered twice, so the number of candidates is the number of stems that fit.
  claim if plot.has_distinct_tags(mapped) {
    every i in 0..result.size {
      every j in 0..i { result[j].stem.tag != result[i].stem.tag }
    }
  }

  var candidates = List<Candidate>()
  for stem in mapped {
    if not tolerances.fits_trunk(stem, trunk) or found.has(stem.tag) { continue }
    neighbors = arrange(stem, mapped, trunk, tolerances) else continue
    candidates.push(Candidate { stem, neighbors })
  }

  candidates.sort_by(candidate => candidate.misfit(trunk))
  candidates
}

// The stems that have been found, and fit all that was measured.
pub fn found_stems_that_fit(
  mapped: [Stem],
  found: Set<Tag>,
  trunk: Trunk,
  tolerances: Tolerances,
) -> List<Stem> {
  claim every stem: Stem {
    result.has(stem)
      == (mapped.has(stem) and found.has(stem.tag) and fits(stem, mapped, trunk, tolerances))
  }

  claim if plot.has_distinct_tags(mapped) { plot.has_distinct_tags(result) }

  mapped.filter(
    stem => tolerances.fits_trunk(stem, trunk)
      and found.has(stem.tag)
      and arrange(stem, mapped, trunk, tolerances) is not none
  )
}

// The missing stems that would fit if the trunk had the right diameter.
pub fn stems_of_any_diameter(
  mapped: [Stem],
  found: Set<Tag>,
  trunk: Trunk,
  tolerances: Tolerances,
) -> List<Stem> {
  claim every stem: Stem {
    result.has(stem)
      == (mapped.has(stem)
        and not found.has(stem.tag)
        and any diameter: Diameter { fits(stem, mapped, Trunk { ..trunk, diameter }, tolerances) })
  }

  claim if plot.has_distinct_tags(mapped) { plot.has_distinct_tags(result) }

  // Half the stems may be left to try, and a tape to a tag rules out nearly all of that cheaply.
  tags = trunk.tags_read()
  marked = mapped.filter(stem => tags.has(stem.tag))
  to_tags = trunk.neighbors.filter(neighbor => neighbor.identity is :tagged(_))

  stems = mapped.filter(
    stem => not found.has(stem.tag)
      and tolerances.fits_apart_from_diameter(stem, trunk)
      and to_tags.all(tape => marked.any(other => tolerances.fits_neighbor(stem.at, other, tape)))
      and arrange(stem, mapped, trunk, tolerances) is not none
  )

  // A stem always fits its own diameter.
  prove every stem in stems {
    fits(stem, mapped, Trunk { ..trunk, diameter: stem.diameter }, tolerances)
  }

  // The shortcut loses no stem.
  prove every stem in mapped {
    every matched: List<Stem> {
      if is_arrangement(stem, matched, mapped, trunk, tolerances) {
        every tape in to_tags {
          any other in marked { tolerances.fits_neighbor(stem.at, other, tape) }
        }
      }
    }
  }

  stems
}

// Whether `other` has to be one of the neighbors, if the trunk is `stem`.
pub fn is_always_matched(
  other: Stem,
  stem: Stem,
  mapped: [Stem],
  trunk: Trunk,
  tolerances: Tolerances,
) -> Bool {
  claim result == every matched: List<Stem> {
    if is_arrangement(stem, matched, mapped, trunk, tolerances) { matched.has(other) }
  }

  arrange(stem, mapped.filter(it => it != other), trunk, tolerances) is none
}

// Matches the trunk's neighbors to recorded stems, supposing that the trunk is `stem`.
fn arrange(stem: Stem, mapped: [Stem], trunk: Trunk, tolerances: Tolerances) -> List<Stem>? {
  claim if result is some(matched) { is_arrangement(stem, matched, mapped, trunk, tolerances) }
  claim if result is none {
    every matched: List<Stem> { not is_arrangement(stem, matched, mapped, trunk, tolerances) }
  }

  nearby = within_reach(stem, mapped, trunk, tolerances)
  options = trunk.neighbors.map(neighbor => options_for(neighbor, stem, nearby, tolerances))

  // Any arrangement is a pairing of these options, so if there's no pairing there's no arrangement.
  prove every matched: List<Stem> {
    if is_arrangement(stem, matched, mapped, trunk, tolerances) {
      pairing.is_pairing(matched, options, options.size, [stem.tag])
    }
  }

  pairing.pair_off(options, options.size, [stem.tag])
}

// One pass through all the stems here saves a pass for each neighbor.
fn within_reach(center: Stem, mapped: [Stem], trunk: Trunk, tolerances: Tolerances) -> List<Stem> {
  claim every stem in result { mapped.has(stem) }
  claim every stem in mapped {
    every neighbor in trunk.neighbors {
      if tolerances.fits_neighbor(center.at, stem, neighbor) { result.has(stem) }
    }
  }

  farthest = trunk.neighbors.max_by(neighbor => neighbor.distance) else return []
  reach = farthest.distance + tolerances.tape
  mapped.filter(stem => center.at.squared_distance(stem.at) <= reach * reach)
}

// The stems that a neighbor of `center` could be, starting with the nearest to the tape's reading.
fn options_for(
  neighbor: Neighbor,
  center: Stem,
  mapped: [Stem],
  tolerances: Tolerances,
) -> List<Stem> {
  claim every stem: Stem {
    result.has(stem) == (mapped.has(stem) and tolerances.fits_neighbor(center.at, stem, neighbor))
  }

  mapped
    .filter(stem => tolerances.fits_neighbor(center.at, stem, neighbor))
    .sorted_by(stem => (center.at.distance(stem.at) - neighbor.distance).abs())
}

// This only puts candidates in order, and never rules one out. A tape that's 10 cm out weighs as
// much as growth that's 1 cm from the species' middling growth, or as a look-alike species.
fn Candidate.misfit(self, trunk: Trunk) -> Int {
  odd_growth = trunk.diameter - @stem.diameter - @stem.most_growth() / 2
  var total = odd_growth * odd_growth
  if trunk.species is some(likely) and likely != @stem.species { total += 100 }
  for i, neighbor in trunk.neighbors {
    tape_error = neighbor.distance - @stem.at.distance(@neighbors[i].at)
    total += tape_error * tape_error
  }

  total
}
