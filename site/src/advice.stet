// Chooses the neighbor to measure next. The worker doesn't know which candidate they're standing
// at, so a suggestion has to be one that they can follow at any of them.
import ./fit { Distance, Tolerances, Trunk }
import ./plot { Point, Stem, Tag }
import ./search { Candidate }
import ./species { Species }

part proofs/advice

// A longer tape than this is slow to run through undergrowth.
pub const reach = 750

// Candidates are compared in pairs, so of a long list only this many of the best are weighed.
const most_weighed = 40

// `nearest` is the nearest tree that hasn't been taped yet, of one species or of any.
pub type Target = tagged(Tag) | nearest(Species?)

// A stem, as it's seen from a candidate.
pub data Sighting { stem: Stem, distance: Int }

// Which tree is the nearest that's left may depend on which stems the untagged neighbors are.
pub type Prospect = seen(Sighting) | none_in_reach | depends

// What the worker will find if the trunk is this candidate.
pub data Forecast { key candidate: Tag, prospect: Prospect }

pub fn Forecast.sighting(self) -> Sighting? {
  if @prospect is :seen(sighting) { sighting } else { none }
}

// Advice is decisive if no reading of the tape could fit two candidates.
pub data Advice { target: Target, forecasts: List<Forecast>, is_decisive: Bool }

// The stems in reach of a candidate that aren't matched to a neighbor, starting with the nearest.
data Outlook { candidate: Tag, sightings: List<Sighting> }

// No distance to this stem could fit two candidates.
pub spec fn separates(marked: Stem, candidates: [Candidate], tolerances: Tolerances) -> Bool {
  every one in candidates {
    every other in candidates {
      every taped: Distance {
        if tolerances.fits_tape(one.stem.at, marked.at, taped)
            and tolerances.fits_tape(other.stem.at, marked.at, taped) {
          one.stem.tag == other.stem.tag
        }
      }
    }
  }
}

// However the neighbors are matched, the tree that's forecast hasn't been taped, and every nearer
// one of its kind has. If there's said to be none in reach, they've all been taped.
spec fn Prospect.always_holds(
  self,
  center: Stem,
  target: Target,
  mapped: [Stem],
  trunk: Trunk,
  tolerances: Tolerances,
) -> Bool {
  if self == :depends { return true }
  if self is :seen(nearest)
      and not (target.describes(nearest.stem)
        and nearest.distance == nearest.stem.at.distance(center.at)) {
    return false
  }

  every matched: List<Stem> {
    if search.is_arrangement(center, matched, mapped, trunk, tolerances) {
      (if self is :seen(nearest) { not matched.has(nearest.stem) }) and every stem in mapped {
        if stem != center
            and target.describes(stem)
            and is_in_reach(stem, center)
            and not matched.has(stem) {
          self is :seen(nearest) and nearest.distance <= stem.at.distance(center.at)
        }
      }
    }
  }
}

// Returns the target that leaves the candidates least alike. Of those that tie, it prefers a tag,
// which can't be mistaken, and then the shortest tape.
pub fn advise(
  mapped: [Stem],
  found: Set<Tag>,
  trunk: Trunk,
  candidates: [Candidate],
  tolerances: Tolerances,
  skipped: [Target],
) -> Advice? {
  // A tag that's asked for was seen in this census, and a skipped target doesn't come back.
  claim if result?.target is some(target) {
    not skipped.has(target)
      and if target is :tagged(tag) {
        found.has(tag) and any stem in mapped { stem.tag == tag }
      }
  }

  // After decisive advice, no reading of the tape fits two of the candidates, however many there
  // are.
  claim if plot.has_distinct_tags(mapped) and result is some(advice) and advice.is_decisive {
    advice.target is :tagged(tag) and every marked in mapped {
      if marked.tag == tag { separates(marked, candidates, tolerances) }
    }
  }

  // A forecast for the nearest tree holds whichever stems the neighbors are.
  claim if result is some(advice) and advice.target is :nearest(_) {
    every i, forecast in advice.forecasts {
      forecast.candidate == candidates[i].stem.tag
        and forecast.prospect.always_holds(
          candidates[i].stem,
          advice.target,
          mapped,
          trunk,
          tolerances,
        )
    }
  }

  weighed = candidates[..min(candidates.size, most_weighed)]
  outlooks = weighed.map(candidate => outlook_from(candidate, mapped))
  targets = targets_for(outlooks, found).filter(target => not skipped.has(target))
  best = try targets.min_by(
    target => (
      confusion(target, outlooks, tolerances),
      target is :nearest(_),
      tape_needed(target, outlooks),
    )
  )

  prove if best is :tagged(_) { outlooks.size > 0 and outlooks[0].find(best) is not none }
  forecasts = weighed.map(candidate => Forecast {
    candidate: candidate.stem.tag,
    prospect: prospect_at(candidate, best, mapped, trunk, tolerances),
  })

  is_decisive = best is :tagged(_)
    and weighed.size == candidates.size
    and confusion(best, outlooks, tolerances) == 0

  prove every marked in mapped {
    if plot.has_distinct_tags(mapped) and is_decisive and best == :tagged(marked.tag) {
      separates(marked, candidates, tolerances)
    }
  } by {
    one_tape_decides(marked, mapped, candidates, outlooks, tolerances)
  }

  Advice { target: best, forecasts, is_decisive }
}

fn prospect_at(
  candidate: Candidate,
  target: Target,
  mapped: [Stem],
  trunk: Trunk,
  tolerances: Tolerances,
) -> Prospect {
  claim if target is :nearest(_) {
    result.always_holds(candidate.stem, target, mapped, trunk, tolerances)
  }

  center = candidate.stem
  all_around = outlook_from(Candidate { stem: center, neighbors: [] }, mapped)
  nearest = all_around.sightings.first_where(
    seen => target.describes(seen.stem)
      and not (candidate.neighbors.has(seen.stem)
        and search.is_always_matched(seen.stem, center, mapped, trunk, tolerances))
  ) else return :none_in_reach

  // Some arrangement leaves that tree untaped. If it fits a neighbor, another has it taped.
  may_be_taped =
    trunk.neighbors.any(neighbor => tolerances.fits_neighbor(center.at, nearest.stem, neighbor))
  if target is :nearest(_) and may_be_taped { :depends } else { :seen(nearest) }
}

fn is_in_reach(stem: Stem, center: Stem) -> Bool {
  stem.at.squared_distance(center.at) <= reach * reach
}

spec fn Outlook.is_from(self, center: Stem, mapped: [Stem]) -> Bool {
  @candidate == center.tag and every seen in @sightings {
    mapped.has(seen.stem) and seen.distance == seen.stem.at.distance(center.at)
  }
}

fn outlook_from(candidate: Candidate, mapped: [Stem]) -> Outlook {
  claim result.is_from(candidate.stem, mapped)
  claim every stem in mapped {
    if is_in_reach(stem, candidate.stem)
        and stem != candidate.stem
        and not candidate.neighbors.has(stem) {
      any seen in result.sightings { seen.stem == stem }
    }
  }

  claim every i, seen in result.sightings {
    every j in 0..i { result.sightings[j].distance <= seen.distance }
  }

  center = candidate.stem
  var sightings = List<Sighting>()
  for stem in mapped {
    if not is_in_reach(stem, center) { continue }
    if stem == center or candidate.neighbors.has(stem) { continue }
    sightings.push(Sighting { stem, distance: stem.at.distance(center.at) })
  }

  sightings.sort_by(sighting => sighting.distance)
  Outlook { candidate: center.tag, sightings }
}

fn Outlook.find(self, target: Target) -> Sighting? {
  @sightings.first_where(sighting => target.describes(sighting.stem))
}

pub fn Target.describes(self, stem: Stem) -> Bool {
  match self {
    :tagged(tag) => stem.tag == tag
    :nearest(wanted) => wanted is none or stem.species is none or wanted == stem.species
  }
}

// A tag is only asked for if it's in reach of every candidate, and was seen in this census.
spec fn can_be_asked(target: Target, outlooks: [Outlook], found: Set<Tag>) -> Bool {
  :tagged(tag) = target else return true
  found.has(tag) and every outlook in outlooks { outlook.find(target) is not none }
}

fn targets_for(outlooks: [Outlook], found: Set<Tag>) -> List<Target> {
  claim every target in result { can_be_asked(target, outlooks, found) }
  claim if outlooks.is_empty() { result.is_empty() }

  var targets = Set<Target>()
  for outlook in outlooks {
    invariant every target in targets { can_be_asked(target, outlooks, found) }

    for sighting in outlook.sightings {
      tag = sighting.stem.tag
      if found.has(tag) and outlooks.all(other => other.find(:tagged(tag)) is not none) {
        targets.add(:tagged(tag))
      }

      targets.add(:nearest(sighting.stem.species))
      targets.add(:nearest(none))
    }
  }

  targets.keys()
}

fn tape_needed(target: Target, outlooks: [Outlook]) -> Int {
  outlooks.sum(outlook => outlook.find(target)?.distance else reach)
}

spec fn are_told_apart(
  truth: Outlook,
  rival: Outlook,
  target: Target,
  tolerances: Tolerances,
) -> Bool {
  if rival.candidate == truth.candidate { return true }
  seen = truth.find(target) else return false
  every other in rival.sightings {
    if target == :tagged(other.stem.tag) {
      (other.distance - seen.distance).abs() > 2 * tolerances.tape
    }
  }
}

// Supposes that each candidate in turn is the right one, and adds up how easily each other
// candidate could explain what would be measured. That's how many centimeters of tape would fit
// both.
fn confusion(target: Target, outlooks: [Outlook], tolerances: Tolerances) -> Int {
  // It's 0 only if every two candidates are told apart by more than the tape's error either way.
  claim if result == 0 {
    every truth in outlooks {
      every rival in outlooks { are_told_apart(truth, rival, target, tolerances) }
    }
  }

  // The two extra centimeters allow for rounding.
  window = 2 * tolerances.tape + 2
  var total = 0
  for i, truth in outlooks {
    // Nothing is ever taken off the total, so while it's 0 every pair so far was told apart.
    invariant total >= 0
      and if total == 0 {
        every done in outlooks[..i] {
          every rival in outlooks { are_told_apart(done, rival, target, tolerances) }
        }
      }

    spec before = total
    expected = truth.find(target)
    for j, rival in outlooks {
      invariant total >= before
      invariant if total == 0 {
        every done in outlooks[..j] { are_told_apart(truth, done, target, tolerances) }
      }

      if rival.candidate == truth.candidate { continue }
      total += match expected {
        some(seen) => window - min(rival.closest_miss(seen, target, tolerances) else window, window)
        none => window
      }
    }
  }

  total
}

// How near this candidate comes to having a tree like the one that was seen, at the same distance.
fn Outlook.closest_miss(self, seen: Sighting, target: Target, tolerances: Tolerances) -> Int? {
  alike = @sightings.filter(other => match target {
    :tagged(tag) => other.stem.tag == tag
    :nearest(_) => look_alike(seen.stem, other.stem, tolerances)
  })

  alike.map(other => (other.distance - seen.distance).abs()).min()
}

// Two stems could measure the same today if the thinner could have caught up with the thicker.
fn look_alike(a: Stem, b: Stem, tolerances: Tolerances) -> Bool {
  thinner = if a.diameter < b.diameter { a } else { b }
  slack = tolerances.most_growth_of(thinner) + 2 * tolerances.diameter
  tolerances.fits_species(a.species, b.species) and (a.diameter - b.diameter).abs() <= slack
}
