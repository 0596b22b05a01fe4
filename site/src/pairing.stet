// Gives each neighbor a stem of its own, from the stems that it could be.
import ./plot { Stem, Tag }

// Each of the first `count` picks is one of its options, isn't taken, and differs from the rest.
pub spec fn is_pairing(picks: [Stem], options: [List<Stem>], count: Int, taken: [Tag]) -> Bool {
  count <= picks.size and count <= options.size and every i in 0..count {
    options[i].has(picks[i])
      and not taken.has(picks[i].tag)
      and every j in 0..i { picks[j].tag != picks[i].tag }
  }
}

// Picks a stem from each of the first `count` lists, and prefers those that come early in them.
pub fn pair_off(options: [List<Stem>], count: Size, taken: [Tag]) -> List<Stem>? {
  require count <= options.size
  claim if result is some(picks) {
    picks.size == count and is_pairing(picks, options, count, taken)
  }

  // It gives up only if there's no way to do it.
  claim if result is none {
    every picks: List<Stem> { not is_pairing(picks, options, count, taken) }
  }

  if count == 0 { return [] }
  last = count - 1
  others = try pair_off(options, last, taken)
  for stem in options[last] {
    if not taken.has(stem.tag) and others.all(other => other.tag != stem.tag) {
      return others + [stem]
    }
  }

  // The others hold every stem that's open to the last, so one of them has to give way. That leaves
  // fewer than `count` stems to try, however long the lists are.
  for at, stem in options[last] {
    // No pairing gives the last neighbor a stem that has already been tried.
    invariant every picks: List<Stem> {
      if is_pairing(picks, options, count, taken) { not options[last][..at].has(picks[last]) }
    }

    // One that gave it this stem would pair off the others without it.
    prove every picks: List<Stem> {
      if is_pairing(picks, options, count, taken) and picks[last] == stem {
        is_pairing(picks, options, last, taken + [stem.tag])
      }
    }

    if taken.has(stem.tag) { continue }
    if pair_off(options, last, taken + [stem.tag]) is some(moved) { return moved + [stem] }
  }

  none
}
