// What the page asks about a trunk: its candidates, the neighbor to measure next, and what to check
// first. Each is answered within one census, which knows what's mapped and what has been found, so
// the claims here are the ones that a worker relies on.
import ./advice { Advice, Target }
import ./census { Census }
import ./doubts { Doubt, Lead }
import ./fit { Tolerances, Trunk }
import ./forest
import ./plot { Stem }
import ./search { Candidate }

pub fn candidates_for(so_far: Census, trunk: Trunk, tolerances: Tolerances) -> List<Candidate> {
  // A tree that was found is never offered.
  claim every offered in result {
    not forest.found_by_crew.has(offered.stem.tag) and every entry in so_far.entries {
      entry.tag != offered.stem.tag and not entry.tags_read.has(offered.stem.tag)
    }
  }

  // Nor is a tree whose tag was read beside this trunk, with a tape to it or without.
  claim every offered in result { not trunk.has_read(offered.stem.tag) }

  // What's offered is a stem of the register, and never a new tree. It fits all that was measured,
  // within these tolerances, with a different stem for each neighbor, new trees included.
  claim every offered in result {
    forest.register.has(offered.stem)
      and tolerances.fits_trunk(offered.stem, trunk)
      and search.is_arrangement(offered.stem, offered.neighbors, so_far.mapped(), trunk, tolerances)
  }

  // Every missing stem that fits is offered, and only once.
  claim every stem in forest.register {
    every matched: List<Stem> {
      if not so_far.has_found(stem.tag)
          and tolerances.fits_trunk(stem, trunk)
          and search.is_arrangement(stem, matched, so_far.mapped(), trunk, tolerances) {
        any offered in result { offered.stem == stem }
      }
    }
  }

  claim every i in 0..result.size {
    every j in 0..i { result[j].stem.tag != result[i].stem.tag }
  }

  search.search(so_far.mapped(), so_far.found(), trunk, tolerances)
}

pub fn advice_for(
  so_far: Census,
  trunk: Trunk,
  candidates: [Candidate],
  tolerances: Tolerances,
  skipped: [Target],
) -> Advice? {
  claim if result?.target is some(:tagged(tag)) {
    so_far.has_found(tag) and so_far.stem_with(tag) is not none
  }

  claim if result is some(given) and given.is_decisive {
    given.target is :tagged(tag) and every marked in so_far.mapped() {
      if marked.tag == tag { advice.separates(marked, candidates, tolerances) }
    }
  }

  advice.advise(so_far.mapped(), so_far.found(), trunk, candidates, tolerances, skipped)
}

// "Whatever the tape reads, at most one candidate will be left." `later` is the trunk once that
// tape has been written on any line of its sheet.
pub proof fn keeps_its_promise(
  so_far: Census,
  trunk: Trunk,
  later: Trunk,
  line: Size,
  tolerances: Tolerances,
  skipped: [Target],
) {
  require line < later.neighbors.size
  require trunk
    == Trunk { ..later, neighbors: later.neighbors.without(line), untaped_tags: trunk.untaped_tags }
  require every tag in trunk.untaped_tags { later.has_read(tag) }
  claim if advice_for(so_far, trunk, candidates_for(so_far, trunk, tolerances), tolerances, skipped)
        is some(given)
      and given.is_decisive
      and given.target is :tagged(tag)
      and later.neighbors[line].identity == :tagged(tag) {
    candidates_for(so_far, later, tolerances).size <= 1
  }

  spec before = candidates_for(so_far, trunk, tolerances)
  spec after = candidates_for(so_far, later, tolerances)
  prove every left in after {
    any offered in before { offered.stem == left.stem }
  } by {
    prove search.is_arrangement(
      left.stem,
      left.neighbors.without(line),
      so_far.mapped(),
      trunk,
      tolerances,
    )
    prove tolerances.fits_trunk(left.stem, trunk)
  }

  // Two that were left would both fit the one tape, to the one stem that has that tag.
  if after.size > 1 and later.neighbors[line].identity is :tagged(tag) {
    marked = after[0].neighbors[line]
    prove marked.tag == tag, so_far.mapped().has(marked), after[1].neighbors[line] == marked
    prove tolerances.fits_tape(after[0].stem.at, marked.at, later.neighbors[line].distance)
    prove tolerances.fits_tape(after[1].stem.at, marked.at, later.neighbors[line].distance)
    prove not advice.separates(marked, before, tolerances)
  }
}

pub fn doubts_about(so_far: Census, trunk: Trunk, tolerances: Tolerances) -> List<Lead> {
  // A part of the sheet is worth checking just when a stem that's still missing would fit without
  // it, and a found tree just when one fits the sheet as it stands.
  claim every doubt: Doubt {
    result.any(lead => lead.doubt == doubt)
      == doubts.is_worth_checking(doubt, so_far.mapped(), so_far.found(), trunk, tolerances)
  }

  // A stem that a line names would fit just as that line says, and a line counts every stem that
  // would, once.
  claim every lead in result {
    plot.has_distinct_tags(lead.stems) and every stem: Stem {
      lead.stems.has(stem)
        == doubts.would_fit(stem, lead.doubt, so_far.mapped(), so_far.found(), trunk, tolerances)
    }
  }

  // What can be recorded anyway is a stem of the register that hasn't been found, and whose tag
  // wasn't read beside this trunk.
  claim every lead in result {
    if lead.offer(trunk) is some(offer) {
      not so_far.has_found(offer.tag)
        and not trunk.has_read(offer.tag)
        and any stem in forest.register { stem.tag == offer.tag }
    }
  }

  // A trunk that fits any stem of the register, or a placed new tree, is never passed as new with
  // nothing to check, whatever has been recorded.
  claim every stem in so_far.mapped() {
    every matched: List<Stem> {
      if tolerances.fits_trunk(stem, trunk)
          and search.is_arrangement(stem, matched, so_far.mapped(), trunk, tolerances) {
        not result.is_empty()
      }
    }
  }

  // Every missing stem that would fit at the usual tolerances is named or counted, however the
  // worker's own are set.
  claim every stem in forest.register {
    if not so_far.has_found(stem.tag) and search.fits(stem, so_far.mapped(), trunk, Tolerances {}) {
      any lead in result { lead.stems.has(stem) }
    }
  }

  // A new tree has a record, so a stem that's missing is the register's.
  prove every stem in so_far.mapped() { so_far.has_found(stem.tag) or forest.register.has(stem) }

  // A missing stem that fits the sheet fits it without the quadrat too.
  prove every stem in so_far.mapped() {
    if search.fits(stem, so_far.mapped(), trunk, tolerances) {
      doubts.is_worth_checking(:found_tree, so_far.mapped(), so_far.found(), trunk, tolerances)
        or doubts.is_worth_checking(:quadrat, so_far.mapped(), so_far.found(), trunk, tolerances)
    }
  }

  leads = doubts.doubts_about(so_far.mapped(), so_far.found(), trunk, tolerances)

  // Only the found-tree line has a stem that's been found.
  prove every lead in leads {
    if lead.stems is [only] and lead.doubt != :found_tree {
      lead.stems.has(only) and not so_far.has_found(only.tag) and forest.register.has(only)
    }
  }

  leads
}
