// When nothing fits, the trunk is a new tree, or there's a slip on the sheet or in an earlier
// record. This finds what's worth checking, and which stems would fit.
import ./fit { Tolerances, Trunk }
import ./plot { Diameter, Stem, Tag }
import ./search
import ./species { Species }
import ./words

// A neighbor is given by its position.
pub type Doubt =
  | found_tree
  | neighbor(Size)
  | untaped_tag(Tag)
  | diameter
  | species
  | quadrat
  | tolerances

// One line under "Check first", with the stems that it means.
pub data Lead { doubt: Doubt, stems: List<Stem> }

// A stem that the trunk can be recorded as anyway, and what that sets aside.
pub type Offer {
  pub readonly tag: Tag,
  pub readonly set_aside: Text,
  pub readonly set_aside_tag: Tag?,
}

// A neighbor or a tag can only be in doubt if it's on the sheet.
pub spec fn applies_to(doubt: Doubt, trunk: Trunk) -> Bool {
  match doubt {
    :neighbor(position) => position < trunk.neighbors.size
    :untaped_tag(tag) => trunk.untaped_tags.has(tag)
    :found_tree | :diameter | :species | :quadrat | :tolerances => true
  }
}

// The stem would fit just as this doubt's line says. It's been found and fits the sheet as it
// stands, or it's missing and would fit but for what's in doubt.
pub spec fn would_fit(
  stem: Stem,
  doubt: Doubt,
  mapped: [Stem],
  found: Set<Tag>,
  trunk: Trunk,
  tolerances: Tolerances,
) -> Bool {
  if not applies_to(doubt, trunk) { return false }
  mapped.has(stem) and found.has(stem.tag) == (doubt == :found_tree) and match doubt {
    :found_tree => search.fits(stem, mapped, trunk, tolerances)
    :neighbor(position) => {
      neighbors = trunk.neighbors.without(position)
      search.fits(stem, mapped, Trunk { ..trunk, neighbors }, tolerances)
    }
    :untaped_tag(tag) => {
      untaped_tags = trunk.untaped_tags.filter(other => other != tag)
      search.fits(stem, mapped, Trunk { ..trunk, untaped_tags }, tolerances)
    }
    :diameter => any diameter: Diameter {
      search.fits(stem, mapped, Trunk { ..trunk, diameter }, tolerances)
    }
    :species => search.fits(stem, mapped, Trunk { ..trunk, species: none }, tolerances)
    :quadrat => search.fits(stem, mapped, Trunk { ..trunk, quadrat: none }, tolerances)
    :tolerances => search.fits(stem, mapped, trunk, widened(tolerances))
  }
}

pub spec fn is_worth_checking(
  doubt: Doubt,
  mapped: [Stem],
  found: Set<Tag>,
  trunk: Trunk,
  tolerances: Tolerances,
) -> Bool {
  any stem in mapped { would_fit(stem, doubt, mapped, found, trunk, tolerances) }
}

// Returns all that's worth checking, starting with a found tree.
pub fn doubts_about(
  mapped: [Stem],
  found: Set<Tag>,
  trunk: Trunk,
  tolerances: Tolerances,
) -> List<Lead> {
  claim every doubt: Doubt {
    result.any(lead => lead.doubt == doubt)
      == is_worth_checking(doubt, mapped, found, trunk, tolerances)
  }

  claim if result.any(lead => lead.doubt == :found_tree) { result[0].doubt == :found_tree }

  // Each has just the stems that would fit as it says, once each.
  claim every lead in result {
    every stem: Stem {
      lead.stems.has(stem) == would_fit(stem, lead.doubt, mapped, found, trunk, tolerances)
    }
  }

  claim every lead in result {
    if plot.has_distinct_tags(mapped) { plot.has_distinct_tags(lead.stems) }
  }

  // No missing stem that would fit at the usual tolerances goes unmentioned.
  claim every stem in mapped {
    if not found.has(stem.tag) and search.fits(stem, mapped, trunk, Tolerances {}) {
      any lead in result { lead.stems.has(stem) }
    }
  }

  prove every stem in mapped {
    if not found.has(stem.tag) and search.fits(stem, mapped, trunk, Tolerances {}) {
      would_fit(stem, :tolerances, mapped, found, trunk, tolerances)
        and is_worth_checking(:tolerances, mapped, found, trunk, tolerances)
    }
  } by {
    wider_ones_lose_no_stem(stem, mapped, trunk, tolerances)
  }

  var doubts: List<Doubt> = [:found_tree]
  doubts.extend(List.filled_by(trunk.neighbors.size, position => Doubt.neighbor(position)))
  doubts.extend(trunk.untaped_tags.map(tag => Doubt.untaped_tag(tag)))
  doubts.extend([:diameter, :species, :quadrat, :tolerances])

  prove doubts[0] == :found_tree, doubts.has(:found_tree)
  prove every position in 0..trunk.neighbors.size { doubts[1 + position] == :neighbor(position) }

  // So everything on the sheet is tried.
  prove every doubt: Doubt { applies_to(doubt, trunk) == doubts.has(doubt) }

  doubts
    .map(doubt => Lead { doubt, stems: stems_for(doubt, mapped, found, trunk, tolerances) })
    .filter(lead => not lead.stems.is_empty())
}

fn stems_for(
  doubt: Doubt,
  mapped: [Stem],
  found: Set<Tag>,
  trunk: Trunk,
  tolerances: Tolerances,
) -> List<Stem> {
  require if doubt is :neighbor(position) { position < trunk.neighbors.size }
  require if doubt is :untaped_tag(tag) { trunk.untaped_tags.has(tag) }
  claim every stem: Stem {
    result.has(stem) == would_fit(stem, doubt, mapped, found, trunk, tolerances)
  }

  claim if plot.has_distinct_tags(mapped) { plot.has_distinct_tags(result) }
  claim result.is_empty() == not is_worth_checking(doubt, mapped, found, trunk, tolerances)

  if doubt == :found_tree {
    return search.found_stems_that_fit(mapped, found, trunk, tolerances)
  }

  if doubt == :diameter {
    return search.stems_of_any_diameter(mapped, found, trunk, tolerances)
  }

  allowed = if doubt == :tolerances { widened(tolerances) } else { tolerances }
  candidates = search.search(mapped, found, without(copy trunk, doubt), allowed)
  candidates.map(candidate => candidate.stem)
}

// A found tree is never offered. Nor is one whose tag was read beside this trunk, though it would
// fit without that neighbor, since the record would have its tag on both trees.
pub fn Lead.offer(self, trunk: Trunk) -> Offer? {
  claim (result is not none)
    == (@stems is [only]
      and not trunk.has_read(only.tag)
      and @doubt is not :found_tree | :untaped_tag(_))
  claim if result is some(made) { made.tag == @stems[0].tag }

  [only] = @stems else return none
  if trunk.tags_read().has(only.tag) { return none }
  set_aside: Text = match @doubt {
    :found_tree | :untaped_tag(_) => return none
    :neighbor(position) => words.tape(trunk.neighbors[position])
    :diameter => "diameter"
    :species => "species"
    :quadrat => "quadrat"
    :tolerances => "tolerances"
  }

  set_aside_tag = if @doubt is :neighbor(position) { trunk.neighbors[position].tag() } else { none }
  Offer { tag: only.tag, set_aside, set_aside_tag }
}

fn without(take trunk: Trunk, doubt: Doubt) -> Trunk {
  // Just that part of the sheet goes.
  claim if doubt is :neighbor(position) {
    result.neighbors == (old trunk).neighbors.without(position)
      and result == Trunk { ..old trunk, neighbors: result.neighbors }
  }

  claim if doubt is :untaped_tag(tag) {
    result.untaped_tags == (old trunk).untaped_tags.filter(other => other != tag)
      and result == Trunk { ..old trunk, untaped_tags: result.untaped_tags }
  }

  match doubt {
    :neighbor(position) => _ = trunk.neighbors.remove(position)
    :untaped_tag(tag) => trunk.untaped_tags.retain(other => other != tag)
    :species => trunk.species = none
    :quadrat => trunk.quadrat = none
    :found_tree | :diameter | :tolerances => {}
  }

  trunk
}

// Whatever fits the worker's own tolerances or the usual ones fits the wider ones.
pub proof fn wider_ones_lose_no_stem(
  stem: Stem,
  mapped: [Stem],
  trunk: Trunk,
  tolerances: Tolerances,
) {
  claim every least in [tolerances, Tolerances {}] {
    if search.fits(stem, mapped, trunk, least) {
      search.fits(stem, mapped, trunk, widened(tolerances))
    }
  }
}

// Each is doubled, or as near as its slider goes, and is at least what it usually is. Look-alikes
// are always allowed.
fn widened(tolerances: Tolerances) -> Tolerances {
  // None is narrower than the worker's own or than the usual one, even if it was set to nothing.
  claim every least in [tolerances, Tolerances {}] {
    result.tape >= least.tape
      and result.diameter >= least.diameter
      and result.growth_percent >= least.growth_percent
  }

  usual = Tolerances {}
  Tolerances {
    tape: (2 * tolerances.tape).clamp(usual.tape, fit.most_tape_error),
    diameter: (2 * tolerances.diameter).clamp(usual.diameter, fit.most_diameter_error),
    growth_percent: (2 * tolerances.growth_percent).clamp(
      usual.growth_percent, fit.most_growth_percent,
    ),
    allows_lookalikes: true,
  }
}

// Whether the trunk could have been too thin for the register at the last census.
pub fn could_be_recruit(trunk: Trunk, tolerances: Tolerances) -> Bool {
  Species.all.any(kind => {
    thickest = plot.least_diameter + tolerances.most_growth(kind) + tolerances.diameter
    tolerances.fits_species(kind, trunk.species) and trunk.diameter <= thickest
  })
}
