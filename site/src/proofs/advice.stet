// Why advice with no confusion leaves at most one candidate.
part of advice

// No other stem has the tag, so it's the marked one that's seen.
proof fn sees_marked(marked: Stem, mapped: [Stem], center: Stem, outlook: Outlook) {
  require plot.has_distinct_tags(mapped), mapped.has(marked), outlook.is_from(center, mapped)
  claim every seen in outlook.sightings {
    if seen.stem.tag == marked.tag { seen.distance == marked.at.distance(center.at) }
  }
}

// Candidates that are told apart are too unequally far from the marked stem for one tape to fit
// both.
proof fn one_tape_decides(
  marked: Stem,
  mapped: [Stem],
  candidates: [Candidate],
  outlooks: [Outlook],
  tolerances: Tolerances,
) {
  require plot.has_distinct_tags(mapped), mapped.has(marked), outlooks.size == candidates.size
  require every i in 0..outlooks.size { outlooks[i].is_from(candidates[i].stem, mapped) }
  require every truth in outlooks {
    truth.find(:tagged(marked.tag)) is not none and every rival in outlooks {
      are_told_apart(truth, rival, :tagged(marked.tag), tolerances)
    }
  }

  claim separates(marked, candidates, tolerances)

  prove every i in 0..candidates.size {
    every j in 0..candidates.size {
      (one, other) = (candidates[i].stem, candidates[j].stem)
      one.tag == other.tag
        or (marked.at.distance(one.at) - marked.at.distance(other.at)).abs() > 2 * tolerances.tape
    }
  } by {
    sees_marked(marked, mapped, candidates[i].stem, outlooks[i])
    sees_marked(marked, mapped, candidates[j].stem, outlooks[j])
  }
}
