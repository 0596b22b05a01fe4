import ./census { Census }
import ./entry { Entry }
import ./fit { Tolerances }
import ./inquiry

// Follows the page's advice until it's down to one candidate with two tapes, or to none. Returns
// the tags that are left.
fn play(round: Int, so_far: Census) -> List<Tag> {
  (subject, found, usual) = (subject_of(round), so_far.found(), Tolerances {})
  var sheet = subject.first_sheet(), skipped = List<Target>()
  loop {
    reading = sheet.reading(so_far) else panic("a practice sheet has a diameter")
    candidates = inquiry.candidates_for(so_far, reading.trunk, usual)
    left = candidates.map(candidate => candidate.stem.tag)
    if sheet.is_full() or (left.size == 1 and sheet.lines.size >= 2) { return left }
    suggested =
      inquiry.advice_for(so_far, reading.trunk, candidates, usual, skipped) else return left
    match find(
      suggested.target,
      subject.surroundings(found, new_trees_beside(round, so_far)),
      sheet,
      so_far,
    ) {
      some(tree) => _ = sheet.write_down(subject.tape_to(tree))
      none => skipped.push(suggested.target)
    }
  }
}

test "following the advice leads to the right tree, or to none for a new one" {
  set_time_limit(120s)
  var round = 0
  for _ in 0..150 {
    subject = subject_of(round)
    expected: List<Tag> = if subject.tag is some(tag) { [tag] } else { [] }
    expect (round, play(round, Census())) == (round, expected)
    round = playable_round(round + 1, Census())
  }
}

test "a trunk that has its tag back isn't set again" {
  expect subject_of(0).tag == 2_075 and playable_round(0, Census()) == 0
  var so_far = Census()
  expect so_far.record(Entry { tag: 2_075, finding: :tag_read })
  expect playable_round(0, so_far) > 0
}

test "the advice still leads to the right tree with new trees placed around it" {
  set_time_limit(120s)
  var round = 0
  for _ in 0..40 {
    subject = subject_of(round)
    var so_far = Census()
    for i, (east, north) in [(90, 0), (-40, 110), (-150, -150)] {
      place = Point { x: (subject.at.x + east).abs(), y: (subject.at.y + north).abs() }
      species = if i == 0 { none } else { subject.species }
      entry = Entry { tag: 5_001 + i, finding: :new_tree, diameter: 55, species, place }
      expect so_far.record(Entry { ..entry, practice_round: 1_000 + i })
    }

    expected: List<Tag> = if subject.tag is some(tag) { [tag] } else { [] }
    expect (round, play(round, so_far)) == (round, expected)
    round = playable_round(round + 1, Census())
  }
}
