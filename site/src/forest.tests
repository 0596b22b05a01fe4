test "every stem has a tag of its own, by which it can be looked up" {
  expect Set.of(register.map(stem => stem.tag)).size == 2_400
  expect register.all(stem => stem_with(stem.tag) == stem)
  expect stem_with(1_000) is none and stem_with(3_401) is none
}

test "every stem is in the plot, and thick enough to have been recorded" {
  expect register.all(stem => stem.at.y < 10_000 and stem.diameter >= 50)
  expect register.all(stem => stem.species is not none and not stem.is_new)
}

test "the crew has found nothing east of column G" {
  expect found_by_crew.filter_map(tag => stem_with(tag)).all(stem => stem.at.x < 14_000)
}

// A saved census names its trees by their tags, so a different forest would make nonsense of it.
test "the forest is the one that it has always been" {
  expect found_by_crew.size == 1190
  expect register.sum(stem => stem.tag * (stem.at.x + stem.at.y + stem.diameter)) == 91644901516
}
