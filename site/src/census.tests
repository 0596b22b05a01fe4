test "a tree can be recorded once, and again only after that's taken back" {
  var census = Census()
  entry = Entry { tag: 2_075, finding: :retagged }
  expect census.record(entry)
  expect not census.record(Entry { tag: 2_075, finding: :tag_read })
  census.take_back(entry)
  expect census.record(entry)
}

test "a tree that the crew found can't be recorded" {
  var census = Census()
  expect not census.record(Entry { tag: 2_077, finding: :retagged })
}

test "new trees are numbered from 5001" {
  var census = Census()
  expect census.record(Entry { tag: 2_075, finding: :retagged })
  expect census.next_new_tag() == 5_001
  expect census.record(Entry { tag: 5_001, finding: :new_tree })
  expect census.next_new_tag() == 5_002
}

test "a record is still known once it has lost a tag, and isn't taken for a later one of its tree" {
  var census = Census()
  first = Entry { tag: 2_075, finding: :retagged, diameter: 298 }
  second = Entry { tag: 2_080, finding: :retagged, tagged_neighbors: [2_075, 2_072] }
  expect census.record(first) and census.record(second)
  census.take_back(Entry { ..first, diameter: 299 })
  census.take_back(Entry { ..second, tagged_neighbors: [2_075] })
  expect census.entries == [first, second]
  census.take_back(first)
  expect census.entries == [Entry { ..second, tagged_neighbors: [2_072] }]
  census.take_back(second)
  expect census.entries.is_empty()
}

test "only a new tree that was measured can be saved with a place" {
  placed = `{"tag":5001,"finding":"new_tree","diameter":55,"place":{"x":10050,"y":7150}}`
  expect json.try_decode<Entry>(placed)?.place == Point { x: 10_050, y: 7_150 }
  for (right, wrong) in [("5001", "2075"), ("new_tree", "retagged"), (`"diameter":55,`, "")] {
    expect json.try_decode<Entry>(placed.replace(right, wrong)) is none
  }
}
