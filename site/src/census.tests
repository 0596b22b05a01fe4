import ./fit { Neighbor, Trunk }
import ./plot { Point }
import ./samples { from_sapling, sapling_neighbors, tagged }
import ./sheet { Reading }
import ./words

test "a tree can be recorded once, and again only after that's taken back" {
  var census = Census()
  entry = Entry { tag: 2_075, finding: :retagged }
  expect census.record(entry)
  expect not census.record(Entry { tag: 2_075, finding: :tag_read })
  census.take_back(entry)
  expect census.record(entry)
}

test "a tree that the crew found can't be recorded" {
  var census = Census()
  expect not census.record(Entry { tag: 2_077, finding: :retagged })
}

test "new trees are numbered from 5001" {
  var census = Census()
  expect census.record(Entry { tag: 2_075, finding: :retagged })
  expect census.next_new_tag() == 5_001
  expect census.record(Entry { tag: 5_001, finding: :new_tree })
  expect census.next_new_tag() == 5_002
}

test "a record is still known once it has lost a tag, and isn't taken for a later one of its tree" {
  var census = Census()
  first = Entry { tag: 2_075, finding: :retagged, diameter: 298 }
  second = Entry { tag: 2_080, finding: :retagged, tags_read: [2_075, 2_072] }
  expect census.record(first) and census.record(second)
  census.take_back(Entry { ..first, diameter: 299 })
  census.take_back(Entry { ..second, tags_read: [2_075] })
  expect census.entries == [first, second]
  census.take_back(first)
  expect census.entries == [Entry { ..second, tags_read: [2_072] }]
  census.take_back(second)
  expect census.entries.is_empty()
}

fn new_tree(neighbors: List<Neighbor>, untaped_tags: List<Tag> = []) -> Entry {
  trunk = Trunk { diameter: 55, species: :beech, neighbors, untaped_tags }
  reading = Reading { trunk, letters: [], left_out: [], tapes: neighbors.map(words.tape) }
  Entry.for_trunk(reading, 5_001, :new_tree, Tolerances {})
}

fn taped(neighbors: List<Neighbor>, untaped_tags: List<Tag> = []) -> FreshTapes {
  tags_read = neighbors.filter_map(neighbor => neighbor.tag()) + untaped_tags
  FreshTapes { neighbors, tags_read, tapes: neighbors.map(words.tape) }
}

test "fresh tapes replace a record's place and tapes, and add to its tags read" {
  var census = Census()
  made = new_tree([tagged(2_098, 100)], untaped_tags: [2_077])
  expect census.record(made)
  expect not census.place(made, taped([tagged(2_341, 252)]), Tolerances {})
  expect census.entries == [made]

  expect census.place(made, taped(sapling_neighbors, untaped_tags: [2_084, 5_002]), Tolerances {})
  expect census.entries == [
    Entry {
      ..made,
      place: Point { x: 10_050, y: 7_150 },
      tapes: from_sapling,
      first_tapes: "1.00 m to 2098",
      tags_read: [2_098, 2_077, 2_341, 2_093, 2_084],
    },
  ]
}

test "a record is still known once it's been placed, and isn't taken for a later one of its tag" {
  var census = Census()
  (made, later) = (new_tree([]), new_tree([tagged(2_098, 100)]))
  expect census.record(made)
  for _ in 0..2 {
    expect census.place(made, taped(sapling_neighbors), Tolerances {})
  }

  census.take_back(made)
  expect census.entries.is_empty() and census.record(later)

  expect not census.place(made, taped(sapling_neighbors), Tolerances {})
  expect census.place(later, taped(sapling_neighbors), Tolerances {})
  census.take_back(made)
  expect census.entries.size == 1
}

test "a retagged stem can't be placed" {
  var census = Census()
  entry = Entry { tag: 2_075, finding: :retagged, diameter: 298 }
  expect census.record(entry)
  expect not census.place(entry, taped(sapling_neighbors), Tolerances {})
}
