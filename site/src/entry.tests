test "only a new tree that was measured can be saved with a place, and only in the plot" {
  saved = `{"tag":5001,"finding":"new_tree","diameter":55,"place":{"x":10050,"y":7150}}`
  expect json.try_decode<Entry>(saved)?.place == Point { x: 10_050, y: 7_150 }
  for (right, wrong) in [
    ("5001", "2075"),
    ("new_tree", "retagged"),
    (`"diameter":55,`, ""),
    ("7150", "10010"),
  ] {
    expect json.try_decode<Entry>(saved.replace(right, wrong)) is none
  }
}

const made = Entry {
  tag: 5_001,
  finding: :new_tree,
  diameter: 55,
  tapes: "2.52 m to 2341",
  tags_read: [2_341, 2_077],
}

const placed = Entry {
  ..made,
  tapes: "3.72 m to 2098",
  first_tapes: made.tapes,
  tags_read: [2_341, 2_077, 2_098],
  place: Point { x: 100, y: 100 },
}

test "a record is known by an earlier copy, once it has lost a tag or been placed, even twice" {
  moved = Entry { ..placed, tapes: "4.36 m to 2077", place: Point { x: 200, y: 100 } }
  for later in [made, placed, moved] {
    expect later.was_made_as(made) and later.without_tag(2_077).was_made_as(made)
  }

  expect moved.was_made_as(placed)
}

test "a record of the same tag is another if it differs in anything that never changes" {
  for other in [
    Entry { ..made, finding: :retagged },
    Entry { ..made, diameter: 56 },
    Entry { ..made, species: :beech },
    Entry { ..made, quadrat: "F4" },
    Entry { ..made, tapes: placed.tapes },
    Entry { ..made, practice_round: 3 },
    Entry { ..made, set_aside: "species" },
    Entry { ..made, set_aside_tag: 2_093 },
  ] {
    expect not made.was_made_as(other) and not placed.was_made_as(other)
  }
}

test "so is one that differs as only placing could explain, if it hasn't been placed" {
  expect not Entry { ..made, place: placed.place }.was_made_as(made)
  expect not Entry { ..made, tags_read: placed.tags_read }.was_made_as(made)

  // The tree was placed, taken back, and recorded again from the same sheet.
  first = Entry { ..made, place: placed.place }
  expect not first.was_made_as(Entry { ..placed, tags_read: first.tags_read })
}
