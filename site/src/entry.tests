test "only a new tree that was measured can be saved with a place, and only in the plot" {
  placed = `{"tag":5001,"finding":"new_tree","diameter":55,"place":{"x":10050,"y":7150}}`
  expect json.try_decode<Entry>(placed)?.place == Point { x: 10_050, y: 7_150 }
  for (right, wrong) in [
    ("5001", "2075"),
    ("new_tree", "retagged"),
    (`"diameter":55,`, ""),
    ("7150", "10010"),
  ] {
    expect json.try_decode<Entry>(placed.replace(right, wrong)) is none
  }
}
