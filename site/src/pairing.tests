import ./plot { Point }

fn stem_with(tag: Int) -> Stem {
  Stem { tag, species: :beech, diameter: 100, at: Point { x: 0, y: 0 } }
}

fn paired(tags: [List<Int>]) -> List<Int>? {
  options = tags.map(list => list.map(stem_with))
  (try pair_off(options, options.size, [])).map(stem => Int(stem.tag))
}

expect paired([]) == some([])
expect paired([[1, 2], [3, 4]]) == some([1, 3])
expect paired([[1, 2], []]) is none
expect paired([[1, 2], [1, 2], [1, 2]]) is none

test "earlier picks give way, along a chain" {
  expect paired([[2, 3], [1, 2], [1]]) == some([3, 2, 1])
}

test "long lists before a clash aren't tried in every combination" {
  many = List.filled_by(300, i => i + 2)
  expect paired([many, many, [1], [1], many, many, many, many]) is none
}
