fn dot(tag: Tag, x: Int, y: Int, role: Role = :bystander) -> Dot {
  Dot { tag, mark: Area.around(x, y, 5), role }
}

// A candidate that gets no label itself.
fn rival(tag: Tag, x: Int, y: Int) -> Dot {
  Dot { ..dot(tag, x, y, :candidate), is_in_sight: false }
}

// At this size a label takes 56 by 26.
fn corners(dots: [Dot]) -> List<(Int, Int, Int)> {
  lay_out(dots, none, [], 20).map(label => (Int(label.tag), label.area.left, label.area.top))
}

test "a label goes below its dot, and a later one that would overlap it is dropped" {
  expect corners([]).is_empty()
  expect corners([dot(1, 100, 100), dot(2, 155, 100), dot(3, 156, 100)])
    == [(1, 72, 105), (3, 128, 105)]
}

test "a wanted label moves rather than be dropped, cut off or hide another wanted dot" {
  expect corners([dot(1, 100, 100, :wanted), dot(2, 100, 120, :wanted)])
    == [(1, 72, 69), (2, 72, 125)]
  expect corners([dot(1, 2, 200, :wanted), dot(2, 2, 300)]) == [(1, 7, 187)]
}

test "a wanted label is drawn over a lesser mark if it has to be, and another isn't" {
  everywhere = [Area.around(100, 100, 99)]
  expect lay_out([dot(1, 100, 100, :wanted)], none, everywhere, 20).size == 1
  expect lay_out([dot(1, 100, 100)], none, everywhere, 20).is_empty()
}

test "a label is dropped if it would have to cover a candidate or the ring" {
  (own, everywhere) = (dot(1, 100, 100, :wanted), Area.around(100, 100, 99))
  expect lay_out([own, Dot { ..rival(2, 100, 100), mark: everywhere }], none, [], 20).is_empty()
  expect lay_out([own], everywhere, [], 20).is_empty()
}

test "a candidate's label keeps away from another candidate, even one that isn't labeled" {
  // Below the first, its middle would be 18 from both, though it would cover neither.
  (own, other) = (dot(1, 100, 100, :candidate), rival(2, 100, 136))
  expect lay_out([own, other], none, [], 20).map(label => label.area.top) == [69]
  expect lay_out([own, rival(2, 100, 140)], none, [], 20).map(label => label.area.top) == [105]
  expect lay_out([own, rival(2, 100, 100)], none, [], 20).is_empty()
}

test "a candidate's label steps out past a mark that touches its own" {
  own = dot(1, 100, 100, :candidate)
  around = [rival(2, 120, 96), rival(3, 100, 120), rival(4, 80, 110)]
  expect lay_out([own] + around, none, [], 20).map(label => label.area.top) == [63]
}

type Near = Int where 0 <= it <= 150

test "the other dots never cost a wanted one its label" (
  wanted: List<(Near, Near)>,
  others: List<(Near, Near)>,
) {
  first = wanted.map(((x, y)) => dot(1, x, y, :wanted))
  all = lay_out(first + others.map(((x, y)) => dot(2, x, y)), none, [], 20)
  expect all.filter(label => label.tag == 1) == lay_out(first, none, [], 20)
}
