// The tags that are written beside the stems on the map.
import ./frame { Frame }
import ./labels { Area, Dot }
import ./marks
import ./plot { Point, Stem, Tag }

// `wanted` has the tags to keep longest, starting with the last to drop. `next` has the ring.
pub view TagLabels(
  shown: Frame,
  stems: [Stem],
  wanted: [Tag],
  candidates: [Stem],
  next: Stem?,
  place: Point?,
  size: Int,
  halo: Int,
) {
  live marked = candidates.map(stem => candidate_dot(stem, shown, halo))
  live ring = next.map(stem => around(stem.at, marks.ring_reach, shown))
  live dots = dots_for(stems, wanted, @marked, next, shown)
  live laid_out = labels.lay_out(@dots, @marked, @ring, other_marks(place, shown), size)

  <g font-size={size}>
    for label in @laid_out {
      <text
        class="stem-name"
        class.marked={candidates.any(stem => stem.tag == label.tag)}
        x={F64(label.area.left + label.area.right) / 2.0}
        y={label.area.top + size}
        textLength={labels.text_width(size)}
        lengthAdjust="spacingAndGlyphs"
      >
        "{label.tag}"
      </text>
    }
  </g>
}

fn candidate_dot(stem: Stem, shown: Frame, halo: Int) -> Dot {
  mark = around(stem.at, marks.candidate_reach(stem, shown, halo), shown)
  Dot { tag: stem.tag, mark, is_wanted: true }
}

// The wanted stems come first, and then the new trees.
fn dots_for(
  stems: [Stem],
  wanted: [Tag],
  candidates: [Dot],
  next: Stem?,
  shown: Frame,
) -> List<Dot> {
  in_sight = stems.filter(stem => shown.shows(stem.at))
  in_order = in_sight.sorted_by(stem => (wanted.find(stem.tag) else wanted.size, not stem.is_new))
  in_order.map(stem => {
    if candidates.first_where(dot => dot.tag == stem.tag) is some(dot) { return dot }
    is_wanted = wanted.has(stem.tag)
    var reach = marks.stem_reach(stem, shown)
    if is_wanted { reach = max(reach, marks.letter_reach) }
    if stem == next { reach = max(reach, marks.ring_reach) }
    Dot { tag: stem.tag, mark: around(stem.at, reach, shown), is_wanted }
  })
}

// The place, and the quadrats' names.
fn other_marks(place: Point?, shown: Frame) -> List<Area> {
  var areas = plot.quadrats.map(quadrat => around(quadrat.corner(), marks.name_reach, shown))
  if place is some(at) { areas.push(around(at, marks.place_reach, shown)) }
  areas
}

fn around(at: Point, reach: F64, shown: Frame) -> Area {
  (x, y) = (shown.x(at.x).round(), shown.y(at.y).round())
  Area.around(x.to_int_clamped(), y.to_int_clamped(), reach.ceil().to_int_clamped())
}
