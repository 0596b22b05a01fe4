// The tags that are written beside the stems on the map.
import ./frame { Frame }
import ./labels { Area, Dot }
import ./plot { Point, Stem, Tag }
import ./plot_map { marker_radius, radius }

// The ring on the tree to measure next reaches this far, with its stroke.
const ring_reach = 11

// `wanted` has the tags to keep longest, starting with the last to drop. `next` has the ring.
pub view TagLabels(
  shown: Frame,
  stems: [Stem],
  wanted: [Tag],
  candidates: [Stem],
  next: Stem?,
  place: Point?,
  size: Int,
  halo: Int,
) {
  live marked = candidates.map(stem => candidate_dot(stem, shown, halo))
  live ring = next.map(stem => around(stem.at, ring_reach, shown))
  live dots = dots_for(stems, wanted, @marked, next, shown)
  live laid_out = labels.lay_out(@dots, @marked, @ring, other_marks(place, shown), size)

  <g font-size={size}>
    for label in @laid_out {
      <text
        class="stem-name"
        class.marked={candidates.any(stem => stem.tag == label.tag)}
        x={F64(label.area.left + label.area.right) / 2.0}
        y={label.area.top + size}
        textLength={labels.text_width(size)}
        lengthAdjust="spacingAndGlyphs"
      >
        "{label.tag}"
      </text>
    }
  </g>
}

// The half unit allows for rounding its place.
fn candidate_dot(stem: Stem, shown: Frame, halo: Int) -> Dot {
  reach = (marker_radius(stem, shown) + 0.5).ceil().to_int_clamped() + halo
  Dot { tag: stem.tag, mark: around(stem.at, reach, shown), is_wanted: true }
}

// The wanted stems come first, and then the new trees.
fn dots_for(
  stems: [Stem],
  wanted: [Tag],
  candidates: [Dot],
  next: Stem?,
  shown: Frame,
) -> List<Dot> {
  in_sight = stems.filter(stem => shown.shows(stem.at))
  in_order = in_sight.sorted_by(stem => (wanted.find(stem.tag) else wanted.size, not stem.is_new))
  in_order.map(stem => {
    if candidates.first_where(dot => dot.tag == stem.tag) is some(dot) { return dot }
    is_wanted = wanted.has(stem.tag)
    least = if stem == next {
      ring_reach
    } else if is_wanted {
      10
    } else if stem.is_new {
      7
    } else {
      0
    }

    reach = max(radius(stem, shown), F64(least))
    Dot { tag: stem.tag, mark: around(stem.at, reach.ceil().to_int_clamped(), shown), is_wanted }
  })
}

// The place, and the quadrats' names.
fn other_marks(place: Point?, shown: Frame) -> List<Area> {
  var marks = plot.quadrats.map(quadrat => around(quadrat.corner(), 18, shown))
  if place is some(at) { marks.push(around(at, 14, shown)) }
  marks
}

fn around(at: Point, reach: Int, shown: Frame) -> Area {
  Area.around(shown.x(at.x).round().to_int_clamped(), shown.y(at.y).round().to_int_clamped(), reach)
}
