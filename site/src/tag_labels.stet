// The tags that are written beside the stems on the map.
import ./frame { Frame }
import ./labels { Area, Dot }
import ./plot { Point, Stem, Tag }
import ./plot_map { radius }

// `wanted` has the tags to keep longest, starting with the last to drop.
pub view TagLabels(
  shown: Frame,
  stems: [Stem],
  wanted: [Tag],
  candidates: [Stem],
  next: Stem?,
  place: Point?,
  size: Int,
) {
  live laid_out = labels.lay_out(
    dots_for(stems, wanted, shown),
    candidates.map(stem => Dot { tag: stem.tag, mark: around(stem.at, 10, shown) }),
    next.map(stem => around(stem.at, 10, shown)),
    other_marks(place, shown),
    size,
  )

  <g font-size={size}>
    for label in @laid_out {
      <text
        class="stem-name"
        class.marked={candidates.any(stem => stem.tag == label.tag)}
        x={F64(label.area.left + label.area.right) / 2.0}
        y={label.area.top + size}
        textLength={labels.text_width(size)}
        lengthAdjust="spacingAndGlyphs"
      >
        "{label.tag}"
      </text>
    }
  </g>
}

// The wanted stems come first, and then the new trees.
fn dots_for(stems: [Stem], wanted: [Tag], shown: Frame) -> List<Dot> {
  in_sight = stems.filter(stem => shown.shows(stem.at))
  in_order = in_sight.sorted_by(stem => (wanted.find(stem.tag) else wanted.size, not stem.is_new))
  in_order.map(stem => {
    is_wanted = wanted.has(stem.tag)
    reach = max(radius(stem, shown), if is_wanted { 10.0 } else if stem.is_new { 7.0 } else { 0.0 })
    Dot { tag: stem.tag, mark: around(stem.at, reach.ceil().to_int_clamped(), shown), is_wanted }
  })
}

// The place, and the quadrats' names.
fn other_marks(place: Point?, shown: Frame) -> List<Area> {
  var marks = plot.quadrats.map(quadrat => around(quadrat.corner(), 18, shown))
  if place is some(at) { marks.push(around(at, 14, shown)) }
  marks
}

fn around(at: Point, reach: Int, shown: Frame) -> Area {
  Area.around(shown.x(at.x).round().to_int_clamped(), shown.y(at.y).round().to_int_clamped(), reach)
}
