// The tags that are written beside the stems on the map.
import ./frame { Frame }
import ./labels { Area, Dot, Role }
import ./marks
import ./plot { Point, Stem, Tag }

// `wanted` has the tags to keep longest, starting with the last to drop. `next` has the ring.
pub view TagLabels(
  shown: Frame,
  stems: [Stem],
  wanted: [Tag],
  candidates: [Stem],
  next: Stem?,
  place: Point?,
  size: Int,
  halo: Int,
) {
  live ring = next.map(stem => around(stem.at, marks.ring_reach, shown))
  live dots = with_roles(stems, wanted, candidates, shown)
    .map(((stem, role)) => dot_for(stem, role, stem == next, halo, shown))
  live laid_out = labels.lay_out(@dots, @ring, other_marks(place, shown), size)

  <g font-size={size}>
    for label in @laid_out {
      <text
        class="stem-name"
        class.marked={candidates.any(stem => stem.tag == label.tag)}
        x={F64(label.area.left + label.area.right) / 2.0}
        y={label.area.top + size}
        textLength={labels.text_width(size)}
        lengthAdjust="spacingAndGlyphs"
      >
        "{label.tag}"
      </text>
    }
  </g>
}

// The wanted stems come first, and then the new trees. Labels keep clear of a candidate even if
// it's just out of sight, so those come last.
fn with_roles(
  stems: [Stem],
  wanted: [Tag],
  candidates: [Stem],
  shown: Frame,
) -> List<(Stem, Role)> {
  in_sight = stems.filter(stem => shown.shows(stem.at))
  in_order = in_sight.sorted_by(stem => (wanted.find(stem.tag) else wanted.size, not stem.is_new))
  out_of_sight = candidates.filter(stem => not shown.shows(stem.at))
  in_order.map(stem => (stem, role_of(stem.tag, wanted, candidates)))
    + out_of_sight.map(stem => (stem, Role.candidate))
}

fn role_of(tag: Tag, wanted: [Tag], candidates: [Stem]) -> Role {
  if candidates.any(stem => stem.tag == tag) { return :candidate }
  if wanted.has(tag) { :wanted } else { :bystander }
}

// A wanted stem has room for a neighbor's letter, whether or not it has one yet.
fn dot_for(stem: Stem, role: Role, has_ring: Bool, halo: Int, shown: Frame) -> Dot {
  var reach = match role {
    :candidate => marks.candidate_reach(stem, shown, halo)
    :wanted => max(marks.stem_reach(stem, shown), marks.letter_reach)
    :bystander => marks.stem_reach(stem, shown)
  }

  if has_ring { reach = max(reach, marks.ring_reach) }
  mark = around(stem.at, reach, shown)
  Dot { tag: stem.tag, mark, role, is_in_sight: shown.shows(stem.at) }
}

// The place, and the quadrats' names.
fn other_marks(place: Point?, shown: Frame) -> List<Area> {
  var areas = plot.quadrats.map(quadrat => around(quadrat.corner(), marks.name_reach, shown))
  if place is some(at) { areas.push(around(at, marks.place_reach, shown)) }
  areas
}

fn around(at: Point, reach: F64, shown: Frame) -> Area {
  (x, y) = (shown.x(at.x).round(), shown.y(at.y).round())
  Area.around(x.to_int_clamped(), y.to_int_clamped(), reach.ceil().to_int_clamped())
}
