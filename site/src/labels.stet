// Which stems have their tags written on the map, and where. All sizes are in the canvas's units.
import ./frame { canvas_height, canvas_width }
import ./plot { Tag }

// On the screen, a label's type is at least this many pixels.
const least_pixels = 11

pub data Area { left: Int, top: Int, right: Int, bottom: Int }

pub fn Area.around(x: Int, y: Int, reach: Int) -> Area {
  Area { left: x - reach, top: y - reach, right: x + reach, bottom: y + reach }
}

fn Area.overlaps(self, other: Area) -> Bool {
  @left < other.right and other.left < @right and @top < other.bottom and other.top < @bottom
}

fn Area.is_on_canvas(self) -> Bool {
  @left >= 0 and @top >= 0 and F64(@right) <= canvas_width and F64(@bottom) <= canvas_height
}

// The worker is looking for the candidates, and for the other stems that are `wanted`.
pub type Role = candidate | wanted | bystander

// A stem, and the area that its mark takes. One that's out of sight gets no label.
pub data Dot { tag: Tag, mark: Area, role: Role = :bystander, is_in_sight: Bool = true }

fn Dot.is_wanted(self) -> Bool { @role != :bystander }

pub data Label { key tag: Tag, area: Area }

// The size of type for a window of this width. The map gets what the columns in style.css leave it.
pub fn type_size(window_width: Int) -> Int {
  columns = if window_width > 1_216 { 2 } else if window_width > 768 { 1 } else { 0 }
  map_width = (window_width - 50 - 360 * columns).clamp(200, 800)
  (least_pixels * 800).ceil_div(map_width)
}

// Four digits are drawn to just this width, whatever the font.
pub fn text_width(size: Int) -> Int { size * 23 / 10 }

spec fn are_apart(one: Area, other: Area) -> Bool {
  one.right <= other.left
    or other.right <= one.left
    or one.bottom <= other.top
    or other.bottom <= one.top
}

// From middle to middle, in half units.
spec fn squared_distance(one: Area, other: Area) -> Int {
  across = (one.left + one.right) - (other.left + other.right)
  down = (one.top + one.bottom) - (other.top + other.bottom)
  across * across + down * down
}

spec fn is_by_own_stem(label: Label, candidates: [Dot]) -> Bool {
  every own in candidates {
    every other in candidates {
      if own.tag == label.tag and other.tag != label.tag {
        squared_distance(label.area, own.mark) < squared_distance(label.area, other.mark)
      }
    }
  }
}

// Labels as many of the dots as there's room for, in their order. A label never goes where it could
// mislead. It also keeps off the wanted dots and off `other_marks`, unless it's wanted itself and
// has nowhere else to go.
pub fn lay_out(dots: [Dot], ring: Area?, other_marks: [Area], size: Int) -> List<Label> {
  // No two labels overlap.
  claim every i in 0..result.size {
    every j in 0..i { are_apart(result[i].area, result[j].area) }
  }

  // None covers a candidate's mark, or the ring on the tree to measure next.
  claim every label in result {
    every dot in dots { dot.role != :candidate or are_apart(label.area, dot.mark) }
      and if ring is some(next) { are_apart(label.area, next) }
  }

  // The middle of a candidate's label is nearer its own stem than any other candidate.
  claim every label in result {
    is_by_own_stem(label, dots.filter(dot => dot.role == :candidate))
  }

  // None reaches above the canvas, where the scale is.
  claim every label in result { label.area.top >= 0 }

  candidates = dots.filter(dot => dot.role == :candidate)
  marks = dots.filter(dot => dot.role == :wanted).map(dot => dot.mark) + other_marks
  var labels = List<Label>()
  for dot in dots {
    if not dot.is_in_sight { continue }
    free = areas_for(dot, size)
      .filter(area => area.is_on_canvas() and labels.all(label => not label.area.overlaps(area)))
      .filter(area => not could_mislead(Label { tag: dot.tag, area }, candidates, ring))
    clear = free.first_where(area => marks.all(mark => not mark.overlaps(area)))
    if (if clear is none and dot.is_wanted() { free.first() } else { clear }) is some(area) {
      labels.push(Label { tag: dot.tag, area })
    }
  }

  labels
}

fn could_mislead(label: Label, candidates: [Dot], ring: Area?) -> Bool {
  claim result or is_by_own_stem(label, candidates)

  (ring is some(next) and label.area.overlaps(next))
    or candidates.any(dot => label.area.overlaps(dot.mark))
    or candidates.any(dot => dot.tag == label.tag and not is_nearest(dot, label.area, candidates))
}

fn is_nearest(own: Dot, area: Area, candidates: [Dot]) -> Bool {
  candidates.all(other => other.tag == own.tag or area.is_nearer(own.mark, other.mark))
}

// Marks are rounded to whole units, so the answer has to hold with each a unit out either way.
fn Area.is_nearer(self, own: Area, other: Area) -> Bool {
  claim if result { squared_distance(self, own) < squared_distance(self, other) }

  (own_x, own_y) = @offset_from(own)
  (other_x, other_y) = @offset_from(other)
  (far_x, far_y) = (own_x + 2, own_y + 2)
  (near_x, near_y) = (max(other_x - 2, 0), max(other_y - 2, 0))
  far_x * far_x + far_y * far_y < near_x * near_x + near_y * near_y
}

// From middle to middle, in half units.
fn Area.offset_from(self, other: Area) -> (Int, Int) {
  (
    (@left + @right - other.left - other.right).abs(),
    (@top + @bottom - other.top - other.bottom).abs(),
  )
}

// A label goes below its dot. A wanted one may also go above it or to either side, and then a
// little farther out, where it may clear a mark that touches its own.
fn areas_for(dot: Dot, size: Int) -> List<Area> {
  if not dot.is_wanted() { return [areas_beside(dot.mark, 0, size)[0]] }
  areas_beside(dot.mark, 0, size) + areas_beside(dot.mark, size / 3, size)
}

fn areas_beside(mark: Area, gap: Int, size: Int) -> List<Area> {
  (width, height) = (text_width(size) + size / 2, size * 13 / 10)
  Area { left, top, right, bottom } = mark
  (centered, level) = ((left + right - width) / 2, (top + bottom - height) / 2)
  corners = [
    (centered, bottom + gap),
    (centered, top - gap - height),
    (right + gap, level),
    (left - gap - width, level),
  ]
  corners.map(((x, y)) => Area { left: x, top: y, right: x + width, bottom: y + height })
}
