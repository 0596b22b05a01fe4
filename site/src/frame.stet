// Which part of the plot the map shows, and where that puts each point on its canvas.
import ./plot { Point }

pub const canvas_width = 800.0
pub const canvas_height = 420.0

// `east` and `north` are in the middle of the canvas, and `scale` is pixels to a centimeter.
pub data Frame { east: F64, north: F64, scale: F64 }

pub const whole_plot = Frame {
  east: F64(plot.width) / 2.0,
  north: F64(plot.height) / 2.0,
  scale: (canvas_width - 24.0) / F64(plot.width),
}

// There's room round the points for a tape of `longest_tape` centimeters, within reason.
pub fn around(points: [Point], longest_tape: Int) -> Frame {
  surroundings = F64((longest_tape + 70).clamp(550, 1_000))
  (xs, ys) = (points.map(point => point.x), points.map(point => point.y))
  (some(west), some(east)) = (xs.min(), xs.max()) else return whole_plot
  (some(south), some(north)) = (ys.min(), ys.max()) else return whole_plot
  scale = min(
    canvas_width / (F64(east - west) + 2.0 * surroundings),
    canvas_height / (F64(north - south) + 2.0 * surroundings),
  )

  // Most of the plot is harder to recognize than all of it.
  if scale < 2.0 * whole_plot.scale { return whole_plot }
  Frame { east: F64(west + east) / 2.0, north: F64(south + north) / 2.0, scale }
}

pub fn Frame.x(self, east: Int) -> F64 {
  (canvas_width / 2.0 + (F64(east) - @east) * @scale).round_to(1)
}

pub fn Frame.y(self, north: Int) -> F64 {
  (canvas_height / 2.0 - (F64(north) - @north) * @scale).round_to(1)
}

pub fn Frame.length(self, centimeters: Int) -> F64 { (F64(centimeters) * @scale).round_to(1) }

pub fn Frame.shows(self, point: Point) -> Bool {
  0.0 <= @x(point.x) <= canvas_width and 0.0 <= @y(point.y) <= canvas_height
}

// Whether there's room to write a tag beside each stem.
pub fn Frame.is_close(self) -> Bool { @scale > 0.2 }

test "north is up, and east is to the right" {
  expect (whole_plot.x(0), whole_plot.y(0)) == (12.0, 404.0)
  expect (whole_plot.x(20_000), whole_plot.y(10_000)) == (788.0, 16.0)
}

test "a frame shows every point of the plot that it was put around" (points: List<Point>) {
  in_plot = points.map(point => Point { ..point, y: point.y / 2 })
  expect in_plot.all(point => around(in_plot, 0).shows(point))
}
