// Where each tree appears to someone who's walking round the untagged trunk and facing it.
import ./plot { Point, Stem }

pub const width = 800.0
pub const height = 330.0

// The foot of a trunk in the picture. `scale` is 1 at the untagged trunk, and less beyond it.
pub data Spot { x: F64, y: F64, scale: F64 }

pub const middle = Spot { x: width / 2.0, y: 232.0, scale: 1.0 }

// `bearing` is the way that the camera faces, in degrees clockwise from north.
pub data Camera { center: Point, bearing: Int }

pub fn Camera.spot(self, at: Point) -> Spot {
  (east, north) = (F64(at.x - @center.x), F64(at.y - @center.y))
  angle = F64(@bearing).to_radians()
  right = east * angle.cos() - north * angle.sin()
  ahead = east * angle.sin() + north * angle.cos()
  scale = 1.0 / (1.0 + ahead / 4_000.0)
  Spot { x: middle.x + 0.47 * right * scale, y: middle.y - 0.092 * ahead * scale, scale }
}

pub fn trunk_width(diameter: Int) -> F64 { 2.5 + 0.052 * F64(diameter) }

// The bearing from which the trunks hide each other least, and above all the one in the middle.
pub fn clearest_bearing(center: Point, stems: [Stem]) -> Int {
  bearings = List.filled_by(72, step => step * 5)
  bearings.min_by(bearing => crowding(Camera { center, bearing }, stems)) else 0
}

fn crowding(camera: Camera, stems: [Stem]) -> Int {
  spots = stems.map(stem => camera.spot(stem.at))
  in_the_way = spots.filter(spot => spot.y > middle.y).sum(spot => overlap(spot, middle))
  40 * in_the_way + spots.sum(spot => spots.sum(other => overlap(spot, other)))
}

fn overlap(a: Spot, b: Spot) -> Int { (40.0 - (a.x - b.x).abs()).to_int_clamped(0, 40).pow(2) }

test "facing north, east is on the right, and facing east, it's straight ahead" {
  (center, east) = (Point { x: 1_000, y: 1_000 }, Point { x: 1_400, y: 1_000 })
  expect Camera { center, bearing: 0 }.spot(east) == Spot { x: 588.0, y: 232.0, scale: 1.0 }
  ahead = Camera { center, bearing: 90 }.spot(east)
  expect ahead.x.is_near(400.0, 0.001) and ahead.y < 232.0 and ahead.scale < 1.0
}
