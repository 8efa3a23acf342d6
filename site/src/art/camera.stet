// The one point of view from which everything is drawn. It has no perspective, so a thing looks the
// same wherever it stands, and can be moved by a plain translation.

// On the floor, x is east and y is south. In a model, x is forward and y is to its right.
pub data Point { x: F64, y: F64, z: F64 = 0.0 }

pub data Pixel { x: F64, y: F64 }

const yaw = 31.0.to_radians()
const pitch = 46.0.to_radians()

pub const toward_camera = Point {
  x: yaw.sin() * pitch.cos(),
  y: yaw.cos() * pitch.cos(),
  z: pitch.sin(),
}

pub fn Point.plus(self, other: Point) -> Point {
  Point { x: @x + other.x, y: @y + other.y, z: @z + other.z }
}

pub fn Point.minus(self, other: Point) -> Point { @plus(other.times(-1.0)) }

pub fn Point.times(self, factor: F64) -> Point {
  Point { x: @x * factor, y: @y * factor, z: @z * factor }
}

pub fn Point.dot(self, other: Point) -> F64 { @x * other.x + @y * other.y + @z * other.z }

pub fn Point.cross(self, other: Point) -> Point {
  Point {
    x: @y * other.z - @z * other.y,
    y: @z * other.x - @x * other.z,
    z: @x * other.y - @y * other.x,
  }
}

pub fn Point.at_height(self, z: F64) -> Point { Point { ..self, z } }

// Turns it about the upright axis. A heading is in radians, clockwise from east.
pub fn Point.turned(self, heading: F64) -> Point {
  (sine, cosine) = (heading.sin(), heading.cos())
  Point { x: @x * cosine - @y * sine, y: @x * sine + @y * cosine, z: @z }
}

pub fn Point.on_screen(self) -> Pixel {
  seen = @turned(yaw)
  Pixel { x: seen.x, y: seen.y * pitch.sin() - seen.z * pitch.cos() }
}

pub fn Pixel.distance_to(self, other: Pixel) -> F64 { (@x - other.x).hypot(@y - other.y) }

// The corners of a polygon, for its `points` attribute.
pub fn outline(corners: [Point]) -> Text {
  corners
    .map(corner => corner.on_screen())
    .map(at => "{at.x.to_fixed(1)},{at.y.to_fixed(1)}")
    .join(" ")
}

// An SVG transform that stands an upright drawing at a point.
pub fn standing_at(point: Point) -> Text {
  at = point.on_screen()
  "translate({at.x.to_fixed(1)} {at.y.to_fixed(1)})"
}

// An SVG transform that lays a drawing flat, at some height above the floor.
pub fn lying_at(z: F64) -> Text {
  east = Point { x: 1.0, y: 0.0 }.on_screen()
  south = Point { x: 0.0, y: 1.0 }.on_screen()
  origin = Point { x: 0.0, y: 0.0, z }.on_screen()
  numbers = [east.x, east.y, south.x, south.y, origin.x, origin.y]
  "matrix({numbers.map(number => number.to_fixed(4)).join(" ")})"
}

test "height moves a point straight up the screen" {
  (low, high) =
    (Point { x: 30.0, y: 40.0 }.on_screen(), Point { x: 30.0, y: 40.0, z: 50.0 }.on_screen())
  expect high.x == low.x and high.y < low.y
}

test "points on a line to the camera hide each other" {
  at = toward_camera.times(100.0).on_screen()
  expect at.x.hypot(at.y) < 0.001
}
