// Where a plan's squares, tracks and signs are in the drawing.
import math { pi, tau }
import ../rules/plan { Cell, Line, Plan }
import ./camera { Pixel, Point }

pub const square_size = 100.0
pub const half_square = square_size / 2.0
pub const belt_height = 5.0
pub const hanging_height = 36.0
pub const rail_height = 92.0
pub const slab_depth = 22.0

const floor_margin = 60.0

pub data Pose { place: Point, heading: F64 }

pub data Bounds { left: F64, top: F64, width: F64, height: F64 }

pub fn center_of(cell: Cell) -> Point {
  Point { x: F64(cell.x) * square_size, y: F64(cell.y) * square_size }
}

// The pose of a carrier that has gone `progress` of the way from a stop to the next. At a stop it
// points where it will go next, so it swings round a corner as it arrives.
pub fn pose_on(line: Line, stop: Size, progress: F64) -> Pose {
  next = line.stop_after(stop, 1)
  (from, to) = (center_of(line.stops[stop]), center_of(line.stops[next]))
  heading = heading_from(line, stop)
  bend = (heading_from(line, next) - heading + pi).floor_mod(tau) - pi
  swing = max(0.0, 2.0 * progress - 1.0)
  Pose { place: from.plus(to.minus(from).times(progress)), heading: heading + bend * swing }
}

fn heading_from(line: Line, stop: Size) -> F64 {
  (from, to) = (line.stops[stop], line.stops[line.stop_after(stop, 1)])
  F64(to.y - from.y).atan2(F64(to.x - from.x))
}

// A loop as an SVG path, to be laid flat.
pub fn track(line: Line) -> Text {
  "M{line.stops.map(center_of).map(at => "{at.x} {at.y}").join("L")}Z"
}

// An SVG transform for a drawing that lies flat and points along a pose.
pub fn Pose.flat(self) -> Text {
  "translate({@place.x.to_fixed(1)} {@place.y.to_fixed(1)}) rotate({@heading.to_degrees().round()})"
}

// The rectangle of floor that the loops stand on.
pub fn floor_bounds(plan: Plan) -> Bounds {
  stops = plan.lines.flat_map(line => line.stops.map(center_of))
  around(stops.map(stop => (stop.x, stop.y)), floor_margin)
}

// Clockwise from the northwest.
pub fn Bounds.corners(self) -> List<Point> {
  (right, bottom) = (@left + @width, @top + @height)
  [(@left, @top), (right, @top), (right, bottom), (@left, bottom)].map(((x, y)) => Point { x, y })
}

// The part of the screen that holds the whole factory.
pub fn screen_bounds(plan: Plan) -> Bounds {
  corners = floor_bounds(plan).corners()
  rails = plan.lines.flat_map(
    line => line.stops.map(cell => center_of(cell).at_height(rail_height + 30.0))
  )
  points = corners + corners.map(corner => corner.at_height(-slab_depth)) + rails
  around(points.map(point => point.on_screen()).map(at => (at.x, at.y)), 6.0)
}

pub fn Bounds.holds(self, center: Pixel, radius: F64) -> Bool {
  @left + radius <= center.x <= @left + @width - radius
    and @top + radius <= center.y <= @top + @height - radius
}

pub fn Bounds.grown_to_hold(self, center: Pixel, radius: F64) -> Bounds {
  disc = [(center.x - radius, center.y - radius), (center.x + radius, center.y + radius)]
  around([(@left, @top), (@left + @width, @top + @height)] + disc, 0.0)
}

fn around(points: [(F64, F64)], margin: F64) -> Bounds {
  (xs, ys) = (points.map(point => point.0), points.map(point => point.1))
  (left, top) = ((xs.min() else 0.0) - margin, (ys.min() else 0.0) - margin)
  (right, bottom) = ((xs.max() else 0.0) + margin, (ys.max() else 0.0) + margin)
  Bounds { left, top, width: right - left, height: bottom - top }
}

test "a carrier goes straight to the next stop, and takes the short way round a corner" {
  corners = [(0, 0), (1, 0), (1, 1), (0, 1)]
  line = Line { deck: :floor, stops: corners.map(((x, y)) => Cell { x, y }) }
  expect track(line) == "M0 0L100 0L100 100L0 100Z"
  expect pose_on(line, 0, 0.25).flat() == "translate(25.0 0.0) rotate(0)"
  expect pose_on(line, 2, 1.0).flat() == "translate(0.0 100.0) rotate(270)"
}
