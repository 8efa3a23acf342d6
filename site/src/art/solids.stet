// Just enough 3D for toy cars: convex solids, drawn as flat-shaded polygons from back to front.
import math { tau }
import ./camera { Point, outline, toward_camera }

pub data Paint { hue: F64, saturation: F64, lightness: F64 }

// One polygon, ready to draw.
pub data Facet { points: Text, paint: Paint }

type Face { corners: List<Point>, normal: Point }

pub type Solid { faces: List<Face>, center: Point, base: F64, paint: Paint }

const toward_light = Point { x: -0.3, y: 0.42, z: 0.86 }
const sides_of_a_circle = 10

// A solid that's centered further out than this is stuck on a model's side.
const middle_half_width = 10.0

// A side view of forward and upward coordinates, given a width.
pub fn slab(paint: Paint, profile: [(F64, F64)], width: F64, y: F64 = 0.0) -> Solid {
  left = profile.map(((x, z)) => Point { x, y: y - width / 2.0, z })
  between(paint, left, left.map(corner => Point { ..corner, y: y + width / 2.0 }))
}

pub fn block(paint: Paint, x: (F64, F64), z: (F64, F64), width: F64, y: F64 = 0.0) -> Solid {
  slab(paint, [(x.0, z.0), (x.1, z.0), (x.1, z.1), (x.0, z.1)], width, y: y)
}

// A cylinder whose axle runs from side to side.
pub fn disc(paint: Paint, x: F64, z: F64, radius: F64, width: F64, y: F64 = 0.0) -> Solid {
  slab(paint, circle(radius).map(((across, up)) => (x + across, z + up)), width, y: y)
}

// An upright cylinder or cone, with a radius for each end.
pub fn drum(paint: Paint, x: F64, z: (F64, F64), radius: (F64, F64), y: F64 = 0.0) -> Solid {
  bottom = circle(radius.0).map(((a, b)) => Point { x: x + a, y: y + b, z: z.0 })
  between(paint, bottom, circle(radius.1).map(((a, b)) => Point { x: x + a, y: y + b, z: z.1 }))
}

// A cylinder or cone that points forward. Tubes on one axis count as one layer, however wide.
pub fn tube(paint: Paint, x: (F64, F64), z: F64, radius: (F64, F64)) -> Solid {
  back = circle(radius.0).map(((a, b)) => Point { x: x.0, y: a, z: z + b })
  front = circle(radius.1).map(((a, b)) => Point { x: x.1, y: a, z: z + b })
  Solid { ..between(paint, back, front), base: z }
}

fn circle(radius: F64) -> List<(F64, F64)> {
  List.filled_by(sides_of_a_circle, i => {
    angle = tau * F64(i) / F64(sides_of_a_circle)
    (radius * angle.cos(), radius * angle.sin())
  })
}

// The solid that has two matching rings of corners as its ends.
fn between(paint: Paint, first: [Point], second: [Point]) -> Solid {
  corners = first + second
  center = middle_of(corners)
  var faces: List<Face> = [face(first, center), face(second, center)]
  for i in 0..first.size {
    next = (i + 1) % first.size
    faces.push(face([first[i], first[next], second[next], second[i]], center))
  }

  base = corners.map(corner => corner.z).min() else 0.0
  Solid { faces, center, base, paint }
}

fn middle_of(corners: [Point]) -> Point {
  var total = Point { x: 0.0, y: 0.0 }
  for corner in corners { total = total.plus(corner) }
  total.times(1.0 / F64(corners.size))
}

fn face(corners: [Point], center: Point) -> Face {
  across = corners[1].minus(corners[0]).cross(corners[2].minus(corners[1]))
  outward = across.dot(corners[0].minus(center)).sign()
  Face { corners, normal: across.times(outward / across.dot(across).sqrt()) }
}

// The faces that can be seen when a model points along `heading`, in the order to paint them.
//
// A model has a middle, which is built in layers, and things that are stuck on its two sides. So
// it's enough to paint from the far side to the near one, then upward, then toward the camera.
pub fn facets(solids: [Solid], heading: F64) -> List<Facet> {
  (eye, light) = (toward_camera.turned(-heading), toward_light.turned(-heading))
  var order = List.filled_by(solids.size, i => i)
  order.sort_by(i => {
    (forward, sideways) = (solids[i].center.x * eye.x.sign(), solids[i].center.y * eye.y.sign())
    flank = if sideways.abs() > middle_half_width { sideways } else { 0.0 }
    (whole(flank), whole(solids[i].base), whole(forward), whole(sideways))
  })

  var seen = List<Facet>()
  for i in order {
    for side in solids[i].faces {
      if side.normal.dot(eye) <= 0.0 { continue }
      points = outline(side.corners.map(corner => corner.turned(heading)))
      seen.push(Facet { points, paint: lit(solids[i].paint, side.normal.dot(light)) })
    }
  }

  seen
}

fn whole(length: F64) -> Int { length.round().to_int_clamped() }

fn lit(paint: Paint, exposure: F64) -> Paint {
  Paint { ..paint, lightness: (paint.lightness * (0.76 + 0.32 * exposure)).round() }
}

const gray = Paint { hue: 0.0, saturation: 0.0, lightness: 50.0 }

test "a block shows its top and two sides" {
  expect facets([block(gray, (-5.0, 5.0), (0.0, 5.0), 8.0)], each(0.0, 1.0, 2.0, 4.0)).size == 3
}

test "the nearer of two blocks is painted last, whichever way they point" {
  red = Paint { ..gray, saturation: 90.0 }
  pair = [block(red, (0.0, 5.0), (0.0, 5.0), 8.0), block(gray, (-5.0, 0.0), (0.0, 5.0), 8.0)]
  expect facets(pair, tau / 4.0).last()?.paint.saturation == 90.0
  expect facets(pair, -tau / 4.0).last()?.paint.saturation == 0.0
}

test "something that stands on a block is painted over it, even toward its far side" {
  red = Paint { ..gray, saturation: 90.0 }
  pipe = drum(red, 0.0, (5.0, 9.0), (2.0, 2.0), y: each(-7.0, 7.0))
  seen = facets([pipe, block(gray, (-9.0, 9.0), (0.0, 5.0), 28.0)], each(0.0, 1.0, 2.0, 4.0))
  expect seen.last()?.paint.saturation == 90.0
}
