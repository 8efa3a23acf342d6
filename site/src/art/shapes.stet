// What each body and engine looks like. A square of the floor is 100 across. An engine wears the
// color of the body that it was designed for.
import ../rules/parts { Body, Engine }
import ./camera { Point }
import ./solids { Paint, Solid, block, disc, drum, slab, tube }

const violet = Paint { hue: 270, saturation: 66, lightness: 60 }
const green = Paint { hue: 118, saturation: 55, lightness: 44 }
const red = Paint { hue: 6, saturation: 88, lightness: 55 }
const pink = Paint { hue: 328, saturation: 85, lightness: 72 }
const blue = Paint { hue: 202, saturation: 92, lightness: 54 }

const glass = Paint { hue: 205, saturation: 45, lightness: 30 }
const rubber = Paint { hue: 220, saturation: 12, lightness: 18 }
const chrome = Paint { hue: 215, saturation: 14, lightness: 84 }
const cream = Paint { hue: 42, saturation: 55, lightness: 92 }
const brass = Paint { hue: 44, saturation: 92, lightness: 58 }

const limousine = wheels(-28, 7, 15) + wheels(29, 7, 15) + [
  slab(violet, [(-42, 5), (42, 5), (42, 14), (39, 16), (-42, 16)], 27),
  block(chrome, (42, 44), (5, 13), 20),
  slab(glass, [(-34, 16), (15, 16), (9, 25), (-30, 25)], 23),
  block(violet, (-31, 10), (25, 27), 24),
  block(violet, (-19, -16), (16, 25), 1, y: 12),
  block(violet, (-19, -16), (16, 25), 1, y: -12),
  block(violet, (-5, -2), (16, 25), 1, y: 12),
  block(violet, (-5, -2), (16, 25), 1, y: -12),
]

const tractor = wheels(-15, 16, 17, width: 9, hub: brass) + wheels(22, 8, 13, hub: brass) + [
  block(green, (-25, 31), (9, 22), 20),
  block(rubber, (31, 33), (9, 20), 15),
  slab(glass, [(-24, 22), (-1, 22), (-4, 39), (-24, 39)], 20),
  block(green, (-27, 0), (39, 42), 26),
]

const racer = wheels(-22, 9, 17, width: 9) + wheels(22, 7, 15, width: 7) + [
  slab(red, [(-33, 4), (33, 4), (33, 8), (8, 16), (-33, 16)], 22),
  block(cream, (33, 41), (4, 6), 36),
  block(rubber, (-33, -29), (16, 24), 8),
  drum(cream, -13, (16, 23), (6, 4)),
  block(red, (-39, -27), (24, 26), 36),
]

const van = wheels(-18, 7, 17) + wheels(19, 7, 17) + [
  slab(pink, [(-31, 5), (33, 5), (33, 15), (29, 19), (-31, 19)], 30),
  block(cream, (-31, 7), (19, 33), 30),
  slab(glass, [(7, 19), (24, 19), (17, 33), (7, 33)], 29),
  block(pink, (-32, 18), (33, 35), 32),
  drum(brass, -21, (35, 47), (2, 7)),
  drum(cream, -21, (47, 54), (8, 3)),
  block(glass, (-24, 1), (22, 30), 1, y: 15),
  block(glass, (-24, 1), (22, 30), 1, y: -15),
]

const bubble = wheels(-13, 7, 17) + wheels(14, 7, 17) + [
  slab(blue, [(-22, 5), (23, 5), (26, 11), (22, 19), (-22, 19), (-25, 11)], 30),
  drum(glass, 0, (19, 28), (15, 13)),
  drum(blue, 0, (28, 33), (13, 8)),
]

const v12 = [block(chrome, (-20, 20), (0, 6), 18), block(violet, (-22, 22), (6, 18), 28)]
  + trumpets(-7)
  + trumpets(7)

const diesel = [
  block(green, (-17, 17), (0, 19), 26),
  disc(brass, -4, 10, 9, 4, y: 15),
  disc(brass, -4, 10, 9, 4, y: -15),
  drum(green, -8, (19, 25), (7, 6)),
  drum(rubber, 9, (19, 36), (4, 4)),
  drum(chrome, 9, (36, 42), (4, 7)),
]

const rocket = [
  tube(brass, (-27, -17), 12, (11, 6)),
  tube(red, (-17, 2), 12, (11, 11)),
  tube(cream, (2, 10), 12, (11, 11)),
  tube(red, (10, 28), 12, (11, 1)),
  slab(red, [(-17, 22), (-2, 22), (-14, 32), (-20, 32)], 2),
]

const battery = [
  block(pink, (-19, 19), (0, 8), 26),
  block(cream, (-19, 19), (8, 14), 26),
  block(pink, (-20, 20), (14, 22), 28),
  drum(brass, 11, (22, 29), (5, 5)),
  drum(rubber, -11, (22, 29), (5, 5)),
]

const clockwork = [
  drum(blue, 0, (0, 15), (18, 18)),
  drum(brass, 0, (15, 29), (3, 3)),
  disc(brass, -9, 32, 8, 4),
  disc(brass, 9, 32, 8, 4),
]

pub table body_shape(body: Body) -> [Solid] {
  :limousine => limousine
  :tractor   => tractor
  :racer     => racer
  :van       => van
  :bubble    => bubble
}

pub table engine_shape(engine: Engine) -> [Solid] {
  :v12       => v12
  :diesel    => diesel
  :rocket    => rocket
  :battery   => battery
  :clockwork => clockwork
}

// An engine is bolted on the outside, like a hot rod's, so that a misfit is plain to see.
pub table mount(body: Body) -> Point {
  :limousine => Point { x: 28, y: 0, z: 16 }
  :tractor   => Point { x: 17, y: 0, z: 22 }
  :racer     => Point { x: 9, y: 0, z: 14 }
  :van       => Point { x: 3, y: 0, z: 35 }
  :bubble    => Point { x: 0, y: 0, z: 32 }
}

// A pair of wheels that stand on the ground, `y` out from the middle.
fn wheels(x: F64, radius: F64, y: F64, width: F64 = 5, hub: Paint = chrome) -> List<Solid> {
  [-1.0, 1.0].flat_map(side => [
    disc(rubber, x, radius, radius, width, y: side * y),
    disc(hub, x, radius, radius / 2.0, 1, y: side * (y + width / 2.0)),
  ])
}

fn trumpets(y: F64) -> List<Solid> {
  [-14.0, 0.0, 14.0].map(x => drum(brass, x, (18, 27), (2.5, 4), y: y))
}
