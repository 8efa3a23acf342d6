import ./helpers { after, side_by_side }

const head = Cell { x: 2, y: 0 }
const ordered = Model { body: :limousine, engine: :v12 }
const misfit = Model { body: :limousine, engine: :diesel }

test "a forecast tells a sound car from a misfit and from one that would be stranded" {
  expect joinings(side_by_side(".L......", "L......."), Orders {}, 0)
    == [Joining { cell: head, model: ordered, is_sound: true }]
  expect joinings(side_by_side(".L......", "T......."), Orders {}, 0)
    == [Joining { cell: head, model: misfit, is_sound: false }]
  expect joinings(side_by_side(".L......", "L.......", exits: []), Orders {}, 0)
    == [Joining { cell: head, model: ordered, is_sound: false }]
}

test "a car that's already bolted isn't forecast again" {
  expect joinings(after(side_by_side(".L......", "L......."), "A"), Orders {}, 0).is_empty()
}
