import ./helpers { side_by_side }
import ./plan { floor, overhead }

// A belt between two rails, with a stretch shared with each, and a spare belt that meets nothing.
// There's already a car at the head of both stretches.
fn chain(exits: [(Int, Int)]) -> Factory {
  loops = [
    overhead(0, 0, "EESSWWNN", "..L....."),
    floor(2, 0, "SSEENNWW", "L...T..."),
    overhead(4, 2, "NNEESSWW", "T......."),
    floor(0, 4, "ESWN", "R..."),
  ]
  Factory(Plan(loops, exits))
}

test "a loop with no car on it moves alone, and comes round again" {
  var factory = side_by_side("L.......", ".....L..")
  expect factory.advance(0) and factory.turns == [1, 0]
  expect factory.cell_of(factory.plan.bodies[0].seat) == Cell { x: 1, y: 0 }
  for _ in 0..7 { expect factory.advance(0) }
  expect factory.turns == [0, 0] and factory.cars.is_empty()
}

test "a body that stops above an engine is bolted to it, even the wrong one" {
  var factory = side_by_side(".L......", "T.......")
  expect factory.advance(0)
  expect factory.cars.map(car => factory.model_of(car).name()) == ["tractor-engined limousine"]
}

test "an engine that stops under a body is bolted to it" {
  var factory = side_by_side("..L.....", ".......L")
  expect factory.advance(1) and factory.cars == [Car { body: 0, engine: 0 }]
}

test "a car couples its loops until it reaches the exit" {
  var factory = side_by_side(".L......", "L.......")
  expect factory.advance(0) and factory.turns == [1, 0]
  expect factory.advance(1) and factory.turns == [2, 1]
  expect factory.advance(0) and factory.turns == [3, 2]
  expect factory.cars == [Car { body: 0, engine: 0, has_left: true }]
  expect factory.advance(0) and factory.turns == [4, 2]
}

test "parts that meet on an exit leave at once" {
  var factory = side_by_side("...L....", "..L.....")
  expect factory.advance(0) and factory.cars == [Car { body: 0, engine: 0, has_left: true }]
}

test "parts that start on one square are bolted, and have only left if it's an exit" {
  factory = side_by_side("LLL.T...", "L.T.....")
  expect factory.turns == [0, 0]
  expect factory.cars == [Car { body: 2, engine: 0 }, Car { body: 3, engine: 1, has_left: true }]
}

test "a part that has left can't be bolted again" {
  var factory = side_by_side("T..L....", "..L.....")
  for _ in 0..8 { expect factory.advance(0) }
  expect factory.cars.size == 1
}

test "a move spreads through a chain of cars, and no further" {
  line = each(0..3)
  var factory = chain([(2, 2), (4, 0)])
  expect factory.driven_by(line).sorted() == [0, 1, 2]
  expect factory.advance(line) and factory.turns == [1, 1, 1, 0]
}

test "one car at a fork stops every loop that's coupled to it" {
  line = each(0..3)
  var factory = chain([])
  expect factory.advance(0) and factory.advance(0)
  stuck = copy factory
  expect factory.torn_by(line).size == 2
  expect not factory.advance(line) and factory == stuck
  expect factory.torn_by(3).is_empty() and factory.advance(3)
}

test "a car that's bolted past the exit can't go on" {
  var factory = side_by_side("....L...", ".L......", exits: [(2, 0)])
  expect factory.advance(1)
  expect factory.torn_by(0) == [Car { body: 0, engine: 0 }] and not factory.advance(0)
}
