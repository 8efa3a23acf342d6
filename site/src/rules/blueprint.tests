import time { Date }
import ./campaign { levels }
import ./daily { daily_level }
import ./design { copy_of }
import ./helpers { cargo_of }

test "a loop stops once at each square that it visits, a step at a time, in its own direction" (
  one: Square,
  other: Square,
  is_clockwise: Bool,
) {
  (a, b) = (cell_of(one), cell_of(other))
  if a.x == b.x or a.y == b.y { return }
  it = Loop { ..loop_between(:floor, a, b), is_clockwise }
  stops = it.line().stops
  expect stops.has(a) and stops.has(b) and stops[0] == cell_of(it.top_left)
  for square in 0..square_count {
    expect stops.count(cell => cell == cell_of(square)) == if it.visits(square) { 1 } else { 0 }
  }

  for i, cell in stops {
    next = stops[(i + 1) % stops.size]
    expect (next.x - cell.x).abs() + (next.y - cell.y).abs() == 1
  }

  expect (stops[1].y == stops[0].y) == is_clockwise
}

fn check_copy(level: Level) {
  blueprint = copy_of(level).blueprint
  plan = blueprint.plan()
  expect plan.lines == level.plan.lines and cargo_of(plan) == cargo_of(level.plan)
  expect Set.of(plan.exits) == Set.of(level.plan.exits)
  expect Body.all.all(body => blueprint.orders().model_for(body) == level.orders.model_for(body))
}

test "a copy of a level has its loops, parts, exits and orders" {
  check_copy(levels[each(0..levels.size)])
}

test "a copy of a daily level has its loops, parts, exits and orders, on each of its floors" {
  check_copy(daily_level(Date.parse("2027-01-1{each(0..6)}") else panic("not a date")))
}
