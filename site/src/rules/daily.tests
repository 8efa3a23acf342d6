import ./plain { opening }

fn date_of(text: Str) -> Date { Date.parse(text) else panic("not a date") }

fn check_level(date: Date) {
  level = daily_level(date)
  var factory = Factory(level.plan)
  expect factory.cars.is_empty() and level.par >= least_par
  expect mechanic.all(base => base.plan != level.plan)

  seats = level.plan.bodies.map(body => body.seat) + level.plan.engines.map(engine => engine.seat)
  expect Set.of(seats).size == seats.size

  moves = solve(factory, level.orders) else panic("it can't be finished")
  for line in moves { expect factory.advance(line) }
  expect moves.size == level.par and level.orders.are_filled(factory)
  expect opening(level).fewest_moves(level) == level.par
}

test "each day of two months has a fresh level that can be finished at its par" {
  set_time_limit(120s)
  for date in date_of("2027-01-01").through(date_of("2027-02-28")) { check_level(date) }
}

test "so does a day on a clock that's far out" {
  check_level(date_of(each("1969-12-31", "2028-02-29", "9999-12-31")))
}

test "a daily level is found again by its name" {
  level = daily_level(date_of("2027-01-09"))
  expect level.name == "Rush Order 2027-01-09" and level_named(level.name) == level
  expect level_named("Rush Order soon") is none and level_named("Convoy")?.par == 10
}
