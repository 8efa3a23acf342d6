import ./helpers { cargo_of, digest_of }
import ./plain { opening }

fn date_of(text: Str) -> Date { Date.parse(text) else panic("not a date") }

fn check_level(date: Date) {
  level = daily_level(date)
  var factory = Factory(level.plan)
  expect factory.cars.is_empty() and level.par >= least_par
  expect mechanic.all(base => base.plan != level.plan)

  seats = level.plan.bodies.map(body => body.seat) + level.plan.engines.map(engine => engine.seat)
  expect Set.of(seats).size == seats.size

  moves = solve(factory, level.orders) else panic("it can't be finished")
  for line in moves { expect factory.advance(line) }
  expect moves.size == level.par and level.orders.are_filled(factory)
  expect opening(level).fewest_moves(level) == level.par
}

test "each day of two months has a fresh level that can be finished at its par" {
  set_time_limit(120s)
  for date in date_of("2027-01-01").through(date_of("2027-02-28")) { check_level(date) }
}

test "a day on a clock that's far out has a level that can be finished at its par" {
  check_level(date_of(each("1969-12-31", "2028-02-29", "9999-12-31")))
}

test "the days whose par the solver once set too high have their true par" {
  check_level(date_of(each("2088-05-03", "2096-02-10", "2103-12-31")))
}

test "the days that take more than forty deals have levels that can be finished at par" {
  check_level(date_of(each("2028-11-03", "2029-07-07", "2039-11-10")))
}

// Saved moves and best scores name only the date. So if one of the next two tests fails, players'
// results now belong to another puzzle: keep the old deal for the dates that have been played.
test "a date always has the same puzzle, on each of the six floors" {
  (date, cargo, par) = each(
    ("2027-01-09", ".B........ TRB..V.... ....TR.V", 20),
    ("2027-01-10", "......VR.. ...TBRV... ...TB...", 23),
    ("2027-01-11", "..V...B. B.L.V.R....T .....R.TL.", 20),
    ("2027-01-12", "..L..VR. RBV.LT....R. .R.....B", 40),
    ("2027-01-13", "..L...BLR. L..R..BVL..T T.....V...", 21),
    ("2027-01-14", "....R... .B...V.R .B....V.", 15),
    ("2027-02-12", ".TV..RV... R...V...LTVB .....B..L.", 25),
    ("2028-11-03", "T..BR...R. LVR.B..T...R .....L..V.", 37),
    ("1969-12-31", ".....TBLT. B.RT.L...T.V V..R......", 18),
    ("2040-02-29", "......T. ...TR..V V......R", 16),
  )
  level = daily_level(date_of(date))
  expect cargo_of(level.plan) == cargo and level.par == par
}

test "every day of a year keeps its puzzle and its par" {
  set_time_limit(120s)
  var year = List<Level>()
  for date in date_of("2027-01-01").through(date_of("2027-12-31")) { year.push(daily_level(date)) }
  expect digest_of(year) == "53e3252f26e3"
  expect year.sum(level => level.par) == 8734
}

test "a daily level is found again by its name" {
  level = daily_level(date_of("2027-01-09"))
  expect level.name == "Rush Order 2027-01-09" and level_named(level.name) == level
  expect level_named("Rush Order soon") is none and level_named("Convoy")?.par == 10
}

test "the recent days run back over the end of a year, and over a leap day" {
  (today, days) = each(
    ("2028-01-03", "01-03 01-02 01-01 12-31 12-30 12-29 12-28"),
    ("2028-03-02", "03-02 03-01 02-29 02-28 02-27 02-26 02-25"),
  )
  expect recent_days(date_of(today))
      .map(date => "{date.month.zero_pad(2)}-{date.day.zero_pad(2)}")
      .join(" ")
    == days
}
