import ./campaign { level_after, mechanic }
import ./daily { daily_level }
import ./design { copy_of }
import ./design_helpers {
  at, belt, body, copied, crossroads, engine, exit, made, rail, random_design, tangle,
}
import ./edits { Edit }
import ./helpers { level_called }
import ./parts { Body, Model, usual_engine }
import ./plain { opening }

fn verdict_on(changes: [Edit]) -> Verdict { check(made(changes)).verdict }

test "the verdict follows a floor as it's made" {
  var design = made([rail((1, 1), (3, 3)), belt((3, 1), (5, 3)), :reverse_loop(1)])
  expect check(design).verdict == :no_body
  for (change, verdict) in [
    (body(:limousine, 1, 1), Verdict.unfinishable),
    (engine(:v12, 4, 1), Verdict.unfinishable),
    (exit(3, 3), Verdict.par(5)),
    (Edit.reverse_loop(1), Verdict.par(9)),
    (Edit.reverse_loop(1), Verdict.par(5)),
    (engine(:diesel, 4, 1), Verdict.unfinishable),
    (Edit.order(Model { body: :limousine, engine: :diesel }), Verdict.par(5)),
  ] {
    design = made([change], from: design)
    report = check(design)
    expect report.verdict == verdict
    expect (report.level_named("x", "") is not none) == (verdict is :par(_))
  }
}

test "a copy of each level has that level's par, and nothing else of it" {
  level = levels[each(0..levels.size)]
  twin = check(copy_of(level)).level_named(level.name, "") else panic("it has no par")
  expect twin.par == level.par and level_after(twin) is none
  expect level.id() == level.name and not level.name.starts_with("floor:")
  expect twin.id().starts_with("floor:")
}

test "a copy of a daily level has that level's par" {
  level = daily_level(Date.parse("2027-01-1{each(0..6)}") else panic("not a date"))
  expect check(copy_of(level)).verdict == :par(level.par)
}

fn choose(count: Int, from: Int) -> Int {
  if count == 0 { 1 } else { choose(count - 1, from - 1) * from / count }
}

// A position is how far each loop has turned, and which parts have gone. A deal changes neither the
// loops nor how many there are of a kind.
test "no deal of a daily floor could reach the limit" {
  level = mechanic[each(0..mechanic.size)]
  expect level.orders.specials.is_empty()
  var bound = 1
  for line in level.plan.lines { bound *= line.stops.size }
  for kind in Body.all {
    bodies = level.plan.bodies.count(it => it.kind == kind)
    engines = level.plan.engines.count(it => it.kind == usual_engine(kind))
    bound *= List.filled_by(bodies + 1, gone => choose(gone, bodies) * choose(gone, engines)).sum()
  }

  expect bound <= most_positions
}

test "Spare Part is quicker without its spare part" {
  expect check(made([:erase(at(4, 1))], from: copied("Spare Part"))).verdict == :par(11)
}

test "loops that only cross can still be finished" { expect verdict_on(crossroads()) == :par(14) }

test "a huge floor is too tangled, and has a par without its inner rail" {
  set_time_limit(120s)
  expect verdict_on(tangle()) == :too_tangled
  expect verdict_on(tangle() + [Edit.remove_loop(2)]) == :par(53)
}

test "the limit counts every position, and not just those before par" {
  // Both loops have eight stops, and a car leaves when the two are in one of those 64 positions.
  start = Factory(level_called("First Date").plan)
  expect is_tangled(start, Orders {}, 63) and not is_tangled(start, Orders {}, 64)
}

test "the verdict on any small floor agrees with the plain version of the game" (seed: u32) {
  set_time_limit(120s)
  design = random_design(seed, width: 4, height: 4, kinds: 2)
  blueprint = design.blueprint
  level = Level { name: "", note: "", par: 0, plan: blueprint.plan(), orders: blueprint.orders() }
  expect check(design).verdict == match opening(level).fewest_moves(level) {
    some(0) => Verdict.no_body
    some(fewest) => Verdict.par(fewest)
    none => Verdict.unfinishable
  }
}
