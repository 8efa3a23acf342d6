import ./design_helpers { at, belt, body, copied, engine, exit, made, rail, random_design }

fn first_date() -> Design { copied("First Date") }

fn refusal_of(change: Edit) -> Fault? {
  _ = edited(first_date(), change) catch fault { return fault }
  none
}

test "First Date can be made by hand, in any order" {
  var rest = [body(:limousine, 1, 1), engine(:v12, 4, 1), exit(3, 3), Edit.reverse_loop(1)]
  if each(false, true) { rest.reverse() }
  design = made([rail((1, 1), (3, 3)), belt((3, 1), (5, 3))] + rest)
  expect design.blueprint == first_date().blueprint
}

test "an edit that would break a rule is refused with that rule" {
  (change, fault) = each(
    (rail((3, 3), (5, 5)), Fault.rails_meet),
    (belt((4, 2), (6, 4)), Fault.belts_meet),
    (rail((4, 4), (7, 4)), Fault.small_loop),
    (belt((7, 1), (7, 5)), Fault.small_loop),
    (exit(1, 1), Fault.misplaced_exit),
    (exit(5, 1), Fault.misplaced_exit),
    (engine(:v12, 1, 2), Fault.engine_off_belt),
    (engine(:v12, 1, 1), Fault.engine_off_belt),
    (body(:van, 2, 2), Fault.body_off_rail),
    (body(:van, 4, 1), Fault.body_off_rail),
  )
  expect refusal_of(change) == fault
}

test "no body starts above an engine, whichever comes first" {
  (racer, rocket) = (body(:racer, 3, 2), engine(:rocket, 3, 2))
  expect made([racer, rocket], from: first_date()) fails :body_over_engine
  expect made([rocket, racer], from: first_date()) fails :body_over_engine
}

test "there's room for four loops, one inside another, and for six bodies and eight engines" {
  loops = [rail((1, 1), (7, 5)), belt((1, 1), (7, 5)), rail((2, 2), (3, 4)), belt((2, 2), (6, 4))]
  bodies = List.filled_by(6, i => body(:van, i + 1, 1))
  engines = List.filled_by(7, i => engine(:v12, i + 1, 5)) + [engine(:v12, 1, 4)]
  full = made(loops + bodies + engines)
  expect edited(full, rail((5, 2), (6, 3))) fails :too_many_loops
  expect edited(full, body(:van, 7, 1)) fails :too_many_bodies
  expect edited(full, engine(:v12, 1, 3)) fails :too_many_engines

  // A swap takes no more room.
  expect edited(full, body(:racer, 1, 1)).blueprint.parts[0] == some(:body(:racer))
}

test "removing a loop removes its parts and the exits that needed it" {
  design = made([body(:racer, 3, 2), :remove_loop(1)], from: first_date())
  rest = made([rail((1, 1), (3, 3)), body(:limousine, 1, 1), body(:racer, 3, 2)])
  expect design == rest.with_text("First Date", "")
}

test "erasing takes a square's part first, and then its exit" {
  once = made([body(:racer, 3, 3), :erase(at(3, 3))], from: first_date())
  expect once == first_date()
  expect edited(once, :erase(at(3, 3))).blueprint.plan().exits.is_empty()
}

test "any loop can be reversed or removed, and the plan is tidy and has every part" (seed: u32) {
  design = random_design(seed)
  plan = design.blueprint.plan()
  expect plan.is_tidy()
  expect plan.bodies.size == design.blueprint.count_on(:overhead)
  expect plan.engines.size == design.blueprint.count_on(:floor)
  for line in 0..plan.lines.size {
    expect edited(design, :remove_loop(line)).blueprint.loops.size == plan.lines.size - 1
    expect made([:reverse_loop(line), :reverse_loop(line)], from: design) == design
  }
}
