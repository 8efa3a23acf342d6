part of orders

// No move frees a car that's stuck, so it never leaves.
pub proof fn stuck_cars_stay_stuck(factory: Factory, line: Size, i: Size) {
  require i < factory.cars.size and not can_leave(factory, factory.cars[i])
  claim if factory.after(line) is some(next) { not can_leave(next, next.cars[i]) }

  some(next) = factory.after(line) else return
  plan = factory.plan
  (body, engine) =
    (plan.bodies[factory.cars[i].body].seat, plan.engines[factory.cars[i].engine].seat)
  (rail, stop) = (plan.lines[body.line], factory.stop_of(body))
  prove next.cars[i].body == factory.cars[i].body and next.cars[i].engine == factory.cars[i].engine
  prove next.cars[i].has_left == plan.exits.has(next.cell_of(body))
  if next.cars[i].has_left {
    prove plan.exits.has(rail.cell_at(next.stop_of(body), 0))
    prove plan.has_way_out(body.line, engine.line, next.stop_of(body))
  }

  if can_leave(next, next.cars[i]) and factory.driven_by(line).has(body.line) {
    prove factory.driven_by(line).has(engine.line)
    prove next.stop_of(body) == rail.stop_after(stop, 1)
    prove next.stop_of(engine) == plan.lines[engine.line].stop_after(factory.stop_of(engine), 1)
    prove plan.lines[engine.line].goes(factory.cell_of(body), next.cell_of(body))
    way_out_extends(plan, body.line, engine.line, stop)
  }
}

// No move makes up for a mishap, and the orders are never met after one.
pub proof fn mishaps_are_final(orders: Orders, factory: Factory, line: Size) {
  require not orders.is_on_course(factory)
  claim not orders.are_met(factory)
  claim if factory.after(line) is some(next) { not orders.is_on_course(next) }

  prove every i, car in factory.cars {
    if not can_leave(factory, car) {
      if factory.after(line) is some(next) { not can_leave(next, next.cars[i]) }
    }
  } by {
    stuck_cars_stay_stuck(factory, line, i)
  }
}
