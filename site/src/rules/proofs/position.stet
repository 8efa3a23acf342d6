part of position

// Alike factories have the same future: a move that goes through in one does in the other, and they
// are alike after it too.
pub proof fn alike_after_a_move(a: Factory, b: Factory, line: Size) {
  require a.plan.is_tidy() and are_alike(a, b)
  claim if a.after(line) is some(next) {
    not b.is_jammed(line) and if b.after(line) is some(other) { are_alike(next, other) }
  }

  some(next) = a.after(line) else return
  same_cars_on_the_line(a, b)
  same_cars_on_the_line(b, a)
  same_loops_driven(a, b, line)
  same_loops_driven(b, a, line)
  some(other) = b.after(line) else return
  prove next.turns == other.turns
  same_cars_built(a, b, line, next, other)
  same_cars_built(b, a, line, other, next)
}

// On a tidy floor, a square has room for just one body and one engine.
proof fn one_part_to_a_square(factory: Factory) {
  require factory.plan.is_tidy()
  claim every i, a in factory.plan.bodies {
    every j, b in factory.plan.bodies {
      i == j or factory.cell_of(a.seat) != factory.cell_of(b.seat)
    }
  }

  claim every i, a in factory.plan.engines {
    every j, b in factory.plan.engines {
      i == j or factory.cell_of(a.seat) != factory.cell_of(b.seat)
    }
  }
}

proof fn same_cars_on_the_line(a: Factory, b: Factory) {
  require a.plan.is_tidy() and are_alike(a, b)
  claim every car in a.cars { car.has_left or b.cars.has(car) }

  one_part_to_a_square(a)
  prove every car in a.cars {
    if not car.has_left { b.cars.has(car) }
  } by {
    prove has_body(b.cars, car.body) and not has_gone(b.cars, car.body)
  }
}

proof fn same_loops_driven(a: Factory, b: Factory, line: Size) {
  require identical(a.plan, b.plan) and every car in a.cars { car.has_left or b.cars.has(car) }

  spec driven = a.driven_by(line)
  claim every other in driven { b.driven_by(line).has(other) }

  prove every i, other in driven { b.driven_by(line).has(other) } by {
    loop_is_driven_too(a, b, line, i)
  }
}

proof fn loop_is_driven_too(a: Factory, b: Factory, line: Size, later: Size) {
  require identical(a.plan, b.plan) and every car in a.cars { car.has_left or b.cars.has(car) }

  spec driven = a.driven_by(line)

  require later < driven.size

  claim b.driven_by(line).has(driven[later])

  decreases later

  prove every earlier in 0..later { b.driven_by(line).has(driven[earlier]) } by {
    loop_is_driven_too(a, b, line, earlier)
  }
}

proof fn same_cars_built(a: Factory, b: Factory, line: Size, next: Factory, other: Factory) {
  require a.plan.is_tidy() and are_alike(a, b) and next.turns == other.turns
  require a.after(line) is some(x) and identical(x, next)
  require b.after(line) is some(y) and identical(y, other)
  claim every i, car in next.cars {
    (i < a.cars.size and a.cars[i].has_left) or other.cars.has(car)
  }

  same_cars_on_the_line(a, b)
  one_part_to_a_square(next)
  prove every i, car in next.cars {
    if i < a.cars.size and not a.cars[i].has_left { other.cars.has(car) }
  } by {
    prove b.cars.has(a.cars[i])
    prove every j, twin in b.cars { twin != a.cars[i] or other.cars[j] == car }
  }

  prove every i, car in next.cars {
    if i >= a.cars.size { other.cars.has(car) }
  } by {
    prove not has_body(a.cars, car.body) and not has_engine(a.cars, car.engine)
    prove not has_body(b.cars, car.body) and not has_engine(b.cars, car.engine)
    prove has_body(other.cars, car.body) or has_engine(other.cars, car.engine)
    prove every j, twin in other.cars {
      if twin.body == car.body or twin.engine == car.engine { twin == car }
    } by {
      prove j >= b.cars.size
      prove next.cell_of(next.plan.bodies[twin.body].seat)
        == next.cell_of(next.plan.engines[twin.engine].seat)
      prove next.cell_of(next.plan.bodies[car.body].seat)
        == next.cell_of(next.plan.engines[car.engine].seat)
    }
  }
}

pub proof fn met_if_alike(orders: Orders, a: Factory, b: Factory) {
  require are_alike(a, b) and orders.are_met(a) and orders.is_on_course(b)
  claim orders.are_met(b)

  prove every body in 0..a.plan.bodies.size { has_gone(a.cars, body) and has_gone(b.cars, body) }
}

pub proof fn on_course_if_alike(orders: Orders, a: Factory, b: Factory, line: Size) {
  require a.plan.is_tidy() and are_alike(a, b) and orders.is_on_course(b)
  require a.after(line) is some(end) and orders.is_on_course(end)
  claim if b.after(line) is some(next) { orders.is_on_course(next) }

  some(end) = a.after(line) else return
  some(next) = b.after(line) else return
  alike_after_a_move(a, b, line)
  same_cars_built(b, a, line, next, end)
}
