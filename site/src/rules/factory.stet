// The rules of the game: what a move drives, what it bolts together, and when it's refused.
import ./parts { Model }
import ./plan { Cell, Plan, Seat }

// A body and an engine that have been bolted together, by their places in the plan's lists.
pub data Car { body: Size, engine: Size, has_left: Bool = false }

pub type Factory {
  pub readonly plan: Frozen<Plan>,
  // How many stops each loop has come round from where it started.
  pub readonly turns: List<Size>,
  // Every car that has been bolted together, oldest first.
  pub readonly cars: List<Car>,
}
  claim are_turns(@plan, @turns) and are_cars(@plan, @cars)
  // No body has two engines, and no engine is in two bodies.
  claim share_no_part(@cars)
  // No car is ever pulled apart, and none waits at an exit.
  claim every car in @cars {
    car.has_left or (is_whole(@plan, @turns, car) and not is_at_exit(@plan, @turns, car))
  }
  // A loose body is never left above a loose engine.
  claim every body in 0..@plan.bodies.size { is_settled(@plan, @turns, @cars, body) }
  // Bolts are for good, and a car that has left doesn't come back.
  claim every method {
    @cars.size >= old @cars.size and every i, car in old @cars {
      @cars[i].body == car.body
        and @cars[i].engine == car.engine
        and (@cars[i].has_left or not car.has_left)
    }
  }
  // Parts are only bolted where they meet, and a car only leaves from an exit, in one piece.
  claim every method {
    every i, car in @cars {
      if i >= old @cars.size or not (old @cars)[i].has_left {
        is_whole(@plan, @turns, car) and car.has_left == is_at_exit(@plan, @turns, car)
      }
    }
  }

pub fn Factory.new(take plan: Plan) -> Factory {
  claim identical(result.plan, Frozen.of(plan)) and result.turns.all(turn => turn == 0)

  // Before the first move too, parts are only bolted where they meet, and only leave from an exit.
  claim every car in result.cars {
    is_whole(plan, result.turns, car) and car.has_left == is_at_exit(plan, result.turns, car)
  }

  turns = List<Size>.filled(plan.lines.size, 0)
  var cars = List<Car>()
  bolt_parts(plan, turns, edit cars)
  release_cars(plan, turns, edit cars)
  Factory { plan: Frozen.of(plan), turns, cars }
}

// Moves `line`, and every loop that's coupled to it, on by one stop. Returns false, and moves
// nothing, if that would pull a car apart.
pub fn Factory.advance(edit self, line: Size) -> Bool {
  require line < @plan.lines.size
  spec driven = old @driven_by(line)

  // It's refused exactly when a car that it would carry stands at a fork.
  claim result == not any car in old @cars { old @is_torn(car, driven) }
  claim result or identical(self, old self)
  claim identical(@plan, old @plan)

  // The coupled loops move by exactly one stop, and the others stay still.
  claim if result {
    every i, turn in old @turns {
      @turns[i] == if driven.has(i) { @plan.lines[i].stop_after(turn, 1) } else { turn }
    }
  }

  turns = turned(@plan, @turns, @driven_by(line))
  if @cars.any(car => not car.has_left and not is_whole(@plan, turns, car)) { return false }
  @turns = turns
  bolt_parts(@plan, @turns, edit @cars)
  release_cars(@plan, @turns, edit @cars)
  true
}

// The factory after a move, or none if that's refused.
pub fn Factory.after(self, line: Size) -> Factory? {
  claim (result is none) == (line >= @plan.lines.size or @is_jammed(line))

  // It's one move of that loop, and no more.
  claim if result is some(next) {
    every i, turn in @turns {
      next.turns[i]
        == if @driven_by(line).has(i) { @plan.lines[i].stop_after(turn, 1) } else { turn }
    }
  }

  if line >= @plan.lines.size { return none }
  var next = copy self
  if next.advance(line) { next } else { none }
}

pub spec fn Factory.is_jammed(self, line: Size) -> Bool {
  driven = @driven_by(line)
  any car in @cars { @is_torn(car, driven) }
}

// The factory after a run of moves, or none if any of them is refused.
pub spec fn replayed(start: Factory, moves: [Size]) -> Factory? {
  last = moves.last() else return start
  (try replayed(start, moves[..moves.size - 1])).after(last)
}

// The loops that move when `line` does: itself first, and then all that cars connect it to.
pub fn Factory.driven_by(self, line: Size) -> List<Size> {
  claim result.size > 0 and result[0] == line

  // No car has just one of its loops in the list.
  claim every car in @cars { not straddles(@plan, car, result) }

  // Each further loop is there because a car ties it to an earlier one.
  claim every later in 1..result.size {
    any earlier in 0..later { @are_tied(result[earlier], result[later]) }
  }

  var driven: List<Size> = [line], unfollowed = copy @cars
  loop {
    invariant every car in @cars {
      unfollowed.has(car)
        or (driven.has(lines_of(@plan, car).0) and driven.has(lines_of(@plan, car).1))
    }

    invariant every car in unfollowed { @cars.has(car) }
    decreases unfollowed.size

    next = unfollowed.find_where(car => straddles(@plan, car, driven)) else return driven
    (above, below) = lines_of(@plan, unfollowed.remove(next))
    driven.push(if driven.has(above) { below } else { above })
  }
}

spec fn Factory.are_tied(self, a: Size, b: Size) -> Bool {
  any car in @cars {
    not car.has_left and (lines_of(@plan, car) == (a, b) or lines_of(@plan, car) == (b, a))
  }
}

// The cars that advancing `line` would pull apart.
pub fn Factory.torn_by(self, line: Size) -> List<Car> {
  spec driven = @driven_by(line)
  claim every car in result { @cars.has(car) }
  claim every car in @cars { result.has(car) == @is_torn(car, driven) }

  turns = turned(@plan, @turns, @driven_by(line))
  @cars.filter(car => not car.has_left and not is_whole(@plan, turns, car))
}

// Whether a car is on the loops that move, at a place where its own two go different ways.
pub spec fn Factory.is_torn(self, car: Car, driven: [Size]) -> Bool {
  (body, engine) = (@plan.bodies[car.body].seat, @plan.engines[car.engine].seat)
  not car.has_left and driven.has(body.line) and @cell_ahead(body) != @cell_ahead(engine)
}

pub fn Factory.cell_ahead(self, seat: Seat) -> Cell {
  line = @plan.lines[seat.line]
  line.stops[line.stop_after(@stop_of(seat), 1)]
}

// The number of the stop that a seat has come round to.
pub fn Factory.stop_of(self, seat: Seat) -> Size { stop_at(@plan, @turns, seat) }

pub fn Factory.cell_of(self, seat: Seat) -> Cell { cell_at(@plan, @turns, seat) }

pub fn Factory.model_of(self, car: Car) -> Model {
  claim result.body == @plan.bodies[car.body].kind
  claim result.engine == @plan.engines[car.engine].kind

  Model { body: @plan.bodies[car.body].kind, engine: @plan.engines[car.engine].kind }
}

// Parts keep their order: however the loops have turned, each stays the same number of stops ahead
// of every other part on its loop.
pub proof fn parts_keep_their_order(factory: Factory, behind: Seat, ahead: Seat, gap: Size) {
  require behind.line == ahead.line and behind.line < factory.plan.lines.size

  spec line = factory.plan.lines[behind.line]

  require behind.carrier < line.stops.size and gap < line.stops.size
  require line.stop_after(behind.carrier, gap) == ahead.carrier

  claim line.stop_after(factory.stop_of(behind), gap) == factory.stop_of(ahead)
}

// The functions below take a factory's fields, since they work while a move is half made.

fn are_turns(plan: Plan, turns: [Size]) -> Bool {
  turns.size == plan.lines.size and every i, turn in turns { turn < plan.lines[i].stops.size }
}

fn are_cars(plan: Plan, cars: [Car]) -> Bool {
  cars.all(car => car.body < plan.bodies.size and car.engine < plan.engines.size)
}

spec fn share_no_part(cars: [Car]) -> Bool {
  every later in 0..cars.size {
    every earlier in 0..later {
      cars[earlier].body != cars[later].body and cars[earlier].engine != cars[later].engine
    }
  }
}

spec fn is_settled(plan: Plan, turns: [Size], cars: [Car], body: Size) -> Bool {
  cars.any(car => car.body == body) or every engine in 0..plan.engines.size {
    cars.any(car => car.engine == engine) or not is_whole(plan, turns, Car { body, engine })
  }
}

fn stop_at(plan: Plan, turns: [Size], seat: Seat) -> Size {
  claim result == (seat.carrier + turns[seat.line]) % plan.lines[seat.line].stops.size

  plan.lines[seat.line].stop_after(seat.carrier, turns[seat.line])
}

// The claims above share the next three functions with the code, so each is checked against this.
spec fn square_under(plan: Plan, turns: [Size], seat: Seat) -> Cell {
  stops = plan.lines[seat.line].stops
  stops[(seat.carrier + turns[seat.line]) % stops.size]
}

fn cell_at(plan: Plan, turns: [Size], seat: Seat) -> Cell {
  claim result == square_under(plan, turns, seat)

  plan.lines[seat.line].stops[stop_at(plan, turns, seat)]
}

fn is_whole(plan: Plan, turns: [Size], car: Car) -> Bool {
  spec above = square_under(plan, turns, plan.bodies[car.body].seat)
  claim result == (above == square_under(plan, turns, plan.engines[car.engine].seat))

  cell_at(plan, turns, plan.bodies[car.body].seat)
    == cell_at(plan, turns, plan.engines[car.engine].seat)
}

fn is_at_exit(plan: Plan, turns: [Size], car: Car) -> Bool {
  claim result == plan.exits.has(square_under(plan, turns, plan.bodies[car.body].seat))

  plan.exits.has(cell_at(plan, turns, plan.bodies[car.body].seat))
}

// A car's overhead loop and its floor loop.
pub fn lines_of(plan: Plan, car: Car) -> (Size, Size) {
  (plan.bodies[car.body].seat.line, plan.engines[car.engine].seat.line)
}

fn straddles(plan: Plan, car: Car, lines: [Size]) -> Bool {
  (above, below) = lines_of(plan, car)
  not car.has_left and lines.has(above) != lines.has(below)
}

fn turned(plan: Plan, turns: [Size], driven: [Size]) -> List<Size> {
  List.filled_by(turns.size, i => if driven.has(i) {
    plan.lines[i].stop_after(turns[i], 1)
  } else {
    turns[i]
  })
}

fn bolt_parts(plan: Plan, turns: [Size], edit cars: List<Car>) {
  proved require are_turns(plan, turns) and are_cars(plan, cars) and share_no_part(cars)
  claim are_cars(plan, cars) and share_no_part(cars)
  claim cars.size >= old cars.size and every i, car in old cars { cars[i] == car }
  claim every i in old cars.size..cars.size {
    is_whole(plan, turns, cars[i]) and not cars[i].has_left
  }

  claim every body in 0..plan.bodies.size { is_settled(plan, turns, cars, body) }

  for body in 0..plan.bodies.size {
    if cars.any(car => car.body == body) { continue }
    if loose_engine_under(plan, turns, cars, body) is some(engine) {
      cars.push(Car { body, engine })
    }
  }
}

fn loose_engine_under(plan: Plan, turns: [Size], cars: [Car], body: Size) -> Size? {
  cell = cell_at(plan, turns, plan.bodies[body].seat)
  for engine, seated in plan.engines {
    if cell_at(plan, turns, seated.seat) == cell and not cars.any(car => car.engine == engine) {
      return engine
    }
  }

  none
}

fn release_cars(plan: Plan, turns: [Size], edit cars: List<Car>) {
  proved require are_turns(plan, turns) and are_cars(plan, cars)
  claim cars.size == old cars.size
  claim every i, car in old cars {
    cars[i] == Car { ..car, has_left: car.has_left or is_at_exit(plan, turns, car) }
  }

  for edit car in cars {
    if not car.has_left and is_at_exit(plan, turns, car) { car.has_left = true }
  }
}
