// A slow, plain version of the game, written from the brief. It shares no code with the factory,
// the orders or the solver. Parts really go round their loops here, and there's no list of cars: a
// car is a body and an engine on one square. So it needs a plan whose loops don't collide.
import random
import ./campaign { levels }
import ./design_helpers { random_design }
import ./factory { Factory }
import ./forecast { Joining, joinings }
import ./helpers { solutions }
import ./level { Level }
import ./parts { Body, Engine, Load, Model }
import ./plan { Cell }
import ./stops { stops_of }

pub type Part = body(Body) | engine(Engine)

// What's at each stop of each loop, and whether a car that nobody ordered has been built.
pub data Floor { stops: List<List<Part?>>, is_spoiled: Bool = false }

// A car, and where its two parts are, as a loop and a stop.
pub data Pair { model: Model, cell: Cell, body: (Size, Size), engine: (Size, Size) }

pub fn opening(level: Level) -> Floor {
  var stops = level.plan.lines.map(line => List<Part?>.filled(line.stops.size, none))
  for it in level.plan.bodies { stops[it.seat.line][it.seat.carrier] = :body(it.kind) }
  for it in level.plan.engines { stops[it.seat.line][it.seat.carrier] = :engine(it.kind) }
  Floor { stops }.cleared(level)
}

pub fn Floor.pairs(self, level: Level) -> List<Pair> {
  var found = List<Pair>()
  for rail, hanging in @stops {
    for i, above in hanging {
      some(:body(body)) = above else continue
      cell = level.plan.lines[rail].stops[i]
      for belt, riding in @stops {
        j = level.plan.lines[belt].stops.find(cell) else continue
        some(:engine(engine)) = riding[j] else continue
        found.push(Pair { model: Model { body, engine }, cell, body: (rail, i), engine: (belt, j) })
      }
    }
  }

  found
}

// Which loops go when `line` does.
fn Floor.moving(self, pairs: [Pair], line: Size) -> List<Bool> {
  var moving = List.filled_by(@stops.size, other => other == line)
  for _ in pairs {
    for pair in pairs {
      if not moving[pair.body.0] and not moving[pair.engine.0] { continue }
      moving[pair.body.0] = true
      moving[pair.engine.0] = true
    }
  }

  moving
}

// The cars that advancing `line` would pull apart.
pub fn Floor.torn(self, level: Level, line: Size) -> List<Pair> {
  pairs = @pairs(level)
  moving = @moving(pairs, line)
  pairs.filter(it => moving[it.body.0] and ahead(level, it.body) != ahead(level, it.engine))
}

fn ahead(level: Level, place: (Size, Size)) -> Cell {
  cells = level.plan.lines[place.0].stops
  cells[(place.1 + 1) % cells.size]
}

// It's none if the move is refused.
pub fn Floor.moved(self, level: Level, line: Size) -> Floor? {
  (try @turned(level, line)).cleared(level)
}

// The same, before any car has left.
fn Floor.turned(self, level: Level, line: Size) -> Floor? {
  if not @torn(level, line).is_empty() { return none }
  var next = copy self
  for i, is_moving in @moving(@pairs(level), line) {
    if not is_moving { continue }
    last = next.stops[i].remove(next.stops[i].size - 1)
    next.stops[i].insert(0, last)
  }

  next
}

// The cars that a move would bolt. Those that are there already are known by where they'll be.
fn Floor.foreseen(self, level: Level, line: Size) -> List<Joining> {
  next = @turned(level, line) else return []
  moving = @moving(@pairs(level), line)
  known = @pairs(level).map(it => if moving[it.body.0] { ahead(level, it.body) } else { it.cell })
  next.pairs(level).filter(pair => not known.has(pair.cell)).map(pair => Joining {
    cell: pair.cell,
    model: pair.model,
    is_sound: is_ordered(level, pair.model) and gets_out(level, pair),
  })
}

fn gets_out(level: Level, pair: Pair) -> Bool {
  (rail, belt) = (level.plan.lines[pair.body.0].stops, level.plan.lines[pair.engine.0].stops)
  for steps in 0..rail.size {
    cell = rail[(pair.body.1 + steps) % rail.size]
    if cell != belt[(pair.engine.1 + steps) % belt.size] { return false }
    if level.plan.exits.has(cell) { return true }
  }

  false
}

fn is_ordered(level: Level, model: Model) -> Bool {
  match level.orders.specials.first_where(it => it.body == model.body) {
    some(special) => special == model
    none => model.body.letter == model.engine.letter
  }
}

// Notes any misfit, and takes away the cars that are on exits.
fn Floor.cleared(take self, level: Level) -> Floor {
  for pair in @pairs(level) {
    if not is_ordered(level, pair.model) { @is_spoiled = true }
    if level.plan.exits.has(pair.cell) {
      for (line, stop) in [pair.body, pair.engine] { @stops[line][stop] = none }
    }
  }

  self
}

pub fn Floor.is_won(self) -> Bool {
  not @is_spoiled and @stops.all(parts => parts.all(part => part is not some(:body(_))))
}

// Tries every move from every position that has no misfit, a depth at a time.
pub fn Floor.fewest_moves(self, level: Level) -> Int? {
  var seen = Set<Floor>(), frontier: List<Floor> = [self], depth = 0
  while not frontier.is_empty() {
    if frontier.any(floor => floor.is_won()) { return depth }
    var further = List<Floor>()
    for floor in frontier {
      for line in 0..@stops.size {
        next = floor.moved(level, line) else continue
        if not next.is_spoiled and seen.add(next) { further.push(next) }
      }
    }

    frontier = further
    depth += 1
  }

  none
}

// The same picture, taken of the real factory.
fn picture_of(factory: Factory) -> List<List<Part?>> {
  var stops = factory.plan.lines.map(line => List<Part?>.filled(line.stops.size, none))
  for i, it in factory.plan.bodies {
    if factory.cars.any(car => car.has_left and car.body == i) { continue }
    stops[it.seat.line][factory.stop_of(it.seat)] = :body(it.kind)
  }

  for i, it in factory.plan.engines {
    if factory.cars.any(car => car.has_left and car.engine == i) { continue }
    stops[it.seat.line][factory.stop_of(it.seat)] = :engine(it.kind)
  }

  stops
}

// What's at each stop, where a body and an engine on one square are a car at both of their stops.
fn Floor.loads(self, level: Level) -> List<List<Load?>> {
  var loads = @stops.map(parts => parts.map(part => part.map(it => match it {
    :body(body) => Load.body(body)
    :engine(engine) => Load.engine(engine)
  })))

  for pair in @pairs(level) {
    for (line, stop) in [pair.body, pair.engine] { loads[line][stop] = :car(pair.model) }
  }

  loads
}

// Whether a rail is above a belt at this stop, and a car that was bolted there could never leave.
fn is_dead_end(level: Level, line: Size, stop: Size) -> Bool {
  (own, cell) = (level.plan.lines[line], level.plan.lines[line].stops[stop])
  for i, other in level.plan.lines {
    if other.deck == own.deck { continue }
    j = other.stops.find(cell) else continue
    model = Model { body: :van, engine: :battery }
    (body, engine) = if own.deck == :overhead {
      ((line, stop), (i, j))
    } else {
      ((i, j), (line, stop))
    }

    return not gets_out(level, Pair { model, cell, body, engine })
  }

  false
}

fn compare(level: Level, moves: [Int]) {
  var factory = Factory(level.plan), floor = opening(level)
  for line in 0..level.plan.lines.size {
    for i, stop in stops_of(factory, line) {
      expect stop.is_dead_end == is_dead_end(level, line, i)
    }
  }

  for line in moves {
    // The factory lists cars by age, and this version by place.
    blamed = factory.torn_by(line).map(car => factory.model_of(car).name())
    expect blamed.sorted() == floor.torn(level, line).map(pair => pair.model.name()).sorted()

    (shown, due) = (joinings(factory, level.orders, line), floor.foreseen(level, line))
    expect shown.size == due.size and due.all(joining => shown.has(joining))

    next = floor.moved(level, line)
    expect factory.advance(line) == (next is not none)
    floor = next else continue
    expect picture_of(factory) == floor.stops
    for i, loads in floor.loads(level) { expect stops_of(factory, i).map(it => it.load) == loads }
    expect level.orders.are_filled(factory) == floor.is_won()
    if floor.is_spoiled { expect level.orders.mishap(factory) is not none }
  }
}

// Each run follows a level's solution for a while, so that some get as far as a win.
test "every level plays as the plain version does" (seed: u32) {
  set_time_limit(120s)
  var rng = random.new(seed)
  for index, level in levels {
    solution = solutions[index].bytes.map(letter => Int(letter - 'A'))
    wandering = List.filled_by(30, _ => rng.below(level.plan.lines.size))
    compare(level, solution[..rng.below(solution.size + 1)] + wandering)
  }
}

test "any floor from the Workshop plays as the plain version does" (seed: u32, choices: [u8; 40]) {
  set_time_limit(120s)
  blueprint = random_design(seed, kinds: 2).blueprint
  level = Level { name: "", note: "", par: 0, plan: blueprint.plan(), orders: blueprint.orders() }
  compare(level, choices.map(choice => Int(choice) % blueprint.loops.size))
}
