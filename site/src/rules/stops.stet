// The floor as a list for each loop, for a player who goes without the pictures.
import ./factory { Factory }
import ./parts { Load }
import ./plan { Plan, Seat }

// A loop, and the number of one of its stops.
pub data Spot { line: Size, stop: Size }

// `opposite` is the stop of another loop that this one is above or below.
pub data Stop { load: Load?, opposite: Spot?, is_exit: Bool, is_dead_end: Bool }

// A loop's stops in the direction of travel. They're in the plan's order, which no move changes.
pub fn stops_of(factory: Factory, line: Size) -> List<Stop> {
  require line < factory.plan.lines.size
  spec cells = factory.plan.lines[line].stops
  claim result.size == cells.size
  claim every stop, it in result { it.is_exit == factory.plan.exits.has(cells[stop]) }
  claim every stop, it in result {
    names_opposite(factory.plan, Spot { line, stop }, it.opposite)
  }

  claim every stop, it in result { names_load(factory, Spot { line, stop }, it.load) }
  claim if factory.plan.is_tidy() {
    every stop, it in result {
      it.is_dead_end
        == (it.opposite is some(other)
          and not have_way_out(factory.plan, Spot { line, stop }, other))
    }
  }

  List.filled_by(factory.plan.lines[line].stops.size, stop => {
    spot = Spot { line, stop }
    opposite = opposite_of(factory.plan, spot)
    Stop {
      load: load_at(factory, spot),
      opposite,
      is_exit: factory.plan.exits.has(factory.plan.lines[line].stops[stop]),
      is_dead_end: opposite is some(other) and not lead_to_exit(factory.plan, spot, other),
    }
  })
}

// Whether a car could leave from two stops that are on one square.
fn lead_to_exit(plan: Plan, one: Spot, other: Spot) -> Bool {
  claim if plan.is_tidy() { result == have_way_out(plan, one, other) }

  (rail, belt) = if plan.lines[one.line].deck == :overhead { (one, other) } else { (other, one) }
  plan.leads_to_exit(rail.line, belt.line, plan.lines[rail.line].stops[rail.stop])
}

pub spec fn have_way_out(plan: Plan, one: Spot, other: Spot) -> Bool {
  if plan.lines[one.line].deck == :overhead {
    plan.has_way_out(one.line, other.line, one.stop)
  } else {
    plan.has_way_out(other.line, one.line, other.stop)
  }
}

fn load_at(factory: Factory, spot: Spot) -> Load? {
  claim names_load(factory, spot, result)

  plan = factory.plan
  for i, body in plan.bodies {
    if not is_at(factory, body.seat, spot) { continue }
    car = factory.cars.first_where(car => car.body == i) else return :body(body.kind)
    if not car.has_left { return :car(factory.model_of(car)) }
  }

  for i, engine in plan.engines {
    if not is_at(factory, engine.seat, spot) { continue }
    car = factory.cars.first_where(car => car.engine == i) else return :engine(engine.kind)
    if not car.has_left { return :car(factory.model_of(car)) }
  }

  none
}

fn is_at(factory: Factory, seat: Seat, spot: Spot) -> Bool {
  seat.line == spot.line and factory.stop_of(seat) == spot.stop
}

fn opposite_of(plan: Plan, spot: Spot) -> Spot? {
  require spot.line < plan.lines.size and spot.stop < plan.lines[spot.line].stops.size
  claim names_opposite(plan, spot, result)

  for line, other in plan.lines {
    if other.deck == plan.lines[spot.line].deck { continue }
    stop = other.stops.find(plan.lines[spot.line].stops[spot.stop]) else continue
    return Spot { line, stop }
  }

  none
}

// Nothing is named that isn't there, and whatever is there is named.
pub spec fn names_load(factory: Factory, spot: Spot, named: Load?) -> Bool {
  (named is not some(load) or stands_at(factory, spot, load))
    and if factory.plan.is_tidy() {
      every there: Load { not stands_at(factory, spot, there) or named == there }
    }
}

// A part that's been bolted counts only as its car, which is on both of its loops until it leaves.
spec fn stands_at(factory: Factory, spot: Spot, load: Load) -> Bool {
  plan = factory.plan
  match load {
    :body(kind) => any i, body in plan.bodies {
      body.kind == kind
        and spot_of(factory, body.seat) == spot
        and factory.cars.all(car => car.body != i)
    }
    :engine(kind) => any i, engine in plan.engines {
      engine.kind == kind
        and spot_of(factory, engine.seat) == spot
        and factory.cars.all(car => car.engine != i)
    }
    :car(model) => any car in factory.cars {
      not car.has_left
        and factory.model_of(car) == model
        and (spot_of(factory, plan.bodies[car.body].seat) == spot
          or spot_of(factory, plan.engines[car.engine].seat) == spot)
    }
  }
}

spec fn spot_of(factory: Factory, seat: Seat) -> Spot {
  Spot { line: seat.line, stop: factory.stop_of(seat) }
}

// It's a stop of the other deck on the same square, or none if there isn't one.
pub spec fn names_opposite(plan: Plan, spot: Spot, named: Spot?) -> Bool {
  own = plan.lines[spot.line]
  match named {
    some(other) => other.line < plan.lines.size
      and plan.lines[other.line].deck != own.deck
      and plan.lines[other.line].stops.get(other.stop) == own.stops[spot.stop]
    none => every other in plan.lines {
      other.deck == own.deck or not other.stops.has(own.stops[spot.stop])
    }
  }
}
