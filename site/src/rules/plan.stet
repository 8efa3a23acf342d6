// A factory's floor plan: where its loops run, where the exits are, and what each loop carries
// before the first move.
import ./parts { Body, Engine }

part proofs/plan

// A square of the floor. x grows to the east and y to the south.
pub data Cell { x: Int, y: Int }

pub table Deck | label: Str {
  overhead     | "Rail"
  floor        | "Belt"
}

// A loop of conveyor, with its stops in the order that it visits them. It has as many carriers as
// stops, and carrier n starts at stop n.
pub data Line { deck: Deck, stops: List<Cell> } where stops.size >= 4

// Where a part rides. That never changes, since it's the whole loop that moves.
pub data Seat { line: Size, carrier: Size }

pub data SeatedBody { kind: Body, seat: Seat }
pub data SeatedEngine { kind: Engine, seat: Seat }

pub data Plan {
  lines: List<Line>,
  exits: List<Cell>,
  bodies: List<SeatedBody>,
  engines: List<SeatedEngine>,
}
  where bodies.all(body => is_seat(lines, body.seat, :overhead))
    and engines.all(engine => is_seat(lines, engine.seat, :floor))

fn is_seat(lines: [Line], seat: Seat, deck: Deck) -> Bool {
  seat.line < lines.size
    and lines[seat.line].deck == deck
    and seat.carrier < lines[seat.line].stops.size
}

// No two stops of one deck are on the same square, and no two parts share a carrier. The factory's
// rules hold without this, but looking ahead relies on it.
pub fn Plan.is_tidy(self) -> Bool {
  every a, one in @lines {
    every b, other in @lines {
      one.deck != other.deck or every i, cell in one.stops {
        every j, other_cell in other.stops { cell != other_cell or (a == b and i == j) }
      }
    }
  }
    and every a, one in @bodies {
      every b, other in @bodies { one.seat != other.seat or a == b }
    }
    and every a, one in @engines {
      every b, other in @engines { one.seat != other.seat or a == b }
    }
}

// The number of the stop that's `steps` further round the loop.
pub fn Line.stop_after(self, stop: Size, steps: Size) -> Size {
  require stop < @stops.size and steps < @stops.size
  claim result < @stops.size
  claim result == (stop + steps) % @stops.size

  if steps < @stops.size - stop { stop + steps } else { steps - (@stops.size - stop) }
}

// The square that a loop goes to from one of its own.
pub fn Line.cell_after(self, cell: Cell) -> Cell {
  stop = @stops.find(cell) else panic("the loop doesn't stop there")
  @stops[@stop_after(stop, 1)]
}

// Loops are known to the player as A, B, C and so on.
pub fn line_name(line: Size) -> Text { "{Char(u8('A' + line))}" }

// Whether two loops stay together from a square that they share until they come to an exit.
pub fn Plan.leads_to_exit(self, rail: Size, belt: Size, from: Cell) -> Bool {
  require rail < @lines.size and belt < @lines.size
  claim if @is_tidy() {
    every stop, start in @lines[rail].stops {
      start != from or result == @has_way_out(rail, belt, stop)
    }
  }

  var cell = from
  for steps in 0..@lines[rail].stops.size {
    invariant if @is_tidy() and steps < @lines[rail].stops.size {
      every stop, start in @lines[rail].stops {
        start != from
          or (cell == @lines[rail].cell_at(stop, steps) and @stay_together(rail, belt, stop, steps))
      }
    }

    invariant if @is_tidy() {
      every stop, start in @lines[rail].stops {
        start != from
          or every earlier in 0..steps { not @exits.has(@lines[rail].cell_at(stop, earlier)) }
      }
    }

    if @exits.has(cell) { return true }
    ahead = @lines[rail].cell_after(cell)
    if ahead != @lines[belt].cell_after(cell) { return false }
    cell = ahead
  }

  false
}

// Whether a car at one of the rail's stops could be driven to an exit, in less than a lap.
pub spec fn Plan.has_way_out(self, rail: Size, belt: Size, stop: Size) -> Bool {
  any steps in 0..@lines[rail].stops.size {
    @exits.has(@lines[rail].cell_at(stop, steps)) and @stay_together(rail, belt, stop, steps)
  }
}

pub spec fn Plan.stay_together(self, rail: Size, belt: Size, stop: Size, steps: Size) -> Bool {
  every step in 0..steps {
    @lines[belt].goes(@lines[rail].cell_at(stop, step), @lines[rail].cell_at(stop, step + 1))
  }
}

pub spec fn Line.cell_at(self, stop: Size, steps: Size) -> Cell { @stops[@stop_after(stop, steps)] }

pub spec fn Line.goes(self, from: Cell, to: Cell) -> Bool {
  any stop, cell in @stops { cell == from and @cell_at(stop, 1) == to }
}

// What becomes of a car that's bolted on a square where a rail runs over a belt.
pub type Zone = stretch | exit | trap

pub fn Plan.zones(self) -> List<(Cell, Zone)> {
  var zones = List<(Cell, Zone)>()
  for rail, line in @lines {
    if line.deck != :overhead { continue }
    for cell in line.stops {
      belt =
        @lines.find_where(other => other.deck == :floor and other.stops.has(cell)) else continue
      zone: Zone = if @exits.has(cell) {
        :exit
      } else if @leads_to_exit(rail, belt, cell) {
        :stretch
      } else {
        :trap
      }

      zones.push((cell, zone))
    }
  }

  zones
}

// One loop as a level's author writes it. `route` has a compass letter for each step from `start`,
// and `cargo` has a part's letter or a dot for each stop.
pub data WrittenLoop { deck: Deck, start: Cell, route: Text, cargo: Text }

pub fn overhead(x: Int, y: Int, route: Str, cargo: Str) -> WrittenLoop {
  WrittenLoop { deck: :overhead, start: Cell { x, y }, route, cargo }
}

pub fn floor(x: Int, y: Int, route: Str, cargo: Str) -> WrittenLoop {
  WrittenLoop { deck: :floor, start: Cell { x, y }, route, cargo }
}

// The loops are written in the source, so a mistake in one is a panic.
pub fn Plan.new(loops: [WrittenLoop], exits: [(Int, Int)]) -> Plan {
  var bodies = List<SeatedBody>(), engines = List<SeatedEngine>()
  for line, written in loops {
    if written.cargo.size != written.route.size { panic("each stop needs a letter or a dot") }
    for carrier, letter in written.cargo.bytes {
      if letter == '.' { continue }
      seat = Seat { line, carrier }
      match written.deck {
        :overhead => bodies.push(SeatedBody { kind: body_for(Char(letter)), seat })
        :floor => engines.push(SeatedEngine { kind: engine_for(Char(letter)), seat })
      }
    }
  }

  Plan {
    lines: loops.map(trace_route),
    exits: exits.map(((x, y)) => Cell { x, y }),
    bodies,
    engines,
  }
}

fn body_for(letter: Char) -> Body {
  Body.all.first_where(body => body.letter == letter) else panic("no body has that letter")
}

fn engine_for(letter: Char) -> Engine {
  Engine.all.first_where(engine => engine.letter == letter) else panic("no engine has that letter")
}

fn trace_route(written: WrittenLoop) -> Line {
  var stops = List<Cell>(), cell = written.start
  for heading in written.route.chars {
    stops.push(cell)
    match heading {
      'N' => cell.y -= 1
      'E' => cell.x += 1
      'S' => cell.y += 1
      'W' => cell.x -= 1
      else => panic("a route is made of N, E, S and W")
    }
  }

  if cell != written.start { panic("a route has to end where it began") }
  Line { deck: written.deck, stops }
}

test "a written loop gives its stops and seats its parts" {
  plan = Plan([overhead(1, 0, "ESWN", ".L.."), floor(2, 0, "SENW", "..T.")], [(2, 1)])
  expect plan.lines[0].stops.map(cell => (cell.x, cell.y)) == [(1, 0), (2, 0), (2, 1), (1, 1)]
  expect plan.bodies == [SeatedBody { kind: :limousine, seat: Seat { line: 0, carrier: 1 } }]
  expect plan.engines == [SeatedEngine { kind: :diesel, seat: Seat { line: 1, carrier: 2 } }]
  expect plan.exits == [Cell { x: 2, y: 1 }]
}

test "a crossing is a trap, and so is the rest of a stretch after its exit" {
  loops = [overhead(0, 1, "SSEEENNWWW", ".........."), floor(1, 0, "SSSEEENNNWWW", "............")]
  zones = Plan(loops, [(2, 3)]).zones().map(((cell, zone)) => "{cell.x},{cell.y} {zone.name}")
  expect zones == ["1,3 stretch", "2,3 exit", "3,3 trap", "1,1 trap"]
}

test "a plan isn't tidy if one deck uses a square twice, or a carrier has two parts" {
  rail = overhead(0, 0, "ESWN", "LT..")
  plan = Plan([rail, floor(0, 0, "ESWN", "..LT")], [])
  expect plan.is_tidy()
  expect not Plan([rail, overhead(1, 1, "ESWN", "....")], []).is_tidy()
  expect not Plan([floor(0, 0, "ESWNWNES", "........")], []).is_tidy()
  expect not Plan { ..plan, bodies: plan.bodies + plan.bodies[..1] }.is_tidy()
  expect not Plan { ..plan, engines: plan.engines + plan.engines[1..] }.is_tidy()
}
