// A puzzle as the Workshop has it: loops round rectangles, and what's on each square. It doesn't
// record the order in which things were put down, so a change that's taken back leaves no trace.
import ./level { Level }
import ./orders { Orders }
import ./parts { Body, Engine, Load, Model, usual_engine }
import ./plan { Cell, Deck, Line, Plan, Seat, SeatedBody, SeatedEngine }

pub const columns = 7
pub const rows = 5
pub const square_count = columns * rows
pub const body_kinds = 5

// The squares are numbered row by row, from the top left.
pub type Square = Int where 0 <= it < square_count

pub fn cell_of(square: Square) -> Cell { Cell { x: square % columns, y: square / columns } }

pub fn square_at(cell: Cell) -> Square {
  require 0 <= cell.x < columns and 0 <= cell.y < rows

  cell.y * columns + cell.x
}

pub data Loop { deck: Deck, top_left: Square, bottom_right: Square, is_clockwise: Bool = true }

// A clockwise loop, from any two opposite corners.
pub fn loop_between(deck: Deck, one: Cell, other: Cell) -> Loop {
  Loop {
    deck,
    top_left: square_at(Cell { x: min(one.x, other.x), y: min(one.y, other.y) }),
    bottom_right: square_at(Cell { x: max(one.x, other.x), y: max(one.y, other.y) }),
  }
}

pub fn Loop.visits(self, square: Square) -> Bool {
  (cell, low, high) = (cell_of(square), cell_of(@top_left), cell_of(@bottom_right))
  low.x <= cell.x <= high.x
    and low.y <= cell.y <= high.y
    and (cell.x == low.x or cell.x == high.x or cell.y == low.y or cell.y == high.y)
}

// Its first stop is at the top left, whichever way it runs.
pub fn Loop.line(self) -> Line {
  (low, high) = (cell_of(@top_left), cell_of(@bottom_right))
  var stops = List<Cell>()
  for x in low.x..high.x { stops.push(Cell { x, y: low.y }) }
  for y in low.y..high.y { stops.push(Cell { x: high.x, y }) }
  for x in reverse low.x + 1..=high.x { stops.push(Cell { x, y: high.y }) }
  for y in reverse low.y + 1..=high.y { stops.push(Cell { x: low.x, y }) }
  if not @is_clockwise { stops[1..].reverse() }
  Line { deck: @deck, stops }
}

pub type Part = body(Body) | engine(Engine)

pub fn Part.name(self) -> Text {
  match self {
    :body(body) => Load.body(body).name()
    :engine(engine) => Load.engine(engine).name()
  }
}

pub table deck_for(part: Part) -> Deck {
  :body(_)   => :overhead
  :engine(_) => :floor
}

// A square has room for one part, so no body starts above an engine.
pub data Blueprint {
  loops: List<Loop> = [],
  parts: [Part?; square_count] = [none; square_count],
  exits: [Bool; square_count] = [false; square_count],
  // The engine that's ordered for each kind of body.
  wanted: [Engine; body_kinds] = usual_orders(),
}

fn usual_orders() -> [Engine; body_kinds] {
  var wanted = [Engine.v12; body_kinds]
  for i, body in Body.all { wanted[i] = usual_engine(body) }
  wanted
}

pub fn Blueprint.has_deck(self, deck: Deck, square: Square) -> Bool {
  @loops.any(it => it.deck == deck and it.visits(square))
}

pub fn Blueprint.count_on(self, deck: Deck) -> Int {
  @parts.count(it => it is some(part) and deck_for(part) == deck)
}

pub fn Blueprint.plan(self) -> Plan {
  lines = @loops.map(it => it.line())
  var bodies = List<SeatedBody>(), engines = List<SeatedEngine>(), exits = List<Cell>()
  for line, it in lines {
    for carrier, cell in it.stops {
      seat = Seat { line, carrier }
      match @parts[square_at(cell)] {
        some(:body(kind)) if it.deck == :overhead => bodies.push(SeatedBody { kind, seat })
        some(:engine(kind)) if it.deck == :floor => engines.push(SeatedEngine { kind, seat })
        else => {}
      }
    }
  }

  for square, is_exit in @exits {
    if is_exit { exits.push(cell_of(square)) }
  }

  Plan { lines, exits, bodies, engines }
}

pub fn Blueprint.orders(self) -> Orders {
  models = Body.all.map(body => Model { body, engine: @wanted[Int(body)] })
  Orders { specials: models.filter(model => model.engine != usual_engine(model.body)) }
}

// Every level's loops are rectangles that fit the Workshop, and start at their top left.
pub fn blueprint_of(level: Level) -> Blueprint {
  plan = level.plan
  var made = Blueprint {}
  for line in plan.lines {
    (first, far) = (line.stops[0], line.stops[line.stops.size / 2])
    is_clockwise = line.stops[1].x > first.x
    made.loops.push(Loop { ..loop_between(line.deck, first, far), is_clockwise })
  }

  for it in plan.bodies { made.parts[square_under(plan, it.seat)] = :body(it.kind) }
  for it in plan.engines { made.parts[square_under(plan, it.seat)] = :engine(it.kind) }
  for cell in plan.exits { made.exits[square_at(cell)] = true }
  for model in level.orders.specials { made.wanted[Int(model.body)] = model.engine }
  made
}

fn square_under(plan: Plan, seat: Seat) -> Square {
  square_at(plan.lines[seat.line].stops[seat.carrier])
}
