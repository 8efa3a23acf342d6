// Helpers that make floors for tests. A square is (column, row), from (1, 1) at the top left.
import random
import ./blueprint { Loop, Square, loop_between, square_at }
import ./design { Design, copy_of, empty_design }
import ./edits { Edit, edited }
import ./helpers { level_called }
import ./parts { Body, Engine, Model }
import ./plan { Cell, Deck }

pub fn at(column: Int, row: Int) -> Square { square_at(Cell { x: column - 1, y: row - 1 }) }

pub fn rail(from: (Int, Int), to: (Int, Int)) -> Edit { add_loop(:overhead, from, to) }

pub fn belt(from: (Int, Int), to: (Int, Int)) -> Edit { add_loop(:floor, from, to) }

fn add_loop(deck: Deck, from: (Int, Int), to: (Int, Int)) -> Edit {
  :add_loop(Loop { deck, top_left: at(from.0, from.1), bottom_right: at(to.0, to.1) })
}

pub fn body(kind: Body, column: Int, row: Int) -> Edit { :put(at(column, row), :body(kind)) }

pub fn engine(kind: Engine, column: Int, row: Int) -> Edit { :put(at(column, row), :engine(kind)) }

pub fn exit(column: Int, row: Int) -> Edit { :toggle_exit(at(column, row)) }

// A copy of one of the campaign's levels, which keeps its name unless it's given one.
pub fn copied(level: Str, name: Str? = none, note: Str = "") -> Design {
  copy_of(level_called(level)).with_text(name else level, note)
}

pub fn made(changes: [Edit], from: Design = empty_design()) -> Design {
  var design = copy from
  for change in changes { design = edited(design, change) }
  design
}

// Loops are tried until there are that many or no more fit, and then parts and exits. The loops lie
// within the first `width` columns and `height` rows, and there are `kinds` kinds of part.
pub fn random_design(
  seed: u32,
  loops: Int = 4,
  width: Int = 7,
  height: Int = 5,
  kinds: Int = 5,
) -> Design {
  var rng = random.new(seed), design = empty_design()
  for _ in 0..60 {
    if design.blueprint.loops.size == loops { break }
    corners = List.filled_by(2, _ => Cell { x: rng.below(width), y: rng.below(height) })
    it = loop_between(Deck.all[rng.below(2)], corners[0], corners[1])
    design = edited(design, :add_loop(Loop { ..it, is_clockwise: rng.below(2) == 0 })) catch _ {
      continue
    }
  }

  for _ in 0..rng.below(60) {
    (column, row) = (1 + rng.below(width), 1 + rng.below(height))
    model = Model { body: Body.all[rng.below(kinds)], engine: Engine.all[rng.below(kinds)] }
    change = match rng.below(20) {
      0 => Edit.order(model)
      1..=3 => body(model.body, column, row)
      4..=10 => engine(model.engine, column, row)
      else => exit(column, row)
    }

    design = edited(design, change) catch _ { continue }
  }

  design
}

// Two rails right over two belts, with six limousines. It has millions of positions.
pub fn tangle() -> List<Edit> {
  [rail((1, 1), (7, 5)), belt((1, 1), (7, 5)), rail((2, 2), (6, 4)), belt((2, 2), (6, 4))]
    + [(1, 1), (2, 1), (3, 1), (2, 2), (3, 2), (4, 2)].map(((x, y)) => body(:limousine, x, y))
    + [(5, 5), (6, 5), (7, 5), (4, 4), (5, 4), (6, 4)].map(((x, y)) => engine(:v12, x, y))
    + [exit(1, 3), exit(2, 3)]
}

// A rail and a belt that meet on four squares, of which three are dead ends.
pub fn crossroads() -> List<Edit> {
  [rail((1, 2), (5, 4)), body(:limousine, 1, 2), body(:racer, 3, 2)]
    + [belt((2, 1), (4, 5)), engine(:v12, 2, 3), engine(:rocket, 4, 1), exit(4, 4)]
}
