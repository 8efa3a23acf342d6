// One puzzle, and how a finished one is scored.
import ./briefing { Briefing, briefing_for }
import ./orders { Orders }
import ./plan { Plan }

// `note` is empty if it has none. `par` is the fewest moves that fill the orders.
pub data Level {
  name: Text,
  note: Text,
  par: Size,
  plan: Plan,
  orders: Orders = Orders {},
  // Only a floor from the Workshop has one.
  puzzle_code: Text? = none,
} where plan.is_tidy()

pub fn Level.is_homemade(self) -> Bool { @puzzle_code is not none }

// What tells levels apart, and what their moves and best scores are saved under. A player can call
// a floor anything, so that goes by its puzzle.
pub fn Level.id(self) -> Text {
  if @puzzle_code is some(code) { homemade_level_id(code) } else { @name }
}

// No campaign or daily level's name begins like this.
pub fn homemade_level_id(puzzle_code: Str) -> Text { "floor:{puzzle_code}" }

pub fn Level.briefing(self) -> Briefing { briefing_for(@id(), @name, @note) }

pub type Stars = Int where 1 <= it <= 3

// Two stars allow half as many moves again as par, rounded up.
pub fn Level.two_star_limit(self) -> Int { @par + (@par + 1) / 2 }

pub fn Level.stars_for(self, moves: Size) -> Stars {
  claim (result == 3) == (moves <= @par)
  claim (result >= 2) == (2 * moves <= 3 * @par + 1)

  if moves <= @par { 3 } else if moves <= @two_star_limit() { 2 } else { 1 }
}

test "par earns three stars, and half as much again earns two" {
  level = Level { name: "", note: "", par: 5, plan: Plan([], []) }
  expect [5, 6, 8, 9, 99].map(moves => Int(level.stars_for(moves))) == [3, 2, 2, 1, 1]
}
