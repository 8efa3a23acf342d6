// A player's attempt at a level, and the win that it may come to.
import ./factory { Factory, replayed }
import ./level { Level }

// The moves so far, and where they've led.
pub type Play {
  pub readonly level: Frozen<Level>,
  pub readonly factory: Factory,
  pub readonly moves: List<Size>,
}
  // The factory is the level's own, after just these moves. So none goes uncounted, and a refused
  // one isn't counted.
  claim if Factory(@level.plan) returns start {
    replayed(start, @moves) is some(end) and identical(end, @factory)
  }
  claim identical(@factory.plan, Frozen.of(@level.plan))

pub fn Play.new(take level: Level) -> Play {
  claim identical(result.level, Frozen.of(level)) and result.moves.is_empty()

  factory = Factory(level.plan)
  Play { level: Frozen.of(level), factory, moves: [] }
}

// Returns false if the factory refuses the move.
pub fn Play.advance(edit self, line: Size) -> Bool {
  require line < @factory.plan.lines.size
  claim result == (old @factory.after(line) is not none)
  claim if result { @moves == old @moves + [line] } else { identical(self, old self) }
  claim identical(@level, old @level)

  @factory = @factory.after(line) else return false
  @moves.push(line)
  true
}

// Loops only go forward, so this makes the other moves again from the start.
pub fn Play.without_last_move(self) -> Play {
  require not @moves.is_empty()
  claim identical(result.level, @level) and result.moves == @moves[..@moves.size - 1]

  var earlier = Play(copy @level.value)
  for line in @moves[..@moves.size - 1] {
    if not earlier.advance(line) { panic("these moves were all made once") }
  }

  earlier
}

// Whether this is just one move on from an earlier play.
pub fn Play.follows(self, earlier: Play) -> Bool {
  @moves.size == earlier.moves.size + 1 and @moves[..earlier.moves.size] == earlier.moves
}

// The result card and the scores both take one of these, and only this file can make one.
pub type Win { pub readonly play: Play }
  claim @play.level.orders.are_met(@play.factory)
  // Nobody wins with a car that wasn't ordered, or with one that's still in the factory.
  claim every car in @play.factory.cars {
    car.has_left and @play.level.orders.want(@play.factory.model_of(car))
  }

pub fn Play.win(self) -> Win? {
  claim (result is not none) == @level.orders.are_met(@factory)
  claim if result is some(win) { identical(win.play, self) }

  if @level.orders.are_filled(@factory) { Win { play: self } } else { none }
}
