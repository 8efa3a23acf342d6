// The player's best result in each level.
import json { Json }
import ./level { Level }
import ./play { Win }

// The fewest moves in which each level has been finished, by its id.
pub type Scores { pub readonly best: Map<Text, Size> = Map() }
  // No result is ever lost or made worse.
  claim every method {
    every id, earlier in old @best { @best.get(id) is some(now) and now <= earlier }
  }

pub Scores is Json

pub fn Scores.new() -> Scores { Scores {} }

pub fn Scores.record(edit self, win: Win) {
  spec won = win.play.level.id()
  spec taken = win.play.moves.size
  claim @best.get(won) == min(taken, (old @best).get(won) else taken)

  // No other level gets a score by it.
  claim every other, now in @best { other == won or (old @best).get(other) == now }

  (id, moves) = (win.play.level.id(), win.play.moves.size)
  @best[id] = min(moves, @best.get(id) else moves)
}

// It's 0 for a level that hasn't been finished.
pub fn Scores.stars(self, level: Level) -> Int {
  claim match @best.get(level.id()) {
    some(best) => result == level.stars_for(best)
    none => result == 0
  }

  level.stars_for(@best.get(level.id()) else return 0)
}
