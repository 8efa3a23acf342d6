// The player's best result in each level.
import json { Json }
import ./level { Level }
import ./play { Win }

// The fewest moves in which each level has been finished, by its name.
pub type Scores { pub readonly best: Map<Text, Size> = Map() }
  // No result is ever lost or made worse.
  claim every method {
    every name, earlier in old @best { @best.get(name) is some(now) and now <= earlier }
  }

pub Scores is Json

pub fn Scores.new() -> Scores { Scores {} }

pub fn Scores.record(edit self, win: Win) {
  spec won = win.play.level.name
  spec taken = win.play.moves.size
  claim @best.get(won) == min(taken, (old @best).get(won) else taken)

  // No other level gets a score by it.
  claim every other, now in @best { other == won or (old @best).get(other) == now }

  (name, moves) = (win.play.level.name, win.play.moves.size)
  @best[name] = min(moves, @best.get(name) else moves)
}

// It's 0 for a level that hasn't been finished.
pub fn Scores.stars(self, level: Level) -> Int {
  claim match @best.get(level.name) {
    some(best) => result == level.stars_for(best)
    none => result == 0
  }

  level.stars_for(@best.get(level.name) else return 0)
}
