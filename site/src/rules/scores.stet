// The player's best result in each level.
import json { Json }
import ./level { Level }

// The fewest moves in which each level has been finished, by its name.
pub data Scores { best: Map<Text, Size> = Map() }
Scores is Json

pub fn Scores.record(edit self, name: Str, moves: Size) {
  claim @best.get(name) == min(moves, (old @best).get(name) else moves)

  // No result is ever lost or made worse.
  claim every other, earlier in old @best { @best.get(other) is some(now) and now <= earlier }

  @best[name] = min(moves, @best.get(name) else moves)
}

// It's 0 for a level that hasn't been finished.
pub fn Scores.stars(self, level: Level) -> Int {
  level.stars_for(@best.get(level.name) else return 0)
}
