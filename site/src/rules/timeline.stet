// A play, with the steps that can be undone and redone. No step is ever forgotten.
import ./level { Level }
import ./play { Play }

type Step = advance(Size) | restart

// A play's own moves are the way back to its start, so a step takes no copy of the play.
pub type Timeline {
  pub readonly play: Play,
  // The plays that a restart has put aside, oldest first.
  given_up: List<Play> = [],
  // The next step to redo is last.
  undone: List<Step> = [],
}
  claim every earlier in @given_up { identical(earlier.level, @play.level) }
  claim every method { identical(@play.level, old @play.level) }

pub fn Timeline.new(take level: Level) -> Timeline {
  claim identical(result.play.level, Frozen.of(level)) and result.play.moves.is_empty()

  Timeline { play: Play(level) }
}

// Makes saved moves again, for as far as they make sense.
pub fn replay(level: Level, moves: [Size]) -> Timeline {
  var timeline = Timeline(level)
  for line in moves {
    if line >= level.plan.lines.size or not timeline.advance(line) { break }
  }

  timeline
}

pub fn Timeline.can_undo(self) -> Bool {
  claim result or @play.moves.is_empty()

  not @play.moves.is_empty() or not @given_up.is_empty()
}

pub fn Timeline.can_redo(self) -> Bool { not @undone.is_empty() }

// Returns false if the factory refuses the move.
pub fn Timeline.advance(edit self, line: Size) -> Bool {
  require line < @play.factory.plan.lines.size
  claim result == (old @play.factory.after(line) is not none)
  claim if result { @play.moves == old @play.moves + [line] } else { identical(self, old self) }

  if not @play.advance(line) { return false }
  @undone.clear()
  true
}

// Returns false if there's nothing to start over from.
pub fn Timeline.restart(edit self) -> Bool {
  claim result == not old @play.moves.is_empty()
  claim @play.moves.is_empty()

  if @play.moves.is_empty() { return false }
  @put_aside()
  @undone.clear()
  true
}

// Returns false if there's no step to undo.
pub fn Timeline.undo(edit self) -> Bool {
  spec made = old @play.moves
  claim result == old @can_undo()

  // However long the play, its last move can be taken back. A hint to undo relies on this.
  claim if not made.is_empty() { result and @play.moves == made[..made.size - 1] }

  if @play.moves.last() is some(line) {
    @undone.push(:advance(line))
    @play = @play.without_last_move()
  } else {
    @play = @given_up.pop() else return false
    @undone.push(:restart)
  }

  true
}

// Returns false if there's no step to redo.
pub fn Timeline.redo(edit self) -> Bool {
  claim result == old @can_redo()

  match @undone.pop() else return false {
    :advance(line) => if not @play.advance(line) { panic("this move was made here once") }
    :restart => @put_aside()
  }

  true
}

fn Timeline.put_aside(edit self) { @given_up.push(replace(edit @play, Play(@play.level.value))) }
