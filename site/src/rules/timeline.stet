// A play, with the steps that can be undone and redone. A step is a move or a restart.
import extra/undo
import ./level { Level }
import ./play { Play }

pub type Timeline { pub readonly play: Play, history: undo.History<Play> }

pub fn Timeline.new(take level: Level) -> Timeline {
  claim identical(result.play.level, Frozen.of(level)) and result.play.moves.is_empty()

  Timeline { play: Play(level), history: undo.History<Play>.new() }
}

pub fn Timeline.can_undo(self) -> Bool {
  claim result or @play.moves.is_empty()

  @history.can_undo()
}

pub fn Timeline.can_redo(self) -> Bool { @history.can_redo() }

// Returns false if the factory refuses the move.
pub fn Timeline.advance(edit self, line: Size) -> Bool {
  require line < @play.factory.plan.lines.size
  claim result == (old @play.factory.after(line) is not none)
  claim if result { @play.moves == old @play.moves + [line] } else { identical(self, old self) }

  before = copy @play
  if not @play.advance(line) { return false }
  @history.record(before)
  true
}

// Returns false if there's nothing to start over from.
pub fn Timeline.restart(edit self) -> Bool {
  claim result == not old @play.moves.is_empty()
  claim @play.moves.is_empty()

  if @play.moves.is_empty() { return false }
  @history.record(replace(edit @play, Play(@play.level.value)))
  true
}

// Returns false if there's no step to undo.
pub fn Timeline.undo(edit self) -> Bool {
  spec made = old @play.moves

  // However long the play, its last move can be taken back. A hint to undo relies on this.
  claim if not made.is_empty() { result and @play.moves == made[..made.size - 1] }

  @history.undo(edit @play)
}

// Returns false if there's no step to redo.
pub fn Timeline.redo(edit self) -> Bool { @history.redo(edit @play) }
