// The level that's being played, and what the player can do in it.
import extra/undo
import ./motion
import ./rules/campaign { levels }
import ./rules/factory { Car, Factory }
import ./rules/level { Level }

// The moves so far, and where they've led.
pub data Play { factory: Factory, moves: List<Size> = [] }

pub var level: Level = levels[0]
pub var play = Play { factory: Factory(levels[0].plan) }
var history = undo.History<Play>.new()

// The cars that stopped the last move, if it was refused.
pub var torn: List<Car> = []

pub live is_won = @level.orders.are_filled(@play.factory)
pub live can_undo = @history.can_undo()
pub live can_redo = @history.can_redo()

pub fn advance(line: Size) {
  if @is_won { return }
  before = copy @play
  if not @play.factory.advance(line) {
    @torn = before.factory.torn_by(line)
    return
  }

  @play.moves.push(line)
  show_change(before)
  @history.record(before)
}

pub fn step_back() {
  before = copy @play
  if @history.undo(edit @play) { show_change(before) }
}

pub fn step_forward() {
  before = copy @play
  if @history.redo(edit @play) { show_change(before) }
}

// This is a step like any other, so that it can be undone.
pub fn start_over() {
  if @play.moves.is_empty() { return }
  before = replace(edit @play, Play { factory: Factory(@level.plan) })
  show_change(before)
  @history.record(before)
}

fn show_change(before: Play) {
  @torn = []
  if @play.follows(before) {
    motion.show_move(before.factory, @play.factory)
  } else if before.follows(@play) {
    motion.show_undo(@play.factory, before.factory)
  } else {
    motion.stop()
  }
}

// Whether this is just one move on from an earlier play.
fn Play.follows(self, earlier: Play) -> Bool {
  @moves.size == earlier.moves.size + 1 and @moves[..earlier.moves.size] == earlier.moves
}
