// The level that's being played, and what the player can do in it.
import extra/undo
import ./rules/campaign { levels }
import ./rules/factory { Car, Factory }
import ./rules/level { Level }

// The moves so far, and where they've led.
pub data Play { factory: Factory, moves: List<Size> = [] }

pub var level: Level = levels[0]
pub var play = Play { factory: Factory(levels[0].plan) }
var history = undo.History<Play>.new()

// The cars that stopped the last move, if it was refused.
pub var torn: List<Car> = []

pub live is_won = @level.orders.are_filled(@play.factory)
pub live can_undo = @history.can_undo()
pub live can_redo = @history.can_redo()

pub fn advance(line: Size) {
  if @is_won { return }
  before = copy @play
  @torn = before.factory.torn_by(line)
  if not @play.factory.advance(line) { return }
  @play.moves.push(line)
  @history.record(before)
}

pub fn step_back() {
  if @history.undo(edit @play) { @torn = [] }
}

pub fn step_forward() {
  if @history.redo(edit @play) { @torn = [] }
}

// This is a step like any other, so that it can be undone.
pub fn start_over() {
  if @play.moves.is_empty() { return }
  @history.record(@play)
  @play = Play { factory: Factory(@level.plan) }
  @torn = []
}
