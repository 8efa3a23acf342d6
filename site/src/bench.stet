// The Workshop's tools, and what using one on a square does to the draft.
import ./draft
import ./rules/blueprint { Part, Square, cell_of, loop_between }
import ./rules/design { Design, Fault }
import ./rules/edits { Edit }
import ./rules/plan { Deck }
import ./rules/shelf { SavedFloor }

pub type Tool = track(Deck) | part(Part) | exit | eraser

pub var tool: Tool = :track(:overhead)

// The first corner of a loop that's being made.
pub var corner: Square? = none

// Why the latest edit was refused.
pub var refusal: Fault? = none

pub fn pick_up(chosen: Tool) {
  reset()
  @tool = chosen
}

pub fn use_on(square: Square) {
  match @tool {
    :track(deck) => if @corner is some(first) {
      make(:add_loop(loop_between(deck, cell_of(first), cell_of(square))))
    } else {
      reset()
      @corner = square
    }
    :part(part) => make(:put(square, part))
    :exit => make(:toggle_exit(square))
    :eraser => make(:erase(square))
  }
}

// A drag between two squares makes a loop, as choosing one and then the other does.
pub fn drag(from: Square, to: Square) {
  :track(deck) = @tool else return
  make(:add_loop(loop_between(deck, cell_of(from), cell_of(to))))
}

pub fn make(change: Edit) {
  reset()
  draft.apply(change) catch fault { @refusal = fault }
}

pub fn start_from(design: Design) {
  reset()
  draft.start_from(design)
}

pub fn start_editing(floor: SavedFloor) {
  reset()
  draft.start_editing(floor)
}

pub fn step_back() {
  reset()
  draft.step_back()
}

pub fn step_forward() {
  reset()
  draft.step_forward()
}

pub fn reset() {
  @corner = none
  @refusal = none
}
