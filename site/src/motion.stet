// Plays moves out on the screen. The game never waits for this: a new move cuts the last one short.
import ./art/scene { Frame, travel_ends }
import ./rules/factory { Factory }

// The move that's being shown, if there is one.
pub var frame: Frame? = none

pub fn show_move(from: Factory, to: Factory) {
  whole = Frame { from, to, time: 0.0 }
  run(whole, whole.length())
}

// Runs the loops backward over a move that has been taken back.
pub fn show_undo(from: Factory, to: Factory) {
  run(Frame { from, to, time: travel_ends - 1.0 }, 0.0)
}

pub fn stop() {
  run.stop()
  @frame = none
}

action run(first: Frame, end: F64) {
  restart if running

  @frame = none
  if Window.matches_media("(prefers-reduced-motion: reduce)") { return }
  @frame = first
  began = await Window.next_frame()
  loop {
    elapsed = (await Window.next_frame()) - began
    if elapsed >= (end - first.time).abs() { break }
    @frame = Frame { ..first, time: first.time + elapsed.copysign(end - first.time) }
  }

  @frame = none
}
