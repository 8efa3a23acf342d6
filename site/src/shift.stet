// The level that's being played, and what the player can do in it.
import ./art/tunes { cues_for }
import ./background
import ./calendar
import ./motion
import ./rewards
import ./rules/advice { Advice, advise }
import ./rules/campaign { levels }
import ./rules/daily { daily_level, level_named }
import ./rules/level { Level }
import ./rules/play { Play }
import ./rules/pointing { Device, Pointing }
import ./rules/timeline { Timeline, replay }
import ./saved
import ./sound

var timeline = Timeline(levels[0])

// The open level's moves in storage, which any tab can change.
live saved_moves = saved.bookmark.moves_in(@level.id())

// What those were when this tab last showed or saved them. So the two differ just when another tab
// has moved, until this one catches up. The play's own moves wouldn't do, since they also differ
// after a step that isn't saved yet, and if the saved ones are damaged.
var seen_moves: List<Size> = []

// The loop whose move has just been refused.
pub var refused: Size? = none

pub var hint: Advice? = none

var pointing = Pointing()

pub live play = @timeline.play
pub live level = @play.level.value
pub live briefing = @level.briefing()
pub live pointed_at = @pointing.shown
pub live would_move = @pointed_at.map(line => @play.factory.driven_by(line)) else []
pub live win = @play.win()
pub live is_seeking_hint = seek_hint.running
pub live is_won = @win is not none
pub live can_undo = @timeline.can_undo()
pub live can_redo = @timeline.can_redo()

// Goes back to where the last visit left off. If that was one of the player's floors, the first
// level stands in until it has been checked.
task resume { restore(level_named(saved.bookmark.level) else levels[0]) }

task follow_other_tabs {
  restart on @saved_moves

  if @saved_moves != @seen_moves { catch_up() }
}

// Opens a level as its saved moves left it, won or not. It saves nothing.
pub fn restore(next: Level) { show(as_it_was_left(next)) }

// Opens the player's choice of level, and bookmarks it. One that was won begins again.
pub fn choose(next: Level) {
  // The same puzzle with another name or note is opened anew, so that those show.
  if next.briefing() == @briefing and not @is_won { return }
  left = as_it_was_left(next)
  show_and_bookmark(if left.play.win() is none { left } else { Timeline(next) })
}

pub fn choose_daily() { choose(daily_level(calendar.today())) }

// It's for a floor that has gone. Without the bookmark, a reload might find that floor's twin.
pub fn leave_for_first_level() { show_and_bookmark(as_it_was_left(levels[0])) }

pub fn point_at(device: Device, line: Size?) { @pointing.move_to(device, line) }

pub fn advance(line: Size) {
  if @is_won { return }
  drop_hint()
  before = copy @play
  if @timeline.advance(line) {
    finish_step(before)
  } else {
    @refused = line
    sound.play(:jam)
  }
}

pub fn step_back() {
  before = copy @play
  if @timeline.undo() { finish_step(before) }
}

pub fn step_forward() {
  before = copy @play
  if @timeline.redo() { finish_step(before) }
}

// This is a step like any other, so that it can be undone.
pub fn start_over() {
  before = copy @play
  if @timeline.restart() { finish_step(before) }
}

pub fn ask_for_hint() {
  if @is_won { return }
  if @level.is_homemade() { seek_hint() } else { @hint = advise(@level, @play.moves) }
}

// A player's floor can take seconds to search, so that's done in a worker.
action seek_hint() {
  skip if running

  (puzzle, moves) = (copy @level, copy @play.moves)
  @hint = await background.run(() => advise(puzzle, moves))
}

// A hint that's still being sought would be for a position that has gone.
fn drop_hint() {
  seek_hint.stop()
  @hint = none
}

fn as_it_was_left(next: Level) -> Timeline { replay(next, saved.bookmark.moves_in(next.id())) }

// Drops this tab's play for the moves that another has saved.
fn catch_up() { restore(@level) }

// Puts another play on the screen, with nothing left over from the last.
fn show(take next: Timeline) {
  @timeline = next
  @seen_moves = @saved_moves
  @pointing = Pointing()
  @refused = none
  drop_hint()
  motion.stop()
}

fn show_and_bookmark(take next: Timeline) {
  show(next)
  if save_moves() { rewards.give_for(@play) } else { catch_up() }
}

// Follows a move, an undo, a redo or a restart.
fn finish_step(before: Play) {
  @refused = none
  drop_hint()
  if not save_moves() { return catch_up() }
  rewards.give_for(@play)
  animate_step(before)
}

// Returns false, and saves no moves, if another tab got there first.
fn save_moves() -> Bool {
  is_saved = saved.record_moves(@play, @seen_moves)
  if is_saved { @seen_moves = @play.moves }
  is_saved
}

fn animate_step(before: Play) {
  if @play.follows(before) {
    motion.show_move(before.factory, @play.factory)
    for cue in cues_for(before.factory, @play.factory, @level.orders) { sound.play(cue) }
  } else if before.follows(@play) {
    motion.show_undo(@play.factory, before.factory)
  } else {
    motion.stop()
  }
}
