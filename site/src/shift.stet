// The level that's being played, and what the player can do in it.
import worker
import widgets/toasts
import ./art/tunes { cues_for }
import ./calendar
import ./motion
import ./rules/advice { Advice, advise }
import ./rules/campaign { levels }
import ./rules/daily { daily_level, level_named }
import ./rules/level { Level }
import ./rules/play { Play }
import ./rules/pointing { Device, Pointing }
import ./rules/timeline { Timeline }
import ./saved
import ./sound

var timeline = Timeline(levels[0])

// The open level's saved moves, as this tab last read or wrote them.
var seen: List<Size> = []

// The loop whose move has just been refused.
pub var refused: Size? = none

pub var hint: Advice? = none

var pointing = Pointing()

pub live play = @timeline.play
pub live level = @play.level.value
pub live briefing = @level.briefing()
pub live pointed_at = @pointing.shown
pub live would_move = @pointed_at.map(line => @play.factory.driven_by(line)) else []
pub live win = @play.win()
pub live is_seeking_hint = seek_hint.running
pub live is_won = @win is not none
pub live can_undo = @timeline.can_undo()
pub live can_redo = @timeline.can_redo()

live saved_moves = saved.bookmark.moves_in(@level.id())

// Goes back to where the last visit left off. If that was one of the player's floors, the first
// level stands in until it has been checked.
task resume { take_up(level_named(saved.bookmark.level) else levels[0]) }

task follow_other_tabs {
  restart on @saved_moves

  if @saved_moves != @seen { take_up(@level) }
}

// A level goes on from where it was left, unless it was won.
pub fn begin(next: Level) {
  if next.briefing() == @briefing and not @is_won { return }
  take_up(next)
  if @is_won { load(next) }
  save()
}

pub fn begin_daily() { begin(daily_level(calendar.today())) }

// Leaves a floor that has gone for the first level. It's saved, or a reload might find a twin.
pub fn fall_back() {
  take_up(levels[0])
  save()
}

pub fn point_at(device: Device, line: Size?) { @pointing.move_to(device, line) }

pub fn advance(line: Size) {
  if @is_won { return }
  drop_hint()
  before = copy @play
  if @timeline.advance(line) {
    settle(before)
  } else {
    @refused = line
    sound.play(:jam)
  }
}

pub fn step_back() {
  before = copy @play
  if @timeline.undo() { settle(before) }
}

pub fn step_forward() {
  before = copy @play
  if @timeline.redo() { settle(before) }
}

// This is a step like any other, so that it can be undone.
pub fn start_over() {
  before = copy @play
  if @timeline.restart() { settle(before) }
}

pub fn ask_for_hint() {
  if @is_won { return }
  if @level.is_homemade() { seek_hint() } else { @hint = advise(@level, @play.moves) }
}

// A player's floor can take seconds to search, so that's done in a worker.
action seek_hint() {
  skip if running

  (puzzle, moves) = (copy @level, copy @play.moves)
  @hint = (await worker.run(() => advise(puzzle, moves))) else advise(puzzle, moves)
}

// A hint that's still being sought would be for a position that has gone.
fn drop_hint() {
  seek_hint.stop()
  @hint = none
}

// Opens a level, and makes its saved moves again for as far as they make sense.
pub fn take_up(next: Level) {
  load(next)
  @seen = @saved_moves
  for line in @seen {
    if line >= next.plan.lines.size or not @timeline.advance(line) { break }
  }
}

fn load(next: Level) {
  @timeline = Timeline(next)
  @pointing = Pointing()
  @refused = none
  drop_hint()
  motion.stop()
}

// If another tab got there first, this shows that tab's moves instead, and returns false.
fn save() -> ignorable Bool {
  if not saved.record_moves(@play, @seen) {
    take_up(@level)
    return false
  }

  @seen = @play.moves
  if @win is some(win) { saved.record_score(win) }

  // It would be too easy to fill the showroom from the Workshop.
  if @level.is_homemade() { return true }
  for model in saved.collection.missing_from(@play.factory) {
    saved.collect(model)
    toasts.show("New in the showroom: {model.name()}", duration: 3s)
  }

  true
}

// Saves and shows a change to the play.
fn settle(before: Play) {
  @refused = none
  drop_hint()
  if not save() { return }
  if @play.follows(before) {
    motion.show_move(before.factory, @play.factory)
    for cue in cues_for(before.factory, @play.factory, @level.orders) { sound.play(cue) }
  } else if before.follows(@play) {
    motion.show_undo(@play.factory, before.factory)
  } else {
    motion.stop()
  }
}
