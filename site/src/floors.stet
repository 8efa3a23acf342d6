// Opening the player's floors. No par is saved, so a floor is checked before it's played.
import ./checks
import ./overlay
import ./rules/campaign { levels }
import ./rules/design { Design }
import ./rules/shelf { floor_for }
import ./saved
import ./shift

pub type Source = choice | last_visit

pub data Request { design: Design, source: Source }

var latest: Request? = none

// Why a floor couldn't be opened.
pub var problem: Text? = none

pub live being_checked = if open.running { @latest } else { none }

// The saved floor that's being played.
pub live open_floor = floor_for(saved.floors, shift.level.id(), shift.level.name)

task resume {
  last = floor_for(saved.floors, saved.bookmark.level, saved.bookmark.name) else return
  open(last.design, :last_visit)
}

pub action open(design: Design, source: Source) {
  queue if running

  @latest = Request { design, source }
  report = await checks.report_on(design)
  level = report.level_named(design.name) else {
    @problem = report.verdict.in_words()
    return
  }

  if source == :last_visit { return shift.take_up(level) }
  shift.begin(level)
  overlay.close()
}

pub fn give_up() {
  open.stop()
  @problem = none
}

// Its moves and best score belong to the puzzle, so they stay.
pub fn delete(id: Str) {
  saved.delete_floor(id)
  if shift.level.is_homemade() and @open_floor is none { shift.take_up(levels[0]) }
}
