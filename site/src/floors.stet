// Opening the player's floors, and links to others. Neither comes with a par, so a floor is checked
// before it's played.
import router
import widgets/toasts
import ./checks
import ./overlay
import ./rules/design { Design, Fault }
import ./rules/link { Damaged, link_prefix, read_code }
import ./rules/shelf { floor_for }
import ./saved
import ./shift

pub type Source = choice(floor_id: Text) | last_visit(floor_id: Text) | link

pub data Request { design: Design, source: Source }

var latest: Request? = none

// The saved floor that was last opened. Its puzzle and name wouldn't tell it from a twin.
var opened_id: Text? = none

// Why a floor couldn't be opened.
pub var problem: Text? = none

pub live being_checked = if open.running { @latest } else { none }

// The saved floor that's being played.
pub live open_floor =
  saved.floors.first_where(floor => shift.level.is_homemade() and floor.id == @opened_id)

// It may have been deleted in another tab. Its moves and best score belong to the puzzle, and stay.
task leave_deleted_floor {
  run while shift.level.is_homemade() and @open_floor is none

  shift.fall_back()
}

task resume {
  last = floor_for(saved.floors, saved.bookmark.briefing()) else return
  open(last.design, :last_visit(last.id))
}

// It comes after `resume`, so that a link that fails leaves the player where they were.
task follow_link {
  restart on router.url

  fragment = router.fragment()
  code = fragment.strip_prefix(link_prefix) else return

  // A reload then comes back to whichever level is open, and not to the link's.
  router.replace("/")
  design = read_code(code) catch failure {
    @problem = match failure {
      Damaged(_) => "The link is damaged, or has been cut short."
      Fault(fault) => fault.reason
    }

    return
  }

  @problem = none
  open(design, :link)
}

pub action open(design: Design, source: Source) {
  queue if running

  @latest = Request { design, source }
  report = await checks.report_on(design)
  level = report.level_named(design.name, design.note) else {
    @problem = report.verdict.in_words()
    return
  }

  @opened_id = match source {
    :choice(id) | :last_visit(id) => id
    :link => {
      saved.receive_floor(design)
      floor_for(saved.floors, level.briefing())?.id
    }
  }

  if source is :last_visit(_) { return shift.take_up(level) }
  shift.begin(level)
  overlay.close()
  if @open_floor is some(twin) and twin.design.name != design.name {
    toasts.show("This puzzle is already in My Floors, as “{twin.design.name}”.")
  }
}

pub fn give_up() {
  open.stop()
  @problem = none
}
