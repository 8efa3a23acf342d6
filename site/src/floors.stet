// Opening the player's floors, and links to others. Neither comes with a par, so a floor is checked
// before it's played.
import router
import widgets/toasts
import ./checks
import ./overlay
import ./rules/design { Design, Fault }
import ./rules/level { Level }
import ./rules/link { Damaged, link_prefix, read_code }
import ./rules/shelf { SavedFloor, floor_for }
import ./saved
import ./shift

// A floor that's to be opened, by where it comes from.
pub type Request = choice(SavedFloor) | last_visit(SavedFloor) | link(Design)

pub fn Request.design(self) -> Design {
  match self {
    :choice(floor) | :last_visit(floor) => floor.design
    :link(design) => design
  }
}

var latest: Request? = none

// Which saved floor is open, for Levels to mark and for a deletion to close. The level's briefing
// can't say, since two floors may share one, and it may have a link's name or an old one. This
// isn't saved, so a reload goes by the bookmark's briefing, and takes the floor that's most like
// it.
var open_floor_id: Text? = none

// Why a floor couldn't be opened.
pub var problem: Text? = none

pub live being_checked = if open.running { @latest } else { none }

// The saved floor that's being played.
pub live open_floor =
  saved.floors.first_where(floor => shift.level.is_homemade() and floor.id == @open_floor_id)

// It may have been deleted in another tab. Its moves and best score belong to the puzzle, and stay.
task leave_deleted_floor {
  run while shift.level.is_homemade() and @open_floor is none

  shift.leave_for_first_level()
}

task resume {
  last = floor_for(saved.floors, saved.bookmark.briefing()) else return
  open(:last_visit(last))
}

// It comes after `resume`, so that a link that fails leaves the player where they were.
task follow_link {
  restart on router.url

  fragment = router.fragment()
  code = fragment.strip_prefix(link_prefix) else return

  // A reload then comes back to whichever level is open, and not to the link's.
  router.replace("/")
  design = read_code(code) catch failure {
    @problem = match failure {
      Damaged(_) => "The link is damaged, or has been cut short."
      Fault(fault) => fault.reason
    }

    return
  }

  @problem = none
  open(:link(design))
}

pub action open(request: Request) {
  queue if running

  @latest = request
  level = (await checked_level(request.design())) else return
  match request {
    :last_visit(floor) => go_back_to(level, floor.id)
    :choice(floor) => switch_to(level, floor.id)
    :link(design) => switch_to(level, add_to_my_floors(design, level))
  }
}

pub fn give_up() {
  open.stop()
  @problem = none
}

// If the floor has no par, this says why and returns none.
fn checked_level(design: Design) -> Level? {
  report = await checks.report_on(design)
  level = report.level_named(design.name, design.note)
  if level is none { @problem = report.verdict.in_words() }
  level
}

// Returns the id of the link's floor, which is an older one if that puzzle was there already.
fn add_to_my_floors(design: Design, level: Level) -> Text? {
  saved.receive_floor(design)
  floor_for(saved.floors, level.briefing())?.id
}

// The bookmark already has this level, and any dialog can stay.
fn go_back_to(level: Level, floor_id: Text) {
  @open_floor_id = floor_id
  shift.restore(level)
}

fn switch_to(level: Level, floor_id: Text?) {
  @open_floor_id = floor_id
  shift.choose(level)
  overlay.close()
  if @open_floor is some(floor) and floor.design.name != level.name {
    toasts.show("This puzzle is already in My Floors, as “{floor.design.name}”.")
  }
}
