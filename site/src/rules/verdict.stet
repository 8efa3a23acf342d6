// What the Workshop says of a floor. It's the only way for one to become a level.
import time { Date }
import ./blueprint { Blueprint }
import ./campaign { levels }
import ./daily { daily_name, has_true_par }
import ./design { Design, is_legal }
import ./factory { Factory }
import ./level { Level }
import ./link { are_one_puzzle, puzzle_code, puzzles_have_their_own_codes }
import ./orders { Orders }
import ./position { fingerprint }
import ./solver { is_lost, solve }

// It may rise but never fall, or links that were made under it would stop working.
pub const most_positions = 200_000

pub type Verdict = par(Size) | no_body | unfinishable | too_tangled

pub fn Verdict.in_words(self) -> Text {
  match self {
    :par(par) => "Par {par}"
    :no_body => "This floor has no body."
    :unfinishable => "This floor can't be finished."
    :too_tangled => "This floor is too tangled to check."
  }
}

// Only this file can make one, so no par is taken on trust, from a link or from storage.
pub type Report { pub readonly blueprint: Blueprint, pub readonly verdict: Verdict, level: Level? }
  claim is_legal(@blueprint)
  claim (@verdict is :par(_)) == (@level is not none)
  claim if @level is some(level) {
    @verdict == :par(level.par) and has_true_par(level) and is_made_from(level, @blueprint)
  }

pub fn check(design: Design) -> Report {
  spec drawn = design.blueprint.plan()
  claim result.blueprint == design.blueprint
  claim (result.verdict == :no_body) == drawn.bodies.is_empty()
  claim if result.verdict == :unfinishable { is_lost(Factory(drawn), design.blueprint.orders()) }

  blueprint = design.blueprint
  (plan, orders) = (blueprint.plan(), blueprint.orders())
  if plan.bodies.is_empty() { return Report { blueprint, verdict: :no_body, level: none } }
  start = Factory(plan)
  if is_tangled(start, orders, most_positions) {
    return Report { blueprint, verdict: :too_tangled, level: none }
  }

  moves = solve(start, orders) else return Report { blueprint, verdict: :unfinishable, level: none }
  level = Level {
    name: "",
    note: "",
    par: moves.size,
    plan,
    orders,
    puzzle_code: puzzle_code(blueprint),
  }

  Report { blueprint, verdict: :par(level.par), level }
}

// The floor to play, if it has a par. Floors with different names and notes can share a report.
pub fn Report.level_named(self, name: Str, note: Str) -> Level? {
  claim (result is not none) == (@verdict is :par(_))
  claim if result is some(level) {
    has_true_par(level) and is_made_from(level, @blueprint) and level.name == name
  }

  claim if result is some(level) {
    level.note == note
      and level.briefing().subtitle == if note.is_empty() { "Made in the Workshop." } else { note }
  }

  Level { ..try @level, name, note }
}

pub spec fn is_made_from(level: Level, blueprint: Blueprint) -> Bool {
  identical(level.plan, blueprint.plan())
    and level.orders == blueprint.orders()
    and puzzle_code(blueprint) returns _
    and level.puzzle_code == puzzle_code(blueprint)
}

// Moves and scores are saved by id. Whatever a floor's name and note, it has the same one as
// another just when they're one puzzle, and never that of a campaign or daily level.
pub proof fn floors_keep_their_own_results(
  one: Report,
  other: Report,
  a: Text,
  b: Text,
  a_note: Text,
  b_note: Text,
  day: Date,
) {
  claim if one.level_named(a, a_note) is some(level) {
    every known in levels { known.id() != level.id() }
      and daily_name(day) != level.id()
      and if other.level_named(b, b_note) is some(second) {
        (level.id() == second.id()) == are_one_puzzle(one.blueprint, other.blueprint)
      }
  }

  puzzles_have_their_own_codes(one.blueprint, other.blueprint)
}

// A floor with any note has the par that it has with any other, and the same moves and best score.
pub proof fn notes_change_no_results(one: Report, other: Report, name: Text, a: Text, b: Text) {
  require one.blueprint == other.blueprint
  claim if one.level_named(name, a) is some(first) and other.level_named(name, b) is some(second) {
    first.par == second.par and first.id() == second.id()
  }
}

// Whether play can reach more than `limit` positions with no mishap. The solver stops at par, but a
// hint can be asked for anywhere and may have to search all that's left, so this counts them all.
fn is_tangled(start: Factory, orders: Orders, limit: Int) -> Bool {
  var seen = Set.of([fingerprint(start)]), unexplored: List<Factory> = [start]
  while unexplored.pop() is some(factory) {
    if orders.are_filled(factory) { continue }
    for line in 0..factory.plan.lines.size {
      next = factory.after(line) else continue
      print = fingerprint(next)
      if seen.has(print) or orders.mishap(next) is not none { continue }
      seen.add(print)
      unexplored.push(next)
    }

    if seen.size > limit { return true }
  }

  false
}
