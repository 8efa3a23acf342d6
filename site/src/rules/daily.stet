// A new level for each date, which is the same for everyone.
import random { Rng }
import time { Date }
import ./campaign { levels, mechanic }
import ./factory { Factory }
import ./level { Level }
import ./parts { Body, usual_engine }
import ./plan { Plan }
import ./solver { is_finish, solve, takes_at_least }

const name_prefix = "Rush Order "
const note = "A new puzzle every day, and the same one for everyone."
const least_par = 14
const days_offered = 7

// On the hardest floor about one deal in nine is good, so only a floor with none gets this far.
const most_deals = 1000

// It borrows the floor of a three-loop level, and deals the parts afresh until the solver finds a
// deal that can be finished, but not too quickly.
pub fn daily_level(date: Date) -> Level {
  claim has_true_par(result) and result.par >= least_par

  // Nobody is offered a puzzle from the campaign as new.
  claim every known in levels { result.plan != known.plan }

  // Moves and scores are saved by id, so a day mustn't go by another level's.
  claim result.name == "{name_prefix}{date}" and result.id() == result.name

  var rng = random.new(date.day_number())
  base = mechanic[date.day_number().floor_mod(mechanic.size)]
  name = daily_name(date)
  for _ in 0..most_deals {
    plan = deal(base.plan, edit rng)
    start = Factory(plan)
    if not start.cars.is_empty() or levels.any(known => known.plan == plan) { continue }
    moves = solve(start, base.orders) else continue
    if moves.size >= least_par { return Level { ..base, name, note, par: moves.size, plan } }
  }

  panic("every floor of the second chapter has good deals")
}

pub fn daily_name(date: Date) -> Text { "{name_prefix}{date}" }

// The days whose levels can be chosen.
pub fn recent_days(today: Date) -> List<Date> {
  // They're today and the six days before, newest first, unless the calendar begins sooner.
  claim if today.plus_days(-6) is not none { result.size == 7 }
  claim every i, date in result { date.day_number() == today.day_number() - i }

  var days = List<Date>()
  for back in 0..days_offered { days.push(today.plus_days(-back) else break) }
  days
}

// It can be finished in par, and in no fewer moves.
pub spec fn has_true_par(level: Level) -> Bool {
  start = Factory(level.plan)
  takes_at_least(start, level.orders, level.par) and any moves: List<Size> {
    moves.size == level.par and is_finish(start, level.orders, moves)
  }
}

// A level of the campaign, or the daily level of any date.
pub fn level_named(name: Str) -> Level? {
  if name.strip_prefix(name_prefix) is some(date) { return daily_level(try Date.parse(date)) }
  levels.first_where(level => level.name == name)
}

// Moves each part to another carrier of its own loop, and swaps the kinds of car around. So every
// body can still meet an engine that suits it.
fn deal(plan: Plan, edit rng: Rng) -> Plan {
  var kinds: List<Body> = copy Body.all
  rng.shuffle(edit kinds)
  var carriers = plan.lines.map(line => List<Size>.filled_by(line.stops.size, i => i))
  for edit order in carriers { rng.shuffle(edit order) }

  var bodies = copy plan.bodies, engines = copy plan.engines
  for edit body in bodies {
    body.kind = kinds[Int(body.kind)]
    body.seat.carrier = carriers[body.seat.line][body.seat.carrier]
  }

  for edit engine in engines {
    engine.kind = usual_engine(kinds[Int(engine.kind)])
    engine.seat.carrier = carriers[engine.seat.line][engine.seat.carrier]
  }

  Plan { ..plan, bodies, engines }
}
