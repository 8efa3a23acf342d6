part of plan

// A way out from the next stop is a way out from this one, if the belt goes there too.
pub proof fn way_out_extends(plan: Plan, rail: Size, belt: Size, stop: Size) {
  require rail < plan.lines.size and belt < plan.lines.size and stop < plan.lines[rail].stops.size

  spec line = plan.lines[rail]
  spec next = line.stop_after(stop, 1)

  require not plan.exits.has(line.stops[stop]) and plan.has_way_out(rail, belt, next)
  require plan.lines[belt].goes(line.stops[stop], line.stops[next])

  claim plan.has_way_out(rail, belt, stop)

  prove every steps in 0..line.stops.size {
    if plan.exits.has(line.cell_at(next, steps)) and plan.stay_together(rail, belt, next, steps) {
      plan.has_way_out(rail, belt, stop)
    }
  } by {
    prove steps + 1 < line.stops.size
    prove every step in 1..steps + 2 { line.cell_at(stop, step) == line.cell_at(next, step - 1) }
    prove plan.stay_together(rail, belt, stop, steps + 1)
  }
}
