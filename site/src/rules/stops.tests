import ./campaign { levels }

test "the dead ends are the red squares, on every level" {
  plan = levels[each(0..levels.size)].plan
  for line, it in plan.lines {
    for i, stop in stops_of(Factory(plan), line) {
      expect stop.is_dead_end == plan.zones().has((it.stops[i], :trap))
    }
  }
}
