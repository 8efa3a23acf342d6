import ./campaign { levels }
import ./factory { Car }

// Looks through the first few thousand positions of a factory for cars that have left it.
fn collect(edit collection: Collection, start: Factory) {
  var positions: List<Factory> = [start], seen = Set<(List<Size>, List<Car>)>(), next = 0
  while next < positions.size < 3000 {
    for line in 0..start.plan.lines.size {
      var factory = copy positions[next]
      if not factory.advance(line) or not seen.add((factory.turns, factory.cars)) { continue }
      for model in collection.missing_from(factory) { collection.add(model) }
      positions.push(factory)
    }

    next += 1
  }
}

test "every body can be built with every engine somewhere in the campaign" {
  set_time_limit(120s)
  var collection = Collection {}
  for level in levels { collect(edit collection, Factory(level.plan)) }
  expect collection.models.size == 25
}
