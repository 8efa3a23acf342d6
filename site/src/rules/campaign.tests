import ./factory { Factory }
import ./helpers { after, digest_of, solutions }
import ./plain { opening }
import ./plan { Cell, Deck }
import ./solver { solve }

test "every level can be finished at par, and in no fewer moves" {
  set_time_limit(120s)
  index = each(0..levels.size)
  level = levels[index]
  expect solutions[index].size == level.par
  expect level.orders.are_filled(after(Factory(level.plan), solutions[index]))
  expect solve(Factory(level.plan), level.orders)?.size == level.par
  expect opening(level).fewest_moves(level) == level.par
}

test "no level starts with a car, or has two loops that collide" {
  plan = levels[each(0..levels.size)].plan
  expect Factory(plan).cars.is_empty()

  var taken = Set<(Deck, Cell)>()
  for line in plan.lines {
    for cell in line.stops { expect taken.add((line.deck, cell)) }
  }

  expect plan.exits.all(exit => taken.has((:overhead, exit)) and taken.has((:floor, exit)))
}

test "names differ, since scores are saved by name" {
  expect Set.of(levels.map(level => level.name)).size == levels.size
}

// If this fails, players' saved moves and best scores have lost their level, or belong to another
// puzzle. A changed puzzle needs a new name.
test "each name keeps its puzzle" { expect digest_of(levels) == "8535ec0fb63c" }

test "nobody orders a tractor-engined limousine" {
  expect levels.all(level => not level.orders.want(Model { body: :limousine, engine: :diesel }))
}
