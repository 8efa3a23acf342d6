// Finds the fewest moves that fill the orders, for hints and for par.
import ./factory { Factory }
import ./orders { Orders }
import ./position { fingerprint }

// A position that the search has reached, by advancing `line` from the one at `parent`.
type Visit { factory: Factory, parent: Size, line: Size }

// The loops to advance, in order, or none if the orders can't be filled from here. The search is
// breadth first, so the first answer that it finds is a shortest one.
pub fn solve(start: Factory, orders: Orders) -> List<Size>? {
  if orders.mishap(start) is not none { return none }
  var visits: List<Visit> = [Visit { factory: start, parent: 0, line: 0 }]
  var seen = Set.of([fingerprint(start)]), current = 0
  while current < visits.size {
    if orders.are_filled(visits[current].factory) { return path_to(visits, current) }
    for line in 0..start.plan.lines.size {
      factory = visits[current].factory.after(line) else continue
      print = fingerprint(factory)

      // A lost position mustn't count as seen, since a sound one can have the same fingerprint.
      if seen.has(print) or orders.mishap(factory) is not none { continue }
      seen.add(print)
      visits.push(Visit { factory, parent: current, line })
    }

    current += 1
  }

  none
}

fn path_to(visits: [Visit], last: Size) -> List<Size> {
  var path = List<Size>(), index = last
  while index > 0 {
    path.push(visits[index].line)
    index = visits[index].parent
  }

  path.reversed()
}
