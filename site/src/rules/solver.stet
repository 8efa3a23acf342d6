// Finds the fewest moves that fill the orders, for hints and for par.
import ./factory { Factory, replayed }
import ./orders { Orders, mishaps_are_final }
import ./position {
  Fingerprint, alike_after_a_move, are_alike, fingerprint, met_if_alike, on_course_if_alike,
}

part proofs/solver

// A position that the search has reached, by advancing `line` from the one at `parent`.
type Visit { factory: Factory, parent: Size, line: Size, moves: ProofOnly<List<Size>> }

// None of these moves is refused, and after them the orders are met.
pub spec fn is_finish(start: Factory, orders: Orders, moves: [Size]) -> Bool {
  replayed(start, moves) is some(end) and orders.are_met(end)
}

pub spec fn takes_at_least(start: Factory, orders: Orders, fewest: Int) -> Bool {
  every moves: List<Size> { moves.size >= fewest or not is_finish(start, orders, moves) }
}

pub spec fn is_lost(start: Factory, orders: Orders) -> Bool {
  every moves: List<Size> { not is_finish(start, orders, moves) }
}

// The loops to advance, in order, or none if the orders can't be filled from here. The search is
// breadth first, so the first answer that it finds is a shortest one.
pub fn solve(start: Factory, orders: Orders) -> List<Size>? {
  require start.plan.is_tidy()
  claim match result {
    some(moves) => is_finish(start, orders, moves) and takes_at_least(start, orders, moves.size)
    none => is_lost(start, orders)
  }

  if orders.mishap(start) is not none {
    proof lost_after_a_mishap(start, orders)
    return none
  }

  var visits: List<Visit> = [Visit { factory: start, parent: 0, line: 0, moves: proof_only([]) }]
  var seen = Set.of([fingerprint(start)]), current = 0
  while current < visits.size {
    invariant 0 <= current <= visits.size
    invariant is_tree(visits)
      and are_reached(start, orders, visits)
      and is_breadth_first(visits, current)
    invariant are_visited(seen, visits) and are_explored(orders, visits, current)

    if orders.are_filled(visits[current].factory) {
      proof nothing_shorter(start, orders, visits, current)
      return path_to(visits, current)
    }

    for line in 0..start.plan.lines.size {
      invariant current < visits.size and not orders.are_met(visits[current].factory)
      invariant is_tree(visits)
        and are_reached(start, orders, visits)
        and is_breadth_first(visits, current)
      invariant are_visited(seen, visits) and are_explored(orders, visits, current)
      invariant every done in 0..line { is_followed(orders, visits, current, done) }

      factory = visits[current].factory.after(line) else continue
      print = fingerprint(factory)
      proof seen_means_visited(start, orders, visits, current, seen, factory, print)

      // A lost position mustn't count as seen, since a sound one can have the same fingerprint.
      if seen.has(print) or orders.mishap(factory) is not none { continue }
      seen.add(print)
      moves: ProofOnly<List<Size>> = proof_only(visits[current].moves + [line])
      visits.push(Visit { factory, parent: current, line, moves })
      prove is_visited(visits, visits[visits.size - 1].factory, visits[current].moves.size + 1)
    }

    current += 1
  }

  proof nothing_shorter(start, orders, visits, current)
  none
}

fn path_to(visits: [Visit], last: Size) -> List<Size> {
  proved require last < visits.size and is_tree(visits)
  claim result == visits[last].moves

  var path = List<Size>(), index = last
  while index > 0 {
    invariant index <= last and visits[index].moves + path.reversed() == visits[last].moves

    path.push(visits[index].line)
    index = visits[index].parent
  }

  path.reversed()
}
