part of solver

// Each visit's moves are its parent's, and one more.
spec fn is_tree(visits: [Visit]) -> Bool {
  visits.size > 0 and visits[0].moves.is_empty() and every i in 1..visits.size {
    visits[i].parent < i and visits[i].moves == visits[visits[i].parent].moves + [visits[i].line]
  }
}

// Each visit's moves lead to its factory, with no mishap.
spec fn are_reached(start: Factory, orders: Orders, visits: [Visit]) -> Bool {
  every visit in visits {
    identical(replayed(start, visit.moves), some(visit.factory))
      and identical(visit.factory.plan, start.plan)
      and orders.is_on_course(visit.factory)
  }
}

// The visits are in order of depth, and none is more than a move deeper than the current one.
spec fn is_breadth_first(visits: [Visit], current: Size) -> Bool {
  every later in 0..visits.size {
    every earlier in 0..later {
      visits[earlier].moves.size <= visits[later].moves.size
        and (earlier < current or visits[later].moves.size <= visits[earlier].moves.size + 1)
    }
  }
}

spec fn are_visited(seen: Set<Fingerprint>, visits: [Visit]) -> Bool {
  every print in seen {
    any visit in visits { print.describes(visit.factory) }
  }
}

// None of the visits before the current one is a finish, and every move from them has been
// followed.
spec fn are_explored(orders: Orders, visits: [Visit], current: Size) -> Bool {
  every i in 0..current {
    not orders.are_met(visits[i].factory) and every line in 0..visits[i].factory.plan.lines.size {
      is_followed(orders, visits, i, line)
    }
  }
}

// The move is refused, or is a mishap, or leads somewhere that has been reached as quickly.
spec fn is_followed(orders: Orders, visits: [Visit], from: Size, line: Size) -> Bool {
  match visits[from].factory.after(line) {
    none => visits[from].factory.is_jammed(line)
    some(next) =>
      not orders.is_on_course(next) or is_visited(visits, next, visits[from].moves.size + 1)
  }
}

spec fn is_visited(visits: [Visit], factory: Factory, within: Int) -> Bool {
  any visit in visits {
    visit.moves.size <= within and are_alike(factory, visit.factory)
  }
}

proof fn seen_means_visited(
  start: Factory,
  orders: Orders,
  visits: [Visit],
  current: Size,
  seen: Set<Fingerprint>,
  factory: Factory,
  print: Fingerprint,
) {
  require current < visits.size and is_breadth_first(visits, current) and are_visited(seen, visits)
  require are_reached(start, orders, visits)
  require print.describes(factory) and identical(factory.plan, start.plan)
  claim if seen.has(print) { is_visited(visits, factory, visits[current].moves.size + 1) }
}

proof fn lost_after_a_mishap(start: Factory, orders: Orders) {
  require not orders.is_on_course(start)
  claim is_lost(start, orders)

  prove every moves: List<Size> { not is_finish(start, orders, moves) } by {
    stays_off_course(start, orders, moves)
  }
}

proof fn stays_off_course(start: Factory, orders: Orders, moves: [Size]) {
  require not orders.is_on_course(start)
  claim if replayed(start, moves) is some(end) {
    not orders.is_on_course(end) and not orders.are_met(end)
  }

  if moves.last() is some(line) {
    stays_off_course(start, orders, moves[..moves.size - 1])
    if replayed(start, moves[..moves.size - 1]) is some(before) {
      mishaps_are_final(orders, before, line)
    }
  }
}

// A finish can't be shorter than the current visit's moves, and there's none if the search has run
// out.
proof fn nothing_shorter(start: Factory, orders: Orders, visits: [Visit], current: Size) {
  require start.plan.is_tidy() and current <= visits.size
  require is_tree(visits)
    and are_reached(start, orders, visits)
    and is_breadth_first(visits, current)
  require are_explored(orders, visits, current)
  claim if current < visits.size {
    takes_at_least(start, orders, visits[current].moves.size)
  } else {
    is_lost(start, orders)
  }

  prove every moves: List<Size> {
    if is_finish(start, orders, moves) { is_beyond(visits, current, moves.size) }
  } by {
    search_keeps_up(start, orders, visits, current, moves)
    if replayed(start, moves) is some(end) {
      if not orders.is_on_course(end) { mishaps_are_final(orders, end, 0) }
      prove every visit in visits {
        if are_alike(end, visit.factory) { orders.are_met(visit.factory) }
      } by {
        met_if_alike(orders, end, visit.factory)
      }
    }
  }
}

spec fn is_beyond(visits: [Visit], current: Size, depth: Int) -> Bool {
  current < visits.size and visits[current].moves.size <= depth
}

// Wherever some moves lead without a mishap, the search has been as quickly, unless it isn't yet
// that deep.
proof fn search_keeps_up(
  start: Factory,
  orders: Orders,
  visits: [Visit],
  current: Size,
  moves: [Size],
) {
  require start.plan.is_tidy() and current <= visits.size
  require is_tree(visits)
    and are_reached(start, orders, visits)
    and is_breadth_first(visits, current)
  require are_explored(orders, visits, current)
  claim if replayed(start, moves) is some(end) and orders.is_on_course(end) {
    is_visited(visits, end, moves.size) or is_beyond(visits, current, moves.size)
  }

  some(end) = replayed(start, moves) else return
  if not orders.is_on_course(end) { return }
  line = moves.last() else {
    prove are_alike(end, visits[0].factory)
    return
  }

  search_keeps_up(start, orders, visits, current, moves[..moves.size - 1])
  some(before) = replayed(start, moves[..moves.size - 1]) else return
  if not orders.is_on_course(before) { mishaps_are_final(orders, before, line) }
  prove every i, visit in visits {
    if i < current and visit.moves.size < moves.size and are_alike(before, visit.factory) {
      is_visited(visits, end, moves.size)
    }
  } by {
    prove is_followed(orders, visits, i, line)
    alike_after_a_move(before, visit.factory, line)
    if visit.factory.after(line) is some(next) {
      on_course_if_alike(orders, before, visit.factory, line)
    }
  }
}
