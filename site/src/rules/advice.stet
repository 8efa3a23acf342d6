// The hint: the next move of a shortest finish, or how far to go back to find one.
import ./factory { Factory, replayed }
import ./level { Level }
import ./orders { Orders }
import ./solver { is_finish, is_lost, solve, takes_at_least }

pub type Advice = advance(line: Size, moves_left: Size) | back_up(moves: Size)

// `moves` are those made so far. There's no advice once the orders are filled.
pub fn advise(level: Level, moves: [Size]) -> Advice? {
  claim if Factory(level.plan) returns start { is_right(result, start, level.orders, moves) }

  var factory = Factory(level.plan), earlier = List<Factory>()
  spec start = factory
  for made, line in moves {
    invariant identical(replayed(start, moves[..made]), some(factory)) and earlier.size == made
    invariant every i, position in earlier {
      identical(replayed(start, moves[..i]), some(position))
    }

    earlier.push(factory)
    factory = factory.after(line) else panic("these moves were all made once")
  }

  if solve(factory, level.orders) is some(rest) { return :advance(try rest.first(), rest.size) }

  first_lost = find_first_lost(earlier, level.orders)
  prove first_lost > 0 or is_lost(start, level.orders)
  prove first_lost == 0 or not is_lost_after(start, level.orders, moves[..first_lost - 1])
  :back_up(moves.size + 1 - first_lost)
}

// Every position after a lost one is lost too, so the first can be found by halving.
fn find_first_lost(positions: [Factory], orders: Orders) -> Size {
  claim result <= positions.size
  claim result == 0 or not is_lost(positions[result - 1], orders)
  claim result == positions.size or is_lost(positions[result], orders)

  var low = 0, high = positions.size
  while low < high {
    // The one just below the range can be finished, and the one just above it can't.
    invariant (low == 0 or not is_lost(positions[low - 1], orders))
      and (high == positions.size or is_lost(positions[high], orders))

    middle = (low + high) / 2
    if solve(positions[middle], orders) is none { high = middle } else { low = middle + 1 }
  }

  low
}

spec fn is_right(advice: Advice?, start: Factory, orders: Orders, moves: [Size]) -> Bool {
  now = replayed(start, moves) else return false
  match advice {
    none => orders.are_met(now)
    // The move begins a finish of that length, and there's no shorter one.
    some(:advance(line, moves_left)) => takes_at_least(now, orders, moves_left)
      and any rest: List<Size> {
        rest.size == moves_left and rest.first() == line and is_finish(now, orders, rest)
      }
    // Undoing that many moves is enough, and one fewer isn't.
    some(:back_up(count)) => is_lost(now, orders)
      and (is_lost(start, orders) or {
        kept = moves.size - count
        0 <= kept < moves.size
          and not is_lost_after(start, orders, moves[..kept])
          and is_lost_after(start, orders, moves[..kept + 1])
      })
  }
}

spec fn is_lost_after(start: Factory, orders: Orders, moves: [Size]) -> Bool {
  replayed(start, moves) is some(end) and is_lost(end, orders)
}
