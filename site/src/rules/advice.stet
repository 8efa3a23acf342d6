// The hint: the next move of a shortest finish, or how far to go back to find one.
import ./factory { Factory }
import ./level { Level }
import ./solver { solve }

pub type Advice = advance(line: Size, moves_left: Size) | back_up(moves: Size)

// `moves` are those made so far. There's no advice once the orders are filled.
pub fn advise(level: Level, moves: [Size]) -> Advice? {
  var factory = Factory(level.plan), earlier = List<Factory>()
  for line in moves {
    earlier.push(factory)
    if not factory.advance(line) { panic("these moves were all made once") }
  }

  if solve(factory, level.orders) is some(rest) { return :advance(try rest.first(), rest.size) }

  // Every position after a lost one is lost too, so the first can be found by halving.
  first_lost = earlier.partition_point(position => solve(position, level.orders) is not none)
  :back_up(moves.size + 1 - first_lost)
}
