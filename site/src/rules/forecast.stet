// What a move would do, to show before it's made.
import ./factory { Factory }
import ./orders { Orders, is_stranded }
import ./plan { Cell }

pub data Joining { cell: Cell, is_sound: Bool }

// The cars that advancing `line` would bolt together. One is sound if it's wanted and can leave.
pub fn joinings(factory: Factory, orders: Orders, line: Size) -> List<Joining> {
  var next = copy factory
  if not next.advance(line) { return [] }
  next.cars[factory.cars.size..].map(car => Joining {
    cell: next.cell_of(next.plan.bodies[car.body].seat),
    is_sound: orders.want(next.model_of(car)) and not is_stranded(next, car),
  })
}
