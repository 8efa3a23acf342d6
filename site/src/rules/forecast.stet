// What a move would do, to show before it's made.
import ./factory { Car, Factory }
import ./orders { Orders, can_leave, is_stranded }
import ./parts { Model }
import ./plan { Cell }

pub data Joining { cell: Cell, model: Model, is_sound: Bool }

// The cars that advancing `line` would bolt together.
pub fn joinings(factory: Factory, orders: Orders, line: Size) -> List<Joining> {
  // There's one for each new car, whichever loops it's on, and none if the move is refused.
  claim match factory.after(line) {
    some(next) => result.size == next.cars.size - factory.cars.size and every i, joining in result {
      joining.foretells(next, orders, next.cars[factory.cars.size + i])
    }
    none => result.is_empty()
  }

  next = factory.after(line) else return []
  next.cars[factory.cars.size..].map(car => Joining {
    cell: next.cell_of(next.plan.bodies[car.body].seat),
    model: next.model_of(car),
    is_sound: orders.want(next.model_of(car)) and not is_stranded(next, car),
  })
}

// A car is sound on its own account, exactly when it's wanted and can reach an exit.
pub spec fn Joining.foretells(self, next: Factory, orders: Orders, car: Car) -> Bool {
  @cell == next.cell_of(next.plan.bodies[car.body].seat)
    and @model == next.model_of(car)
    and if next.plan.is_tidy() {
      @is_sound == (orders.want(next.model_of(car)) and can_leave(next, car))
    }
}
