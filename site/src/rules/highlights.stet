// What the board points out: the cars that stopped a move, and those that a move would bolt.
// `refused` is the loop whose move has just been refused, if there is one.
import ./factory { Car, Factory }
import ./forecast { joinings }
import ./orders { Orders, can_leave }
import ./plan { Cell, Seat }

pub type Mark = sound | unsound | torn

// Whether the part on this seat is the body of a car that stopped the move.
pub fn is_highlighted(factory: Factory, refused: Size?, seat: Seat) -> Bool {
  claim result == any car in factory.cars {
    is_blamed(factory, refused, car) and factory.plan.bodies[car.body].seat == seat
  }

  line = refused else return false
  factory.torn_by(line).any(car => factory.plan.bodies[car.body].seat == seat)
}

// The squares to mark. `previewed` is the loop whose move is being shown before it's made.
pub fn marks(
  factory: Factory,
  orders: Orders,
  refused: Size?,
  previewed: Size?,
) -> List<(Cell, Mark)> {
  // Every car that stopped the move is marked, however many there are, and nothing else is blamed.
  claim every car in factory.cars {
    if is_blamed(factory, refused, car) { result.has((cell_of(factory, car), :torn)) }
  }

  claim every (cell, mark) in result {
    mark != :torn or any car in factory.cars {
      is_blamed(factory, refused, car) and cell_of(factory, car) == cell
    }
  }

  // Every car that the previewed move would bolt gets the mark that it deserves.
  claim if factory.plan.is_tidy()
      and previewed is some(line)
      and factory.after(line) is some(next) {
    every i in factory.cars.size..next.cars.size {
      result.has(deserved(next, orders, next.cars[i]))
    }
  }

  // Nothing else is called sound or unsound.
  claim if factory.plan.is_tidy() {
    every marked in result {
      marked.1 == :torn
        or (previewed is some(line)
          and factory.after(line) is some(next)
          and any i in factory.cars.size..next.cars.size {
            marked == deserved(next, orders, next.cars[i])
          })
    }
  }

  torn = refused.map(line => factory.torn_by(line)) else []
  foreseen = previewed.map(line => joinings(factory, orders, line)) else []
  torn.map(car => (factory.cell_of(factory.plan.bodies[car.body].seat), Mark.torn))
    + foreseen.map(it => (it.cell, if it.is_sound { Mark.sound } else { Mark.unsound }))
}

spec fn is_blamed(factory: Factory, refused: Size?, car: Car) -> Bool {
  refused is some(line) and factory.is_torn(car, factory.driven_by(line))
}

spec fn cell_of(factory: Factory, car: Car) -> Cell {
  factory.cell_of(factory.plan.bodies[car.body].seat)
}

spec fn deserved(factory: Factory, orders: Orders, car: Car) -> (Cell, Mark) {
  is_sound = orders.want(factory.model_of(car)) and can_leave(factory, car)
  (cell_of(factory, car), if is_sound { Mark.sound } else { Mark.unsound })
}
