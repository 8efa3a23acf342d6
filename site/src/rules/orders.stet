// What the customers have ordered, and how far the factory has got with it.
import ./factory { Car, Factory }
import ./parts { Body, Engine, Model, usual_model }
import ./plan { way_out_extends }

part proofs/orders

// Every body in the factory is on order. It's wanted with its usual engine, unless its kind has a
// special order.
pub data Orders { specials: List<Model> = [] }

pub type Stage = waiting | on_the_line | stuck | delivered | spoiled(Engine)

// Why the orders can no longer all be filled.
pub type Mishap = misfit(Car) | stranded(Car)

pub fn Orders.model_for(self, body: Body) -> Model {
  claim result.body == body

  // A special order always wins over the usual engine, and nothing else does.
  claim if @specials.any(model => model.body == body) {
    @specials.has(result)
  } else {
    result.engine.letter == body.letter
  }

  @specials.first_where(model => model.body == body) else usual_model(body)
}

pub fn Orders.want(self, model: Model) -> Bool {
  claim result == (model.engine == @model_for(model.body).engine)

  // Nobody wants a tractor-engined limousine, unless they've asked for one.
  claim if result and model == Model { body: :limousine, engine: :diesel } { @specials.has(model) }

  @model_for(model.body) == model
}

// How the order for one of the plan's bodies stands.
pub fn Orders.stage(self, factory: Factory, body: Size) -> Stage {
  claim (result == :waiting) == not factory.cars.any(car => car.body == body)
  claim (result == :delivered) == any car in factory.cars {
    car.body == body and car.has_left and @want(factory.model_of(car))
  }

  // A spoiled order names the engine that it got. Any other is stuck just when its car can't leave.
  claim every car in factory.cars {
    if car.body == body {
      model = factory.model_of(car)
      if @want(model) {
        result is not :spoiled(_)
          and (not factory.plan.is_tidy() or (result == :stuck) == not can_leave(factory, car))
      } else {
        result == :spoiled(model.engine)
      }
    }
  }

  car = factory.cars.first_where(car => car.body == body) else return :waiting
  model = factory.model_of(car)
  if not @want(model) { return :spoiled(model.engine) }
  if car.has_left { :delivered } else if is_stranded(factory, car) { :stuck } else { :on_the_line }
}

// Every body has left, in a car that's wanted.
pub spec fn Orders.are_met(self, factory: Factory) -> Bool {
  every body in 0..factory.plan.bodies.size {
    any car in factory.cars {
      car.body == body and car.has_left and @want(factory.model_of(car))
    }
  }
}

pub fn Orders.are_filled(self, factory: Factory) -> Bool {
  claim result == @are_met(factory)

  // Nobody wins with a car that wasn't ordered, or with one that's still in the factory.
  claim if result {
    every car in factory.cars { car.has_left and @want(factory.model_of(car)) }
  }

  for body in 0..factory.plan.bodies.size {
    if @stage(factory, body) != :delivered { return false }
  }

  true
}

// The oldest car that was a mistake.
pub fn Orders.mishap(self, factory: Factory) -> Mishap? {
  claim if factory.plan.is_tidy() { (result is none) == @is_on_course(factory) }

  // No car is blamed for something that isn't so.
  claim match result {
    some(:misfit(car)) => factory.cars.has(car) and not @want(factory.model_of(car))
    some(:stranded(car)) =>
      factory.cars.has(car) and (not factory.plan.is_tidy() or not can_leave(factory, car))
    none => true
  }

  for car in factory.cars {
    if not @want(factory.model_of(car)) { return :misfit(car) }
    if is_stranded(factory, car) { return :stranded(car) }
  }

  none
}

// Whether a car's loops part before they bring it to an exit. Loops only go forward, so such a car
// can never leave.
pub fn is_stranded(factory: Factory, car: Car) -> Bool {
  claim if factory.plan.is_tidy() and factory.cars.has(car) {
    result == not can_leave(factory, car)
  }

  if car.has_left { return false }
  (body, engine) = (factory.plan.bodies[car.body].seat, factory.plan.engines[car.engine].seat)
  not factory.plan.leads_to_exit(body.line, engine.line, factory.cell_of(body))
}

// Every car so far is wanted, and has left or has a way out.
pub spec fn Orders.is_on_course(self, factory: Factory) -> Bool {
  every car in factory.cars { @want(factory.model_of(car)) and can_leave(factory, car) }
}

pub spec fn can_leave(factory: Factory, car: Car) -> Bool {
  (body, engine) = (factory.plan.bodies[car.body].seat, factory.plan.engines[car.engine].seat)
  car.has_left or factory.plan.has_way_out(body.line, engine.line, factory.stop_of(body))
}
