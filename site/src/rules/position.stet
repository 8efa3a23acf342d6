// When two factories are as good as the same, so that a search needs to look at only one of them.
import ./factory { Car, Factory }
import ./orders { Orders }

part proofs/position

// The loops have turned as far, and the same parts are loose, joined and gone. The order in which
// the cars were built makes no difference.
pub spec fn are_alike(a: Factory, b: Factory) -> Bool {
  identical(a.plan, b.plan) and a.turns == b.turns and every part: Size {
    has_body(a.cars, part) == has_body(b.cars, part)
      and has_engine(a.cars, part) == has_engine(b.cars, part)
      and has_gone(a.cars, part) == has_gone(b.cars, part)
  }
}

spec fn has_body(cars: [Car], body: Size) -> Bool { cars.any(car => car.body == body) }

spec fn has_engine(cars: [Car], engine: Size) -> Bool { cars.any(car => car.engine == engine) }

spec fn has_gone(cars: [Car], body: Size) -> Bool {
  cars.any(car => car.body == body and car.has_left)
}

// Each of the three sets has a bit for each part.
pub type Fingerprint { turns: List<Size>, bodies: u64, engines: u64, gone: u64 }

pub fn fingerprint(factory: Factory) -> Fingerprint {
  claim result.describes(factory)

  var bodies: u64 = 0, engines: u64 = 0, gone: u64 = 0
  for i, car in factory.cars {
    invariant every part: Size { has_bit(bodies, part) == has_body(factory.cars[..i], part) }
    invariant every part: Size {
      has_bit(engines, part) == has_engine(factory.cars[..i], part)
    }

    invariant every part: Size { has_bit(gone, part) == has_gone(factory.cars[..i], part) }

    bodies = with_bit(bodies, car.body)
    engines = with_bit(engines, car.engine)
    if car.has_left { gone = with_bit(gone, car.body) }
  }

  Fingerprint { turns: factory.turns, bodies, engines, gone }
}

pub spec fn Fingerprint.describes(self, factory: Factory) -> Bool {
  @turns == factory.turns and every part: Size {
    has_bit(@bodies, part) == has_body(factory.cars, part)
      and has_bit(@engines, part) == has_engine(factory.cars, part)
      and has_bit(@gone, part) == has_gone(factory.cars, part)
  }
}

spec fn has_bit(bits: u64, at: Size) -> Bool { at < 64 and ((bits >> at) & 1) == 1 }

fn with_bit(bits: u64, at: Size) -> u64 {
  claim every other: Size {
    has_bit(result, other) == (other == at or has_bit(bits, other))
  }

  bits | (1 << at)
}
