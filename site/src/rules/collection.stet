// The showroom's collection: every kind of car that has ever left the factory, wanted or not.
import json { Json }
import ./factory { Car, Factory }
import ./parts { Model }

pub data Collection { models: List<Model> = [] }
Collection is Json

// The kinds of car that have left this factory and aren't in the collection yet.
pub fn Collection.missing_from(self, factory: Factory) -> List<Model> {
  claim every model: Model {
    result.has(model) == (not @models.has(model) and has_left(factory, factory.cars, model))
  }

  var found = Set<Model>()
  for i, car in factory.cars {
    invariant every model: Model {
      found.has(model) == (not @models.has(model) and has_left(factory, factory.cars[..i], model))
    }

    if car.has_left and not @models.has(factory.model_of(car)) {
      _ = found.add(factory.model_of(car))
    }
  }

  found.keys()
}

spec fn has_left(factory: Factory, cars: [Car], model: Model) -> Bool {
  any car in cars { car.has_left and factory.model_of(car) == model }
}

pub fn Collection.add(edit self, model: Model) {
  claim every other: Model {
    @models.has(other) == (other == model or old @models.has(other))
  }

  // The showroom's count is the size of this list.
  claim @models.size == old @models.size + if old @models.has(model) { 0 } else { 1 }

  if not @models.has(model) { @models.push(model) }
}
