// The showroom's collection: every kind of car that has ever left the factory, wanted or not.
import json { Json }
import ./factory { Factory }
import ./parts { Model }

pub data Collection { models: List<Model> = [] }
Collection is Json

// The kinds of car that have left this factory and aren't in the collection yet.
pub fn Collection.missing_from(self, factory: Factory) -> List<Model> {
  var found = Set<Model>()
  for car in factory.cars {
    if car.has_left and not @models.has(factory.model_of(car)) {
      _ = found.add(factory.model_of(car))
    }
  }

  found.keys()
}

pub fn Collection.add(edit self, model: Model) {
  if not @models.has(model) { @models.push(model) }
}
