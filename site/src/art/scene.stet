// Turns a factory into the list of things to draw.
import ../rules/factory { Factory }
import ../rules/parts { Body, Engine, Model }
import ../rules/plan { Seat }
import ./camera { toward_camera }
import ./layout { Pose, belt_height, hanging_height, pose_on }

pub type Load = body(Body) | engine(Engine) | car(Model)

// A car is known by its body's seat.
pub data Sprite { key seat: Seat, load: Load, pose: Pose }

// Everything that's still in the factory, in the order to paint it.
pub fn sprites(factory: Factory) -> List<Sprite> {
  var found = List<Sprite>()
  for i, engine in factory.plan.engines {
    if factory.cars.any(car => car.engine == i) { continue }
    pose = pose_of(factory, engine.seat, belt_height)
    found.push(Sprite { seat: engine.seat, load: :engine(engine.kind), pose })
  }

  for i, body in factory.plan.bodies {
    seat = body.seat
    match factory.cars.first_where(car => car.body == i) {
      none => found.push(Sprite {
        seat,
        load: :body(body.kind),
        pose: pose_of(factory, seat, hanging_height),
      })
      some(car) if car.has_left => {}
      some(car) => found.push(Sprite {
        seat,
        load: :car(factory.model_of(car)),
        pose: pose_of(factory, seat, belt_height),
      })
    }
  }

  found.sort_by(sprite => sprite.pose.place.dot(toward_camera).to_int_clamped())
  found
}

fn pose_of(factory: Factory, seat: Seat, height: F64) -> Pose {
  pose = pose_on(factory.plan.lines[seat.line], factory.stop_of(seat), 0.0)
  Pose { ..pose, place: pose.place.at_height(height) }
}
