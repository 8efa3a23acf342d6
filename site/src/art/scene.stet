// Turns one instant of a move into the list of things to draw. The loops travel first, then new
// cars are bolted together, and then finished ones leave.
import ../rules/factory { Car, Factory }
import ../rules/parts { Load }
import ../rules/plan { Seat }
import ./camera { toward_camera }
import ./layout { Pose, belt_height, hanging_height, pose_on }

// When each stage of a move ends, in milliseconds.
pub const travel_ends = 240.0
pub const bolting_ends = 460.0
pub const leaving_ends = 900.0

// `time` is how far the move from one position to the next has got.
pub data Frame { from: Factory, to: Factory, time: F64 }

// A car is known by its body's seat. `fit` goes from 0 to 1 as it's bolted, and `departure` as it
// leaves.
pub data Sprite { key seat: Seat, load: Load, pose: Pose, fit: F64 = 0.0, departure: F64 = 0.0 }

pub fn at_rest(factory: Factory) -> Frame { Frame { from: factory, to: factory, time: 0.0 } }

// How long the whole move takes.
pub fn Frame.length(self) -> F64 {
  if @to.cars.count(car => car.has_left) > @from.cars.count(car => car.has_left) {
    return leaving_ends
  }

  if @to.cars.size > @from.cars.size { bolting_ends } else { travel_ends }
}

// How far a loop has gone toward its next stop, from 0 to 1.
pub fn Frame.travel(self, line: Size) -> F64 {
  if @from.turns[line] == @to.turns[line] { 0.0 } else { @progress(0.0, travel_ends) }
}

// Everything that's in the factory, in the order to paint it.
pub fn Frame.sprites(self) -> List<Sprite> {
  cars = if @time < travel_ends { @from.cars } else { @to.cars }
  var found = List<Sprite>()
  for i, engine in @to.plan.engines {
    if cars.any(car => car.engine == i) { continue }
    pose = @pose_of(engine.seat, belt_height)
    found.push(Sprite { seat: engine.seat, load: :engine(engine.kind), pose })
  }

  for i, body in @to.plan.bodies {
    if cars.any(car => car.body == i) { continue }
    pose = @pose_of(body.seat, hanging_height)
    found.push(Sprite { seat: body.seat, load: :body(body.kind), pose })
  }

  found.append(cars.filter_map(car => @car_sprite(car)))
  found.sort_by(sprite => sprite.pose.place.dot(toward_camera).to_int_clamped())
  found
}

fn Frame.car_sprite(self, car: Car) -> Sprite? {
  earlier = @from.cars.first_where(other => other.body == car.body)
  if earlier?.has_left == true { return none }
  fit = if earlier is none { @progress(travel_ends, bolting_ends) } else { 1.0 }
  departure = if car.has_left { @progress(bolting_ends, leaving_ends) } else { 0.0 }
  seat = @to.plan.bodies[car.body].seat
  pose = @pose_of(seat, hanging_height + (belt_height - hanging_height) * fit)
  Sprite { seat, load: :car(@to.model_of(car)), pose, fit, departure }
}

fn Frame.pose_of(self, seat: Seat, height: F64) -> Pose {
  pose = pose_on(@from.plan.lines[seat.line], @from.stop_of(seat), @travel(seat.line))
  Pose { ..pose, place: pose.place.at_height(height) }
}

// How much of a stage has passed, with a gentle start and stop.
fn Frame.progress(self, start: F64, end: F64) -> F64 {
  part = ((@time - start) / (end - start)).clamp(0.0, 1.0)
  part * part * (3.0 - 2.0 * part)
}
