// A body, an engine or a car, where it is on the line.
import math { tau }
import ../art/camera { Point, lying_at, standing_at }
import ../art/layout { belt_height, rail_height }
import ../art/scene { Sprite }
import ./figures { BodyFigure, EngineFigure, MountedEngine, Shadow }

const roof_height = 26.0
const departure_lift = 130.0
const spark_count = 10

pub view Part(sprite: Sprite, is_torn: Bool) {
  // A finished car is lifted out, with a twirl.
  live heading = sprite.pose.heading + sprite.departure * tau / 2.0
  place = sprite.pose.place.at_height(sprite.pose.place.z + sprite.departure * departure_lift)

  <g
    class="part"
    class.torn={is_torn}
    data-name={sprite.load.name()}
    transform={standing_at(place)}
    opacity={1.0 - sprite.departure.powi(3)}
  >
    <title>{sprite.load.name()}</title>
    match sprite.load {
      :engine(engine) => <EngineFigure engine={engine} heading={@heading}/>
      :body(body) => {
        <BodyFigure body={body} heading={@heading}/>
        <Hanger above={place.z}/>
      }
      :car(model) => {
        <BodyFigure body={model.body} heading={@heading}/>
        if sprite.departure == 0.0 { <Hanger above={place.z}/> }
        <MountedEngine model={model} heading={@heading} fit={sprite.fit}/>
        if sprite.fit < 1.0 { <Sparks spread={sprite.fit}/> }
      }
    }
  </g>
}

pub view PartShadow(sprite: Sprite) {
  <g
    transform={standing_at(sprite.pose.place.at_height(belt_height))}
    opacity={1.0 - sprite.departure}
  >
    <Shadow heading={sprite.pose.heading}/>
  </g>
}

// The rod from the rail down to the roof of a body that's at some height.
view Hanger(above: F64) {
  roof = Point { x: 0.0, y: 0.0, z: roof_height }.on_screen()
  rail = Point { x: 0.0, y: 0.0, z: rail_height - above }.on_screen()

  <line class="hanger" y1={roof.y} y2={rail.y}/>
}

view Sparks(spread: F64) {
  <g class="sparks" transform={lying_at(10.0)}>
    for i in 0..spark_count {
      <line
        x1={25.0 + 55.0 * spread}
        x2={45.0 + 35.0 * spread}
        transform="rotate({i * 360 / spark_count})"
      />
    }
  </g>
}
