// The factory floor, painted from the ground up.
import ../art/camera { Point, standing_at }
import ../art/layout { belt_height, rail_height, sign_place, view_box }
import ../art/scene { Sprite, sprites }
import ../shift
import ./conveyors { Belt, Rail, RailShadow, Sign }
import ./figures { BodyFigure, EngineFigure, MountedEngine, Shadow }
import ./ground { Slab, Zones }

pub view Board() {
  live plan = shift.level.plan
  live shown = sprites(shift.play.factory)

  <svg class="board" viewBox={view_box(@plan)} role="img" aria-label="The factory floor">
    <Slab plan={@plan}/>
    for i, line in @plan.lines if line.deck == :overhead key i {
      <g class="line-{i}"><RailShadow line={line}/></g>
    }
    for i, line in @plan.lines if line.deck == :floor key i {
      <g class="line-{i}">
        <Belt line={line}/>
        <Sign line={i} place={sign_place(@plan, i).at_height(belt_height)}/>
      </g>
    }
    <Zones plan={@plan}/>
    for sprite in @shown if sprite.load is not :engine(_) {
      <g transform={standing_at(sprite.pose.place.at_height(belt_height))}>
        <Shadow heading={sprite.pose.heading}/>
      </g>
    }
    for sprite in @shown { <Part sprite={sprite}/> }
    for i, line in @plan.lines if line.deck == :overhead key i {
      <g class="line-{i}">
        <Rail line={line}/>
        <Sign line={i} place={sign_place(@plan, i).at_height(rail_height)}/>
      </g>
    }
  </svg>
}

view Part(sprite: Sprite) {
  heading = sprite.pose.heading

  <g class="part line-{sprite.seat.line}" transform={standing_at(sprite.pose.place)}>
    match sprite.load {
      :engine(engine) => {
        <title>{engine.label}</title>
        <EngineFigure engine={engine} heading={heading}/>
      }
      :body(body) => {
        <title>"{body.label} body"</title>
        <BodyFigure body={body} heading={heading}/>
        <Hanger above={sprite.pose.place.z}/>
      }
      :car(model) => {
        <title>{model.name()}</title>
        <BodyFigure body={model.body} heading={heading}/>
        <Hanger above={sprite.pose.place.z}/>
        <MountedEngine model={model} heading={heading}/>
      }
    }
  </g>
}

// The rod from the rail down to the roof of a body that's at some height.
view Hanger(above: F64) {
  roof = Point { x: 0.0, y: 0.0, z: 26.0 }.on_screen()
  rail = Point { x: 0.0, y: 0.0, z: rail_height - above }.on_screen()

  <line class="hanger" y1={roof.y} y2={rail.y}/>
}
