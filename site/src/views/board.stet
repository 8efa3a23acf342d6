// The factory floor, painted from the ground up.
import ../art/layout { belt_height, rail_height, sign_place, view_box }
import ../art/scene { at_rest }
import ../motion
import ../rules/forecast { joinings }
import ../rules/plan { Cell }
import ../shift
import ./conveyors { Belt, Rail, RailShadow, Sign }
import ./ground { Slab, Zones }
import ./markers { Badge, Mark, Ring }
import ./part { Part, PartShadow }

live plan = shift.level.plan
live frame = motion.frame else at_rest(shift.play.factory)
live sprites = @frame.sprites()
live torn_seats = shift.torn.map(car => @plan.bodies[car.body].seat)
live marks = marks_to_show()

fn marks_to_show() -> List<(Cell, Mark)> {
  factory = shift.play.factory
  var found = @torn_seats.map(seat => (factory.cell_of(seat), Mark.torn))
  if shift.pointed_at is some(line) and motion.frame is none {
    for joining in joinings(factory, shift.level.orders, line) {
      found.push((joining.cell, if joining.is_sound { Mark.sound } else { Mark.unsound }))
    }
  }

  found
}

pub view Board() {
  <svg class="board" viewBox={view_box(@plan)} role="img" aria-label="The factory floor">
    <Slab plan={@plan}/>
    for i, line in @plan.lines if line.deck == :overhead key i {
      <g class="line-{i}"><RailShadow line={line}/></g>
    }
    for i, line in @plan.lines if line.deck == :floor key i {
      <Handle line={i}>
        <Belt line={line} travel={@frame.travel(i)} is_lit={shift.would_move.has(i)}/>
        <Sign line={i} place={sign_place(@plan, i).at_height(belt_height)}/>
      </Handle>
    }
    <Zones plan={@plan}/>
    for i, (cell, mark) in @marks key i { <Ring cell={cell} mark={mark}/> }
    for sprite in @sprites if sprite.load is not :engine(_) { <PartShadow sprite={sprite}/> }
    for sprite in @sprites {
      <Handle line={sprite.seat.line}>
        <Part sprite={sprite} is_torn={@torn_seats.has(sprite.seat)}/>
      </Handle>
    }
    for i, line in @plan.lines if line.deck == :overhead key i {
      <Handle line={i}>
        <Rail line={line} travel={@frame.travel(i)} is_lit={shift.would_move.has(i)}/>
        <Sign line={i} place={sign_place(@plan, i).at_height(rail_height)}/>
      </Handle>
    }
    for i, (cell, mark) in @marks key i { <Badge cell={cell} mark={mark}/> }
  </svg>
}

// Makes a drawing advance its loop. The desk has the same controls for the keyboard.
view Handle(line: Size, children: view()) {
  <g
    class="handle line-{line}"
    role="presentation"
    on.click={shift.advance(line)}
    on.pointerenter={shift.point_at(line)}
    on.pointerleave={shift.point_at(none)}
  >
    children()
  </g>
}
