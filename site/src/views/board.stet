// The factory floor, painted from the ground up.
import ../art/layout { belt_height, rail_height, sign_place, view_box }
import ../art/scene { at_rest }
import ../motion
import ../shift
import ./conveyors { Belt, Rail, RailShadow, Sign }
import ./ground { Slab, Zones }
import ./part { Part, PartShadow }

pub view Board() {
  live plan = shift.level.plan
  live frame = motion.frame else at_rest(shift.play.factory)
  live shown = @frame.sprites()

  <svg class="board" viewBox={view_box(@plan)} role="img" aria-label="The factory floor">
    <Slab plan={@plan}/>
    for i, line in @plan.lines if line.deck == :overhead key i {
      <g class="line-{i}"><RailShadow line={line}/></g>
    }
    for i, line in @plan.lines if line.deck == :floor key i {
      <g class="line-{i}">
        <Belt line={line} travel={@frame.travel(i)}/>
        <Sign line={i} place={sign_place(@plan, i).at_height(belt_height)}/>
      </g>
    }
    <Zones plan={@plan}/>
    for sprite in @shown if sprite.load is not :engine(_) { <PartShadow sprite={sprite}/> }
    for sprite in @shown { <Part sprite={sprite}/> }
    for i, line in @plan.lines if line.deck == :overhead key i {
      <g class="line-{i}">
        <Rail line={line} travel={@frame.travel(i)}/>
        <Sign line={i} place={sign_place(@plan, i).at_height(rail_height)}/>
      </g>
    }
  </svg>
}
