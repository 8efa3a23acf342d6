// The factory floor, painted from the ground up.
import ../art/scene { at_rest }
import ../art/signs { signposts, view_box }
import ../motion
import ../rules/highlights { is_highlighted }
import ../shift
import ./conveyors { Belt, Rail, RailShadow, Sign, SignArm }
import ./ground { Slab, Zones }
import ./markers { Badge, Ring }
import ./part { Part, PartShadow }

live plan = shift.level.plan
live posts = signposts(@plan)

// The longest is painted first, since a belt that's inside it may have its letter's arm across it.
live belts = List<Size>
  .filled_by(@plan.lines.size, i => i)
  .filter(i => @plan.lines[i].deck == :floor)
  .sorted_by(i => -Int(@plan.lines[i].stops.size))

live frame = motion.frame else at_rest(shift.play.factory)
live sprites = @frame.sprites()
live previewed = if motion.frame is none { shift.pointed_at } else { none }
live marks = highlights.marks(shift.play.factory, shift.level.orders, shift.refused, @previewed)

pub view Board() {
  <svg class="board" viewBox={view_box(@plan, @posts)} role="img" aria-label="The factory floor">
    <Slab plan={@plan}/>
    for i, line in @plan.lines if line.deck == :overhead key i {
      <g class="line-{i}"><RailShadow line={line}/></g>
    }
    for i in @belts {
      <Handle line={i}>
        <SignArm post={@posts[i]}/>
        <Belt line={@plan.lines[i]} travel={@frame.travel(i)} is_lit={shift.would_move.has(i)}/>
      </Handle>
    }
    <Zones plan={@plan}/>
    for i, (cell, mark) in @marks key i { <Ring cell={cell} mark={mark}/> }
    for sprite in @sprites if sprite.load is not :engine(_) { <PartShadow sprite={sprite}/> }
    for sprite in @sprites {
      <Handle line={sprite.seat.line}>
        <Part
          sprite={sprite}
          is_torn={is_highlighted(shift.play.factory, shift.refused, sprite.seat)}
        />
      </Handle>
    }
    for i, line in @plan.lines if line.deck == :overhead key i {
      <Handle line={i}>
        <SignArm post={@posts[i]}/>
        <Rail line={line} travel={@frame.travel(i)} is_lit={shift.would_move.has(i)}/>
      </Handle>
    }
    for i, post in @posts key i {
      <Handle line={i}><Sign line={i} at={post.disc}/></Handle>
    }
    for i, (cell, mark) in @marks key i { <Badge cell={cell} mark={mark}/> }
  </svg>
}

// Makes a drawing advance its loop. The desk has the same controls for the keyboard.
view Handle(line: Size, children: view()) {
  <g
    class="handle line-{line}"
    role="presentation"
    on.click={shift.advance(line)}
    on.pointerenter={shift.point_at(:pointer, line)}
    on.pointerleave={shift.point_at(:pointer, none)}
  >
    children()
  </g>
}
