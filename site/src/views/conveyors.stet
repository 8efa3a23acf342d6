// The belts on the floor and the rails overhead.
import ../art/camera { Pixel, lying_at }
import ../art/layout { belt_height, pose_on, rail_height, track }
import ../art/signs { Signpost }
import ../rules/plan { Line, line_name }

pub view Belt(line: Line, travel: F64, is_lit: Bool) {
  <path class="belt-side" transform={lying_at(0.0)} d={track(line)}/>
  <g class.lit={is_lit} transform={lying_at(belt_height)}><BeltTop line={line} travel={travel}/></g>
}

// As it looks from above.
pub view BeltTop(line: Line, travel: F64 = 0.0) {
  <path class="belt-edge" d={track(line)}/>
  <path class="belt" d={track(line)}/>
  for stop in 0..line.stops.size {
    <circle class="pallet" r="21" transform={pose_on(line, stop, travel).flat()}/>
    <path class="chevron" d="M-5 -10L5 0L-5 10" transform={pose_on(line, stop, 0.5).flat()}/>
  }
}

// Shows which squares a rail passes over.
pub view RailShadow(line: Line) {
  <g class="rail-shadow" transform={lying_at(belt_height)}>
    <path d={track(line)}/>
    for stop in 0..line.stops.size {
      <circle r="15" transform={pose_on(line, stop, 0.0).flat()}/>
    }
  </g>
}

pub view Rail(line: Line, travel: F64, is_lit: Bool) {
  <path class="rail-side" transform={lying_at(rail_height - 4.0)} d={track(line)}/>
  <g class.lit={is_lit} transform={lying_at(rail_height)}><RailTop line={line} travel={travel}/></g>
}

pub view RailTop(line: Line, travel: F64 = 0.0) {
  <path class="grip" d={track(line)}/>
  <path class="rail-edge" d={track(line)}/>
  <path class="rail" d={track(line)}/>
  for stop in 0..line.stops.size {
    <path
      class="pointer"
      d="M-11 -10L13 0L-11 10L-4 0Z"
      transform={pose_on(line, stop, 0.5).flat()}
    />
    <circle class="trolley" r="6" transform={pose_on(line, stop, travel).flat()}/>
  }
}

// It's painted before its loop, and so seems to grow out of the loop's edge.
pub view SignArm(post: Signpost) {
  path = "M{post.foot.x.to_fixed(1)} {post.foot.y.to_fixed(1)}L{post.disc.x.to_fixed(1)} {post.disc.y.to_fixed(1)}"

  <path class="arm-edge" d={path}/>
  <path class="arm" d={path}/>
}

pub view Sign(line: Size, at: Pixel) {
  <g class="sign" transform="translate({at.x.to_fixed(1)} {at.y.to_fixed(1)})">
    <circle r="16"/>
    <text y="7">{line_name(line)}</text>
  </g>
}
