// The slab that the factory stands on, and the markings that are painted on it.
import ../art/camera { Point, lying_at, outline }
import ../art/layout { belt_height, center_of, floor_bounds, half_square, slab_depth, square_size }
import ../rules/plan { Plan, Zone }

pub view Slab(plan: Plan) {
  bounds = floor_bounds(plan)
  corners = bounds.corners()

  <defs>
    <pattern
      id="tiles"
      x={-half_square}
      y={-half_square}
      width={square_size}
      height={square_size}
      patternUnits="userSpaceOnUse"
    >
      <rect class="tile" width={square_size} height={square_size}/>
    </pattern>
  </defs>
  for side in 1..=2 {
    (from, to) = (corners[side], corners[side + 1])
    edge = [from, to, to.at_height(-slab_depth), from.at_height(-slab_depth)]
    <polygon class={if side == 1 { "east-edge" } else { "south-edge" }} points={outline(edge)}/>
  }
  <rect
    class="concrete"
    transform={lying_at(0.0)}
    x={bounds.left}
    y={bounds.top}
    width={bounds.width}
    height={bounds.height}
  />
}

// A colored plate for each square where a rail runs over a belt.
pub view Zones(plan: Plan) {
  <g class="zones" transform={lying_at(belt_height)}>
    for i, (cell, zone) in plan.zones() key i {
      <Plate zone={zone} at={center_of(cell)}/>
    }
  </g>
}

pub view Plate(zone: Zone, at: Point) {
  <g class="zone {zone.name}" transform="translate({at.x} {at.y})">
    <rect x="-39" y="-39" width="78" height="78" rx="12"/>
    match zone {
      :exit => <text y="9">"EXIT"</text>
      :trap => <path d="M-16 -16L16 16M16 -16L-16 16"/>
      :stretch => <path d="M0 -15L13 -7.5V7.5L0 15L-13 7.5V-7.5Z"/>
    }
  </g>
}
