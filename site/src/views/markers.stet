// Badges that float over a square: where a move would bolt a car, and where one has jammed.
import ../art/camera { lying_at, standing_at }
import ../art/layout { belt_height, center_of }
import ../rules/highlights { Mark }
import ../rules/plan { Cell }

const badge_height = 135.0

pub view Ring(cell: Cell, mark: Mark) {
  <g class="ring {mark.name}" transform="{standing_at(center_of(cell))} {lying_at(belt_height)}">
    <circle r="50"/>
  </g>
}

pub view Badge(cell: Cell, mark: Mark) {
  <g class="pin {mark.name}" transform={standing_at(center_of(cell).at_height(badge_height))}>
    <path class="drop" d="M0 26L-12 12A17 17 0 1 1 12 12Z"/>
    match mark {
      :sound => <path d="M-8 0L-2 6L8 -6"/>
      :unsound => <path d="M-6 -6L6 6M6 -6L-6 6"/>
      :torn => <path d="M0 -9V2M0 9V9.1"/>
    }
  </g>
}
