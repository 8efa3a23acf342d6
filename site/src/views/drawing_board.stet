// The Workshop's plan, seen from above. It's a drawing, with a button over each square.
import ../art/camera { Pixel }
import ../art/layout { center_of, half_square, square_size }
import ../bench
import ../draft
import ../rules/blueprint { Square, cell_of, columns, rows, square_at, square_count }
import ../rules/plan { Cell, Zone, line_name }
import ./conveyors { BeltTop, RailTop, Sign }
import ./figures { PartFigure }
import ./ground { Plate }

// How far a loop's letter is from the middle of its corner square, which leaves that to a part.
const letter_offset = 36.0

// The origin is the middle of the first square.
const view_box =
  "{-half_square} {-half_square} {F64(columns) * square_size} {F64(rows) * square_size}"

live blueprint = draft.design.blueprint
live plan = @blueprint.plan()
live zones = @plan.zones()

pub view DrawingBoard() {
  // The one square that Tab stops at.
  var cursor: Square = 0
  var pointed_at: Square = 0
  var pressed: Square? = none

  fn press_key(key: KeyEvent) {
    var cell = cell_of(@cursor)
    match key.key {
      "ArrowLeft" => cell.x = max(cell.x - 1, 0)
      "ArrowRight" => cell.x = min(cell.x + 1, columns - 1)
      "ArrowUp" => cell.y = max(cell.y - 1, 0)
      "ArrowDown" => cell.y = min(cell.y + 1, rows - 1)
      "Delete" | "Backspace" => bench.make(:erase(@cursor))
      "Escape" if bench.corner is not none => bench.reset()
      else => return
    }

    key.prevent_default()
    Window.focus("square-{cell.x + 1}-{cell.y + 1}")
  }

  <div class="drawing-board">
    <svg viewBox={view_box} aria-hidden="true">
      <Drawing/>
      if bench.tool is :track(_)
          and [bench.corner, @pressed].filter_map(it => it).first() is some(first) {
        <Outline from={first} to={@pointed_at}/>
      }
    </svg>
    <div
      class="squares"
      role="group"
      aria-label="The plan. Arrow keys choose a square."
      on.keydown={press_key(event)}
      on.pointerleave={@pressed = none}
    >
      for square in 0..square_count {
        cell = cell_of(square)
        <button
          id="square-{cell.x + 1}-{cell.y + 1}"
          class="plain square"
          aria-label={description_of(square)}
          tabindex={if square == @cursor { 0 } else { -1 }}
          on.click={bench.use_on(square)}
          on.focus={
            @cursor = square
            @pointed_at = square
          }
          on.pointerenter={@pointed_at = square}
          on.pointerdown={if event.button == 0 and not event.touch { @pressed = square }}
          on.pointerup={
            if @pressed.take() is some(from) and from != square { bench.drag(from, square) }
          }
        ></button>
      }
    </div>
  </div>
}

view Drawing() {
  for square in 0..square_count {
    at = center_of(cell_of(square))
    <rect
      class="slab"
      x={at.x - half_square}
      y={at.y - half_square}
      width={square_size}
      height={square_size}
    />
  }
  for x in 0..columns {
    <text x={F64(x) * square_size} y={-half_square - 10.0}>{x + 1}</text>
  }
  for y in 0..rows {
    <text x={-half_square - 16.0} y={F64(y) * square_size + 7.0}>{y + 1}</text>
  }
  for i, line in @plan.lines if line.deck == :floor key i {
    <g class="line-{i}"><BeltTop line={line}/></g>
  }
  for i, line in @plan.lines if line.deck == :overhead key i {
    <g class="line-{i}"><RailTop line={line}/></g>
  }

  // From above, a rail would strike through a plate's markings.
  <g class="plates">
    for i, (cell, zone) in @zones key i { <Plate zone={zone} at={center_of(cell)}/> }
  </g>
  for square, held in @blueprint.parts key square {
    part = held else continue
    at = center_of(cell_of(square))
    <g class="piece" transform="translate({at.x} {at.y + 12.0}) scale(0.9)">
      <PartFigure part={part}/>
    </g>
  }

  // A rail and a belt may go round the same squares, so their letters are at opposite corners.
  for i, it in @blueprint.loops key i {
    (corner, offset) = if it.deck == :overhead {
      (it.top_left, -letter_offset)
    } else {
      (it.bottom_right, letter_offset)
    }
    at = center_of(cell_of(corner))
    <g class="line-{i}"><Sign line={i} at={Pixel { x: at.x + offset, y: at.y + offset }}/></g>
  }
}

// The loop that would be made between two corners.
view Outline(from: Square, to: Square) {
  (a, b) = (center_of(cell_of(from)), center_of(cell_of(to)))

  <path class="outline" d="M{a.x} {a.y}H{b.x}V{b.y}H{a.x}Z"/>
  <circle class="anchor" cx={a.x} cy={a.y} r="18"/>
}

table zone_name(zone: Zone) -> Str {
  :stretch => "shared stretch"
  :exit    => "exit"
  :trap    => "dead end"
}

fn description_of(square: Square) -> Text {
  cell = cell_of(square)
  var words: List<Text> = ["Column {cell.x + 1}", "row {cell.y + 1}"]
  for i, it in @blueprint.loops {
    if it.visits(square) { words.push("{it.deck.label} {line_name(i)}") }
  }

  if @blueprint.parts[square] is some(part) { words.push(part.name()) }
  if @zones.first_where(it => it.0 == cell) is some((_, zone)) { words.push(zone_name(zone)) }
  words.join(", ")
}
