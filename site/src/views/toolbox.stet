// The Workshop's tools, of which one is in hand.
import icons { Icon }
import ../art/camera { Point }
import ../bench { Tool }
import ../rules/parts { Body, Engine }
import ./figures { PartFigure }
import ./ground { Plate }

const tools: List<Tool> = [Tool.track(:overhead), Tool.exit]
  + Body.all.map(body => Tool.part(:body(body)))
  + [Tool.track(:floor), Tool.eraser]
  + Engine.all.map(engine => Tool.part(:engine(engine)))

fn name_of(tool: Tool) -> Text {
  match tool {
    :track(deck) => deck.label
    :part(:body(body)) => body.label
    :part(:engine(engine)) => engine.label
    :exit => "Exit"
    :eraser => "Erase"
  }
}

pub fn instruction() -> Text {
  match bench.tool {
    :track(_) if bench.corner is not none => "Now choose the opposite corner."
    :track(deck) =>
      "Choose a corner for a new {deck.label.lower_ascii()}, and then the opposite one."
    :part(:body(body)) => "Choose a stop on a rail for the {body.label} body."
    :part(:engine(engine)) => "Choose a stop on a belt for the {engine.label}."
    :exit => "Choose where a rail is above a belt, to add an exit or take one away."
    :eraser => "Choose a part or an exit to take away."
  }
}

pub view Toolbox() {
  <div class="toolbox" role="radiogroup" aria-label="Tools">
    for i, tool in tools key i {
      <label class="tool">
        <input
          type="radio"
          name="tool"
          aria-label={name_of(tool)}
          checked={tool == bench.tool}
          on.change={bench.pick_up(tool)}
        />
        <Picture tool={tool}/>
        <small class.of-part={tool is :part(_)}>{name_of(tool)}</small>
      </label>
    }
  </div>
}

view Picture(tool: Tool) {
  if tool == :eraser {
    <Icon name={icons.eraser}/>
  } else {
    <svg viewBox="-50 -42 100 84" aria-hidden="true">
      match tool {
        :part(
          part
        ) => <g transform="translate(0 16) scale({if part is :body(_) { 1.05 } else { 1.4 }})">
          <PartFigure part={part}/>
        </g>
        :track(:overhead) => <rect class="track line-0" x="-36" y="-27" width="72" height="54"/>
        :track(:floor) => {
          <rect class="track wide line-1" x="-33" y="-24" width="66" height="48"/>
          <rect class="track tread" x="-33" y="-24" width="66" height="48"/>
        }
        else => <Plate zone={:exit} at={Point { x: 0.0, y: 0.0 }}/>
      }
    </svg>
  }
}
