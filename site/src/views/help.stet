// The rules, in a player's words.
import widgets/shortcuts
import ../commands
import ../rules/parts { Model }
import ./figures { BodyFigure, CarPortrait, EngineFigure, brochure_heading }
import ./panel { Panel }

pub view Help(on.close) {
  <Panel title="How to play" on.close={on.close()}>
    <ol class="steps">
      <li>
        <svg viewBox="-80 -58 160 90" aria-hidden="true">
          <g transform="translate(-28 -10)">
            <BodyFigure body={:limousine} heading={brochure_heading}/>
          </g>
          <g transform="translate(44 12)">
            <EngineFigure engine={:v12} heading={brochure_heading}/>
          </g>
        </svg>
        <h3>"Advance a loop"</h3>
        <p>
          "Bodies hang from rails, and engines ride on belts. Press a loop's button, or click the loop, to move it one stop. Loops only go forward."
        </p>
      </li>
      <li>
        <CarPortrait model={Model { body: :limousine, engine: :v12 }}/>
        <h3>"Drive the car out"</h3>
        <p>
          "A body that stops above an engine is bolted to it. The car then couples its two loops, so that a move drives both until it reaches an exit."
        </p>
      </li>
      <li>
        <CarPortrait model={Model { body: :limousine, engine: :diesel }}/>
        <h3>"Don't build this"</h3>
        <p>
          "Any body fits any engine. Build just what's on the order sheet, in as few moves as you can. Par is the fewest possible."
        </p>
      </li>
    </ol>
    <div class="reference">
      <ul class="legend">
        <li><span class="stretch"></span>"A shared stretch, which leads to an exit."</li>
        <li>
          <span class="exit"></span>"An exit. Finished cars leave here, and loose parts pass by."
        </li>
        <li>
          <span class="trap"></span>
          "A dead end, where the loops part before an exit. If a move would pull a car apart, nothing moves."
        </li>
      </ul>
      <shortcuts.Sheet class="keys wide-only" commands={commands.commands}/>
    </div>
  </Panel>
}
