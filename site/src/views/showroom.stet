// Every body with every engine. Those that the player has built can be put on the turntable.
import ../reviews { review }
import ../rules/parts { Body, Engine, Model }
import ../saved
import ./figures { CarPortrait, brochure_heading }
import ./panel { Panel }

const radians_per_millisecond = 0.0007

pub view Showroom(on.close) {
  var chosen: Model? = none
  live built = saved.collection.models
  live shown = if @chosen is none { @built.last() } else { @chosen }

  <Panel
    title="Showroom"
    detail="{@built.size} of {Body.all.size * Engine.all.size} built"
    on.close={on.close()}
  >
    <div class="showroom">
      <div class="exhibit">
        if @shown is some(model) {
          <Turntable model={model}/>
          <h3>{model.name()}</h3>
          <blockquote>"“{review(model.body, model.engine)}”"</blockquote>
        }
        <p>"Every car that leaves the factory ends up here, even the ones that nobody ordered."</p>
      </div>
      <div class="bays">
        for body in Body.all {
          for engine in Engine.all {
            model = Model { body, engine }
            <button
              class="plain bay"
              aria-label={
                if @built.has(model) { model.name() } else { "{model.name()}, not built yet" }
              }
              aria-pressed={@shown == model}
              disabled={not @built.has(model)}
              on.click={@chosen = model}
            >
              <CarPortrait model={model}/>
            </button>
          }
        }
      </div>
    </div>
  </Panel>
}

view Turntable(model: Model) {
  var heading = brochure_heading

  task spin {
    if Window.matches_media("(prefers-reduced-motion: reduce)") { return }
    began = await Window.next_frame()
    loop {
      now = await Window.next_frame()
      @heading = brochure_heading + (now - began) * radians_per_millisecond
    }
  }

  <div class="turntable"><CarPortrait model={model} heading={@heading}/></div>
}
