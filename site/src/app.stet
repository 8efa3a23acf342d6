import ./rules/parts { Body, Engine, Model }
import ./views/figures { CarPortrait }

view Page() {
  <main>
    <h1>"Body Meets Engine"</h1>
    for body in Body.all {
      <div class="row">
        for i, engine in Engine.all key i {
          model = Model { body, engine }
          <figure style.width="200px">
            <CarPortrait model={model} heading={F64(i) * 1.5708}/>
            <figcaption>{model.name()}</figcaption>
          </figure>
        }
      </div>
    }
  </main>
}
