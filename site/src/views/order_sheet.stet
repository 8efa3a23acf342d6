// The clipboard beside the factory, with the orders and the count of moves.
import icons { Icon }
import ../rules/orders { Stage }
import ../rules/parts { Model, usual_model }
import ../saved
import ../shift
import ./figures { CarPortrait }

pub view OrderSheet() {
  // Whether a phone shows the orders' words under their pictures.
  var is_unfolded = false

  <aside class="sheet" aria-label="Order sheet">
    <dl>
      <div><dt>"Moves"</dt><dd class="moves">{shift.play.moves.size}</dd></div>
      <div><dt>"Par"</dt><dd class="par">{shift.level.par}</dd></div>
      if saved.scores.best.get(shift.level.id()) is some(best) {
        <div><dt>"Best"</dt><dd class="best">{best}</dd></div>
      }
    </dl>
    <div class="strip">
      <OrderList/>
      <button
        class="plain unfold"
        aria-label="Order names"
        aria-expanded={@is_unfolded}
        on.click={@is_unfolded = not @is_unfolded}
      >
        <Icon name={if @is_unfolded { icons.chevron_up } else { icons.chevron_down }}/>
      </button>
    </div>
    if @is_unfolded { <div class="names"><OrderList/></div> }
  </aside>
}

view OrderList() {
  <ul aria-label="Orders">
    for i, body in shift.level.plan.bodies key i {
      <Order
        model={shift.level.orders.model_for(body.kind)}
        stage={shift.level.orders.stage(shift.play.factory, i)}
      />
    }
  </ul>
}

view Order(model: Model, stage: Stage) {
  is_lost = stage is :stuck | :spoiled(_)
  is_special = model != usual_model(model.body)

  <li
    class="order"
    class.special={is_special}
    class.on-the-line={stage == :on_the_line}
    class.delivered={stage == :delivered}
    class.lost={is_lost}
  >
    <CarPortrait model={model}/>
    if is_special { <span class="rosette"><Icon name={icons.sparkle}/></span> }
    <div class="words">
      <strong>{model.name()}</strong>
      <small>
        match stage {
          :waiting => if is_special { "Special order" } else { "Waiting" }
          :on_the_line => "On the line"
          :stuck => "Stuck"
          :delivered => "Delivered"
          :spoiled(engine) => "Got the {engine.label}"
        }
      </small>
    </div>
    if stage == :delivered { <span class="stamp"><Icon name={icons.check}/></span> }
    if is_lost { <span class="stamp"><Icon name={icons.x}/></span> }
  </li>
}
