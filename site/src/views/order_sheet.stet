// The clipboard beside the factory, with the orders and the count of moves.
import icons { Icon }
import ../rules/orders { Stage }
import ../rules/parts { Model, usual_model }
import ../saved
import ../shift
import ./figures { CarPortrait }

pub view OrderSheet() {
  <aside class="sheet" aria-label="Order sheet">
    <dl>
      <div><dt>"Moves"</dt><dd class="moves">{shift.play.moves.size}</dd></div>
      <div><dt>"Par"</dt><dd class="par">{shift.level.par}</dd></div>
      if saved.scores.best.get(shift.level.name) is some(best) {
        <div><dt>"Best"</dt><dd class="best">{best}</dd></div>
      }
    </dl>
    <ul aria-label="Orders">
      for i, body in shift.level.plan.bodies key i {
        <Order
          model={shift.level.orders.model_for(body.kind)}
          stage={shift.level.orders.stage(shift.play.factory, i)}
        />
      }
    </ul>
  </aside>
}

view Order(model: Model, stage: Stage) {
  is_lost = stage is :stuck | :spoiled(_)

  <li
    class="order"
    class.special={model != usual_model(model.body)}
    class.on-the-line={stage == :on_the_line}
    class.delivered={stage == :delivered}
    class.lost={is_lost}
  >
    <CarPortrait model={model}/>
    <div class="words">
      <strong>{model.name()}</strong>
      <small>
        match stage {
          :waiting => if model == usual_model(model.body) { "Waiting" } else { "Special order" }
          :on_the_line => "On the line"
          :stuck => "Stuck"
          :delivered => "Delivered"
          :spoiled(engine) => "Got the {engine.label}"
        }
      </small>
    </div>
    if stage == :delivered { <span class="stamp"><Icon name={icons.check}/></span> }
    if is_lost { <span class="stamp"><Icon name={icons.x}/></span> }
  </li>
}
