// The card that comes up when the last car has left.
import icons { Icon }
import ../rules/campaign { level_after }
import ../rules/play { Win }
import ../shift
import ./figures { CarPortrait }
import ./stars { Stars }

table headline(stars: Int) -> Str {
  3    => "Flawless shift!"
  2    => "Good work!"
  else => "Orders filled"
}

pub view Result(win: Win, on.browse) {
  live level = win.play.level.value
  live moves = win.play.moves.size
  live stars = @level.stars_for(@moves)

  <section class="result" aria-label="Result">
    <div class="parade">
      for i, body in @level.plan.bodies key i {
        <span style.animation-delay="{i * 90}ms">
          <CarPortrait model={@level.orders.model_for(body.kind)}/>
        </span>
      }
    </div>
    <h2>{headline(@stars)}</h2>
    <div class="score"><Stars count={@stars}/></div>
    <p>
      "{@moves.with_noun("move", "moves")}. "
      match @stars {
        3 => "It can't be done in fewer."
        2 => "Three stars take {@level.par}."
        else => "Two stars take {@level.two_star_limit()}, and three take {@level.par}."
      }
    </p>
    <div class="choices">
      <button on.click={shift.start_over()}>"Play again"</button>
      if level_after(@level) is some(next) {
        <button class="primary" autofocus on.click={shift.choose(next)}>
          "Next level"<Icon name={icons.arrow_right}/>
        </button>
      } else {
        <button class="primary" autofocus on.click={on.browse()}>"Choose a level"</button>
      }
    </div>
  </section>
}
