// A level's button, with a map of its loops and the stars that it has earned.
import ../art/layout { floor_bounds, track }
import ../rules/level { Level }
import ../rules/plan { Plan }
import ../saved
import ./stars { Stars }

// `level` is none until it has been dealt or checked, and `status` then shows in place of its par.
pub view Tile(name: Str, caption: Str, level: Level?, status: Str = "", is_open: Bool, on.choose) {
  live stars = level.map(it => saved.scores.stars(it))

  <button
    class="plain tile"
    aria-label={name}
    aria-description={@stars.map(count => "{count} of 3 stars")}
    aria-current={if is_open { "true" }}
    on.click={on.choose()}
  >
    if level is some(it) { <Sketch plan={it.plan}/> } else { <span class="sketch"></span> }
    <strong dir="auto">{caption}</strong>
    <Stars count={@stars else 0}/>
    <small>
      match level {
        some(it) if saved.scores.best.get(it.id()) is some(best) => "Best {best}, par {it.par}"
        some(it) => "Par {it.par}"
        none => "{status}"
      }
    </small>
  </button>
}

view Sketch(plan: Plan) {
  box = floor_bounds(plan)

  <svg class="sketch" viewBox="{box.left} {box.top} {box.width} {box.height}" aria-hidden="true">
    for i, line in plan.lines if line.deck == :floor key i {
      <path class="floor line-{i}" d={track(line)}/>
    }
    for i, line in plan.lines if line.deck == :overhead key i {
      <path class="line-{i}" d={track(line)}/>
    }
  </svg>
}
