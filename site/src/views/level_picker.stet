// The list of levels, with a map of each and the stars that it has earned.
import ../art/layout { floor_bounds, track }
import ../rules/campaign { chapters, levels }
import ../rules/level { Level }
import ../rules/plan { Plan }
import ../saved
import ../shift
import ./panel { Panel }
import ./stars { Stars }

pub view LevelPicker(on.close) {
  live earned = levels.sum(level => saved.scores.stars(level))

  fn choose(level: Level) {
    shift.begin(level)
    on.close()
  }

  <Panel title="Levels" detail="{@earned} of {levels.size * 3} stars" on.close={on.close()}>
    for chapter in chapters {
      <h3>{chapter.title}</h3>
      <div class="tiles">
        for level in chapter.levels { <Tile level={level} on.choose={choose(level)}/> }
      </div>
    }
  </Panel>
}

view Tile(level: Level, on.choose) {
  <button
    class="plain tile"
    aria-label={level.name}
    aria-description="{saved.scores.stars(level)} of 3 stars"
    aria-current={if level.name == shift.level.name { "true" }}
    on.click={on.choose()}
  >
    <Sketch plan={level.plan}/>
    <strong>{level.name}</strong>
    <Stars count={saved.scores.stars(level)}/>
    <small>
      if saved.scores.best.get(level.name) is some(best) {
        "Best {best}, par {level.par}"
      } else {
        "Par {level.par}"
      }
    </small>
  </button>
}

view Sketch(plan: Plan) {
  box = floor_bounds(plan)

  <svg class="sketch" viewBox="{box.left} {box.top} {box.width} {box.height}" aria-hidden="true">
    for i, line in plan.lines if line.deck == :floor key i {
      <path class="floor line-{i}" d={track(line)}/>
    }
    for i, line in plan.lines if line.deck == :overhead key i {
      <path class="line-{i}" d={track(line)}/>
    }
  </svg>
}
