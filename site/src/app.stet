import icons { Icon }
import ./motion
import ./shift
import ./views/board { Board }
import ./views/desk { Desk }
import ./views/level_picker { LevelPicker }
import ./views/order_sheet { OrderSheet }
import ./views/result { Result }

type Overlay = levels

var overlay: Overlay? = none

view Page() {
  <div class="app dark">
    <header class="masthead">
      <h1>"Body " <span>"Meets"</span> " Engine"</h1>
      <nav>
        <button class="ghost" aria-label="Levels" on.click={@overlay = :levels}>
          <Icon name={icons.layout_grid}/><span class="wide-only">"Levels"</span>
        </button>
      </nav>
    </header>
    <main>
      <hgroup class="briefing">
        <h2>{shift.level.name}</h2>
        <p>{shift.level.note}</p>
      </hgroup>
      <div class="stage">
        <Board key={shift.level.name}/>
        if shift.is_won and motion.frame is none { <Result on.browse={@overlay = :levels}/> }
      </div>
      <OrderSheet/>
      <Desk/>
    </main>
    match @overlay {
      some(:levels) => <LevelPicker on.close={@overlay = none}/>
      none => {}
    }
  </div>
}
