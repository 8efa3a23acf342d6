import icons { Icon }
import widgets/dialog
import widgets/toasts
import ./commands
import ./floors
import ./motion
import ./overlay
import ./shift
import ./sound
import ./views/board { Board }
import ./views/desk { Desk }
import ./views/floor_in_words { FloorInWords }
import ./views/help { Help }
import ./views/level_picker { LevelPicker }
import ./views/opening { Opening }
import ./views/order_sheet { OrderSheet }
import ./views/result { Result }
import ./views/share { SharedLink }
import ./views/showroom { Showroom }
import ./views/workshop { Workshop }

var is_in_words = false

view Page() {
  // A dialog keeps its keys to itself only while it has the focus, which a disabled button loses.
  <div class="app dark" on.keydown={if overlay.shown is none { commands.press(event) }}>
    <header class="masthead">
      <h1>"Body " <span>"Meets"</span> " Engine"</h1>
      <nav>
        <NavButton label="Levels" icon={icons.layout_grid} on.press={overlay.show(:levels)}/>
        <NavButton label="Daily" icon={icons.calendar_days} on.press={shift.choose_daily()}/>
        <NavButton label="Workshop" icon={icons.pencil_ruler} on.press={overlay.show(:workshop)}/>
        <NavButton label="Showroom" icon={icons.car_front} on.press={overlay.show(:showroom)}/>
        <NavButton
          label="How to play"
          icon={icons.circle_question_mark}
          on.press={overlay.show(:help)}
        />
        <button
          class="ghost icon"
          aria-label="Sound"
          aria-pressed={sound.is_on}
          on.click={sound.toggle()}
        >
          <Icon name={if sound.is_on { icons.volume_2 } else { icons.volume_x }}/>
        </button>
      </nav>
    </header>
    <main
      class.in-words={@is_in_words}
      class.keeps-desk={shift.level.is_homemade() and not shift.is_won}
      class.standing-in={floors.being_checked is some(:last_visit(_))}
    >
      <hgroup class="briefing">
        <h2><bdi>{shift.briefing.name}</bdi></h2>
        <p><bdi>{shift.briefing.subtitle}</bdi></p>
      </hgroup>
      <div class="stage">
        <Board key={shift.level.id()}/>
        if shift.win is some(win) and motion.frame is none {
          <Result win={win} on.browse={overlay.show(:levels)}/>
        }
      </div>
      <FloorInWords is_shown={edit @is_in_words}/>
      <OrderSheet/>
      <Desk/>
    </main>
    match overlay.shown {
      some(:levels) => <LevelPicker on.close={overlay.close()}/>
      some(:workshop) => <Workshop on.close={overlay.close()}/>
      some(:showroom) => <Showroom on.close={overlay.close()}/>
      some(:help) => <Help on.close={overlay.close()}/>
      none => {}
    }
    <SharedLink/>
    <Opening/>
    <dialog.ConfirmDialog/>
    <toasts.ToastList/>
  </div>
}

view NavButton(label: Str, icon: icons.Drawing, on.press) {
  <button class="ghost" aria-label={label} on.click={on.press()}>
    <Icon name={icon}/>
    <span>{label}</span>
  </button>
}
