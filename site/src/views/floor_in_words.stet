// The floor as a list for each loop. It isn't a dialog, since the keys have to play while it shows.
import icons { Icon }
import ../rules/plan { Deck, line_name }
import ../rules/stops { Stop, stops_of }
import ../shift

pub view FloorInWords(edit is_shown: Bool) {
  <button class="switch" aria-expanded={@is_shown} on.click={@is_shown = not @is_shown}>
    <Icon name={icons.list_ordered}/>"Floor in words"
  </button>
  if @is_shown {
    // It can take the focus, so that the keyboard can scroll it.
    <section class="lists" aria-label="The loops' stops" tabindex="0">
      for i, line in shift.level.plan.lines key i { <LoopList line={i} deck={line.deck}/> }
    </section>
  }
}

view LoopList(line: Size, deck: Deck) {
  title = "{deck.label} {line_name(line)}"

  <div class="line-{line}">
    <h3>{title}</h3>
    <ol aria-label={title}>
      for i, stop in stops_of(shift.play.factory, line) key i {
        <li>
          "{i + 1}. "
          if stop.load is some(load) { <strong>{load.name()}</strong> } else { "empty" }
          if stop.opposite is some(spot) {
            ", {if deck == :overhead { "above" } else { "below" }} {line_name(spot.line)} stop {spot.stop + 1}"
          }
          if stop.is_exit { ", " <b>"exit"</b> }
          if stop.is_dead_end { ", " <b class="dead-end">"dead end"</b> }
        </li>
      }
    </ol>
  </div>
}
