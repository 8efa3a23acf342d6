// The control desk: a button for each loop, and the ways to take a move back.
import icons { Icon }
import ../commentary { hint_remark, preview_in_words, remark, seeking_remark }
import ../rules/forecast { joinings }
import ../rules/plan { Deck, line_name }
import ../shift

pub view Desk() {
  live status = match shift.hint {
    some(advice) => hint_remark(advice, shift.play.moves.size)
    none if shift.is_seeking_hint => seeking_remark
    none => remark(shift.level, shift.play.factory, shift.refused)
  }

  <section class="desk" aria-label="Controls">
    <p class="remark {@status.tone.name}" role="status">{@status.text}</p>
    <div class="levers">
      for i, line in shift.level.plan.lines key i { <Lever line={i} deck={line.deck}/> }
    </div>
    <div class="tools">
      <button
        class.primary={@status.tone == :bad}
        disabled={not shift.can_undo}
        on.click={shift.step_back()}
      >
        <Icon name={icons.undo_2}/>"Undo"
      </button>
      <button disabled={not shift.can_redo} on.click={shift.step_forward()}>
        <Icon name={icons.redo_2}/>"Redo"
      </button>
      <button disabled={shift.play.moves.is_empty()} on.click={shift.start_over()}>
        <Icon name={icons.rotate_ccw}/>"Restart"
      </button>
      <button disabled={shift.is_won} on.click={shift.ask_for_hint()}>
        <Icon name={icons.lightbulb}/>"Hint"
      </button>
    </div>
  </section>
}

view Lever(line: Size, deck: Deck) {
  var has_focus = false
  live partners = shift.play.factory.driven_by(line)[1..].sorted()
  live preview = preview_in_words(joinings(shift.play.factory, shift.level.orders, line))

  <button
    class="plain lever line-{line}"
    class.advised={shift.hint is some(:advance(advised, _)) and advised == line}
    aria-label="Advance {line_name(line)}"
    aria-describedby="preview-{line}"
    disabled={shift.is_won}
    on.click={shift.advance(line)}
    on.pointerenter={shift.point_at(:pointer, line)}
    on.pointerleave={shift.point_at(:pointer, none)}
    on.focus={
      @has_focus = true
      shift.point_at(:focus, line)
    }
    on.blur={
      @has_focus = false
      shift.point_at(:focus, none)
    }
  >
    <b>{line_name(line)}</b>
    <small>
      if @partners.is_empty() {
        {deck.label}
      } else {
        <Icon name={icons.link}/>
        {@partners.map(line_name).join(" ")}
      }
    </small>
  </button>

  // A description is read as the focus arrives. Being live, it's read again if a move changes it.
  <span id="preview-{line}" class="sr-only" aria-live={if @has_focus { "polite" } else { "off" }}>
    {@preview}
  </span>
}
