// Where a player makes a floor, and learns its par.
import icons { Icon }
import widgets/shortcuts { Command }
import ../bench
import ../checks
import ../draft
import ../floors
import ../rules/blueprint { columns, rows }
import ../rules/design { Design, empty_design }
import ../rules/parts { Body, Engine, Model, usual_engine }
import ../rules/plan { line_name }
import ../rules/shelf { SavedFloor }
import ../rules/verdict { Verdict }
import ../rules/worksheet { Field }
import ./drawing_board { DrawingBoard }
import ./level_picker { CopyPicker }
import ./panel { Panel }
import ./share
import ./toolbox { Toolbox, instruction }

type Step = back | forward

const commands: List<Command<Step>> = [
  Command { id: Step.back, label: "Undo", keys: "z" },
  Command { id: Step.back, label: "Undo", keys: "mod+z" },
  Command { id: Step.forward, label: "Redo", keys: "y" },
  Command { id: Step.forward, label: "Redo", keys: "mod+y" },
  Command { id: Step.forward, label: "Redo", keys: "mod+shift+z" },
]

live blueprint = draft.design.blueprint

// It's none until this very draft has been checked.
live verdict = checks.reports.get(@blueprint)?.verdict

pub view Workshop(on.close) {
  var listener = shortcuts.Listener()

  task check {
    restart on @blueprint

    _ = await checks.report_on(copy draft.design)
  }

  fn close() {
    bench.reset()
    draft.finish_typing()
    on.close()
  }

  <Panel
    class="workshop"
    title="Workshop"
    on.close={close()}
    on.keydown={match @listener.press(event, commands) else return {
      :back => bench.step_back()
      :forward => bench.step_forward()
    }}
  >
    <div class="bench" style.--plan-columns={columns} style.--plan-rows={rows}>
      <Toolbar/>
      <div class="table">
        <DrawingBoard/>
        <p class="notice" class.refused={bench.refusal is not none} role="status">
          {bench.refusal?.reason else instruction()}
        </p>
        <Toolbox/>
      </div>
      <div class="details">
        <TextField field={:name} label="Name" fault_id="name-fault"/>
        <TextField field={:note} label="Note" fault_id="note-fault"/>
        <Loops/>
        <SpecialOrders/>
      </div>
      <Outcome/>
    </div>
  </Panel>
}

// Undo and Redo are never really disabled, since they'd lose the keyboard's place.
view Toolbar() {
  var is_copying = false

  fn start_from(design: Design) {
    bench.start_from(design)
    @is_copying = false
  }

  if @is_copying {
    <CopyPicker on.choose={start_from(value)} on.close={@is_copying = false}/>
  }
  <div class="toolbar">
    <button on.click={start_from(empty_design())}>"Empty floor"</button>
    <button on.click={@is_copying = true}>"Copy a level"</button>
    <button
      class="end"
      aria-label="Undo edit"
      aria-disabled={not draft.can_undo}
      on.click={bench.step_back()}
    >
      <Icon name={icons.undo_2}/><span class="wide-only">"Undo"</span>
    </button>
    <button
      aria-label="Redo edit"
      aria-disabled={not draft.can_redo}
      on.click={bench.step_forward()}
    >
      <Icon name={icons.redo_2}/><span class="wide-only">"Redo"</span>
    </button>
  </div>
}

// The verdict, and what can be done with a floor that has a par.
view Outcome() {
  live has_par = @verdict is some(:par(_))
  live is_ready = @has_par and not draft.has_refused_text

  fn play(floor: SavedFloor) {
    bench.reset()
    floors.open(:choice(floor))
  }

  <div class="outcome">
    <p class="verdict" class.good={@has_par} role="status">
      if @verdict is some(verdict) { {verdict.in_words()} } else { "Checking…" }
    </p>
    <button disabled={not @is_ready} on.click={share.copy_link(draft.design)}>"Share"</button>
    if draft.original is not none {
      <button disabled={not @is_ready} on.click={play(draft.save_beside())}>"Save beside"</button>
    }
    <button class="primary" disabled={not @is_ready} on.click={play(draft.save())}>
      match draft.original {
        some(original) => <span>"Replace “" <bdi>{original.design.name}</bdi> "”"</span>
        none => "Save and play"
      }
    </button>
  </div>
}

view Loops() {
  <h3>"Loops"</h3>
  if @blueprint.loops.is_empty() {
    <p class="muted">"Begin with a rail and a belt that meet."</p>
  }
  <ul class="loops" tabindex="-1">
    for i, it in @blueprint.loops key i {
      <li class="line-{i}">
        <b>{line_name(i)}</b>
        <span>
          "{it.deck.label}, " if it.is_clockwise { "clockwise" } else { "counterclockwise" }
        </span>
        <button
          class="small"
          aria-label="Reverse {line_name(i)}"
          on.click={bench.make(:reverse_loop(i))}
        >
          "Reverse"
        </button>
        <button
          class="ghost icon"
          aria-label="Remove {line_name(i)}"
          on.click={bench.make(:remove_loop(i))}
        >
          <Icon name={icons.trash}/>
        </button>
      </li>
    }
  </ul>
}

view SpecialOrders() {
  <h3>"Orders"</h3>
  for body in Body.all {
    wanted = @blueprint.wanted[Int(body)]
    <label class="wanted" class.special={wanted != usual_engine(body)}>
      <span>{body.label}</span>
      <select
        aria-label="Engine for the {body.label}"
        value={wanted}
        on.change={bench.make(:order(Model { body, engine: value }))}
      >
        for engine in Engine.all {
          <option value={engine.name}>
            "{engine.label}{if engine == usual_engine(body) { "" } else { " (special)" }}"
          </option>
        }
      </select>
    </label>
  }
}

view TextField(field: Field, label: Str, fault_id: Literal) {
  live fault = draft.fault_in(field)

  <label class="text-field">
    <span>{label}</span>
    <input
      dir="auto"
      autocomplete="off"
      aria-invalid={@fault is not none}
      aria-describedby={fault_id}
      value={draft.text_in(field)}
      on.input={draft.type_in(field, value)}
      on.change={draft.finish_typing()}
    />
  </label>
  <p id={fault_id} class="refused" role="status">{@fault?.reason else ""}</p>
}
