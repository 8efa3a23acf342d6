// The keyboard's shortcuts.
import widgets/shortcuts { Command }
import ./rules/plan { line_name }
import ./shift

pub type Action = advance(Size) | undo | redo | restart | hint

const line_keys: List<shortcuts.Keys> = ["a", "b", "c", "d"]

pub live commands = List.filled_by(shift.level.plan.lines.size, advance_command) + [
  Command { id: Action.undo, label: "Undo", keys: "z" },
  Command { id: Action.redo, label: "Redo", keys: "y" },
  Command { id: Action.restart, label: "Restart", keys: "r" },
  Command { id: Action.hint, label: "Hint", keys: "h" },
]

var listener = shortcuts.Listener()

fn advance_command(line: Size) -> Command<Action> {
  Command { id: :advance(line), label: "Advance {line_name(line)}", keys: line_keys[line] }
}

pub fn press(key: KeyEvent) {
  match @listener.press(key, @commands) else return {
    :advance(line) => shift.advance(line)
    :undo => shift.step_back()
    :redo => shift.step_forward()
    :restart => shift.start_over()
    :hint => shift.ask_for_hint()
  }
}
