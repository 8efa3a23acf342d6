// Which loop's move is shown before it's made. The pointer and the focus can each be on a loop.

pub type Device = pointer | focus

pub type Pointing { pub readonly shown: Size? = none, pointer: Size? = none, focus: Size? = none }
  // A move is shown for as long as either is on a loop, and it's one that they're on.
  claim (@shown is none) == (@pointer is none and @focus is none)
  claim @shown == @pointer or @shown == @focus

pub fn Pointing.new() -> Pointing { Pointing {} }

// `line` is none when the device leaves a loop.
pub fn Pointing.move_to(edit self, device: Device, line: Size?) {
  claim line is none or @shown == line

  // Neither one ends the other's preview.
  claim if device == :pointer { @focus == old @focus } else { @pointer == old @pointer }

  match device {
    :pointer => @pointer = line
    // A click gives its lever the focus too, and that preview should end when the pointer leaves.
    :focus => @focus = if line == @pointer { none } else { line }
  }

  @shown = [line, @pointer, @focus].filter_map(it => it).first()
}
