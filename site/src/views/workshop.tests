import test_tabs { css, wait }
import ../helpers {
  copy_level, described, open_draft, open_workshop, play, press_all, square, text_of, use_tool,
  verdict_in,
}
import ../rules/design_helpers { exit, made, tangle }

with test_tabs

const no_body = "This floor has no body."
const unfinishable = "This floor can't be finished."

test "the verdict follows each edit, and the draft survives a reload" {
  set_time_limit(120s)
  tab = open_workshop()
  use_tool(tab, "Rail", [(1, 1), (3, 3)])
  use_tool(tab, "Belt", [(5, 1), (3, 3)])
  tab.click("Reverse B")
  expect verdict_in(tab) == no_body
  expect text_of(tab, ".loops li span") == "Rail, clockwise | Belt, counterclockwise"
  use_tool(tab, "limousine", [(1, 1)])
  use_tool(tab, "V12", [(4, 1)])
  expect verdict_in(tab) == unfinishable and tab.count(css(".plates .trap")) == 3
  use_tool(tab, "Exit", [(3, 3)])
  expect verdict_in(tab) == "Par 5" and tab.count(css(".plates .stretch")) == 2
  tab.click("Reverse B")
  expect verdict_in(tab) == "Par 9" and tab.name_of(square(4, 1)) == "Column 4, row 1, Belt B, V12"
  tab.click("Undo edit")
  expect verdict_in(tab) == "Par 5"
  use_tool(tab, "tractor engine", [(4, 1)])
  expect verdict_in(tab) == unfinishable
  tab.type("Engine for the limousine", "tractor engine (special)")
  expect verdict_in(tab) == "Par 5"
  expect tab.name_of(square(3, 3)) == "Column 3, row 3, Rail A, Belt B, exit"

  before = described(tab)
  tab.reload()
  tab.click("Workshop")
  expect described(tab) == before and verdict_in(tab) == "Par 5"
}

test "an edit that breaks a rule says why and changes nothing, and one Undo brings a loop back" {
  set_time_limit(120s)
  tab = open_workshop()
  copy_level(tab, "First Date")
  use_tool(tab, "racer", [(3, 2)])
  with_racer = described(tab)
  tab.click("Undo edit")
  copied = described(tab)
  for (tool, squares, reason) in [
    ("Rail", [(3, 3), (5, 5)][..], "Two rails can't share a square."),
    ("Belt", [(6, 1), (6, 4)][..], "A loop goes round at least 2 by 2 squares."),
    ("Exit", [(1, 1)][..], "An exit goes only where a rail is above a belt."),
    ("V12", [(1, 2)][..], "An engine has to go on a belt."),
  ] {
    use_tool(tab, tool, squares)
    expect text_of(tab, ".notice") == reason
    expect described(tab) == copied and verdict_in(tab) == "Par 5"
  }

  tab.click("Redo edit")
  use_tool(tab, "rocket", [(3, 2)])
  expect text_of(tab, ".notice") == "No body can start above an engine."
  expect described(tab) == with_racer
  tab.click("Remove B")
  expect tab.count(css(".piece")) == 2 and tab.count(css(".plates .zone")) == 0
  tab.click("Undo edit")
  expect described(tab) == with_racer
}

test "a draft starts empty or from a level, and Undo brings the last one back" {
  set_time_limit(120s)
  tab = open_workshop()
  copy_level(tab, "County Fair")
  expect verdict_in(tab) == "Par 28" and tab.value("Name") == "County Fair"
  expect text_of(tab, ".wanted.special span") == "tractor | racer | ice-cream van"
  copy_level(tab, "Rush Order 2027-02-25")
  expect verdict_in(tab) == "Par 14"
  tab.click("Copy a level")
  tab.press("escape")
  tab.click("Empty floor")
  expect verdict_in(tab) == no_body and tab.count(css(".loops li")) == 0
  for _ in 0..2 { tab.click("Undo edit") }
  expect text_of(tab, ".verdict") == "Par 28"
  tab.click("Close")
  expect text_of(tab, ".briefing h2") == "First Date"
}

test "a huge floor is too tangled, and an edit during its check gets a verdict of its own" {
  set_time_limit(180s)
  tab = open_draft(made(tangle() + [exit(2, 3)]))
  use_tool(tab, "Exit", [(2, 3)])
  expect text_of(tab, ".verdict") == "Checking…"
  if each(false, true) {
    expect verdict_in(tab) == "This floor is too tangled to check."
  }

  tab.click("Remove C")
  expect text_of(tab, ".loops b") == "A | B | C" and tab.count(css(".piece")) == 9
  expect text_of(tab, ".verdict") is "Checking…" | "Par 53"
  expect verdict_in(tab) == "Par 53"
  wait(1m)
  expect text_of(tab, ".verdict") == "Par 53"
}

test "a floor can be made by the keyboard alone" {
  set_time_limit(120s)
  tab = open_workshop()
  press_all(tab, "tab tab tab tab tab")
  expect tab.is_focused(square(1, 1))

  // A corner can be put back, without closing the Workshop.
  press_all(tab, "up left enter escape")
  press_all(tab, "enter right right down down enter")
  press_all(tab, "tab right right right right right right right shift+tab")
  press_all(tab, "enter right right up up space")
  press_all(tab, "tab right right shift+tab left enter")
  press_all(tab, "tab left left left left left left left shift+tab left left left enter")
  press_all(tab, "tab left shift+tab right right down down enter")
  expect verdict_in(tab) == "Par 9"
  tab.press_in("Reverse B", "enter")
  expect verdict_in(tab) == "Par 5"
  tab.press_in(square(1, 1), "delete")
  expect verdict_in(tab) == no_body
  press_all(tab, "ctrl+z z y")
  expect verdict_in(tab) == "Par 5"
}

test "Backspace erases, and each of the keys for Undo and Redo works" {
  set_time_limit(120s)
  tab = open_workshop()
  copy_level(tab, "First Date")
  tab.press_in(square(4, 1), "backspace")
  expect verdict_in(tab) == unfinishable
  for (undo, redo) in [("ctrl+z", "ctrl+shift+z"), ("z", "ctrl+y")] {
    tab.press(undo)
    expect verdict_in(tab) == "Par 5"
    tab.press(redo)
    expect verdict_in(tab) == unfinishable
  }
}

test "no key moves the level behind the Workshop, wherever the focus has gone" {
  set_time_limit(120s)
  tab = open_workshop()
  tab.click("Close")
  play(tab, "AA")
  tab.click("Workshop")
  use_tool(tab, "Rail", [(1, 1), (2, 2)])
  tab.press_in(each("Remove A", "Undo edit", "Name", "Note", square(4, 4)), "enter")
  press_all(tab, "a b h z z r")
  tab.click("Close")
  expect text_of(tab, ".moves") == "2" and tab.count(css(".advised")) == 0
}

test "a drag between two squares makes a loop" {
  tab = open_workshop()
  tab.point_at(square(5, 4), 20.0, 20.0)
  tab.pointer_down()
  tab.point_at(square(2, 2), 20.0, 20.0)
  tab.pointer_up()
  expect tab.attribute(css("dialog .rail"), "d")
    == "M100 100L200 100L300 100L400 100L400 200L400 300L300 300L200 300L100 300L100 200Z"
  expect tab.count(css(".outline")) == 0
}
