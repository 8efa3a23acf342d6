import test_tabs { css, open_tab }
import ./helpers { open_level, play, press_all, text_of }

with test_tabs

test "the keys advance, undo, redo and restart" {
  tab = open_tab("/")
  press_all(tab, "a a b")
  expect text_of(tab, ".order small") == "On the line"
  for (key, moves) in [("z", "2"), ("y", "3"), ("r", "0"), ("r", "0"), ("z", "3")] {
    tab.press(key)
    expect text_of(tab, ".moves") == moves
  }
}

test "no key moves a loop that isn't there, or one behind a dialog, or one after a win" {
  tab = open_tab("/")
  tab.press("c")
  tab.click("How to play")
  tab.press("a")
  tab.press("escape")
  expect text_of(tab, ".moves") == "0"
  press_all(tab, "a a b a a a h")
  expect text_of(tab, ".moves") == "5" and text_of(tab, ".remark") == "Every order is filled."
}

test "a hint points at a lever, and goes with the next move" {
  tab = open_level("Mind the Tractor")
  play(tab, "AB")
  tab.click("Hint")
  expect tab.attribute(css(".lever.advised"), "aria-label") == "Advance A"
  play(tab, "A")
  expect tab.count(css(".advised")) == 0
}

test "a hint counts the moves already made" {
  tab = open_tab("/")
  play(tab, "AAAAAAAAB")
  tab.press("h")
  expect text_of(tab, ".remark") == "Advance A. The best finish from here is 13 moves in all."
}

test "a hint says how far to undo when there's no way on" {
  tab = open_level("Mind the Tractor")
  play(tab, "ABBA")
  tab.click("Hint")
  expect text_of(tab, ".remark") == "The orders can't be filled from here. Undo 2 moves."
}

test "a hint goes with an undo" {
  tab = open_tab("/")
  press_all(tab, "a h z")
  expect tab.count(css(".advised")) == 0
}

test "a hint gives way to the news of a jam" {
  tab = open_level("Level Crossing")
  press_all(tab, "a a a h a")
  expect text_of(tab, ".remark") == "Nothing moved: that would pull the rocket-powered racer apart."
}

test "each of four loops has its own key" {
  tab = open_level("Wedding Season")
  for key in "ddddcdbdccbcccdadabab".chars { tab.press("{key}") }
  expect text_of(tab, ".moves") == "21" and text_of(tab, ".remark") == "Every order is filled."
}

test "a hint's undos can all be made, however long the play" {
  set_time_limit(120s)
  tab = open_level("Mind the Tractor")
  play(tab, "ABB")
  for _ in 0..1010 { tab.press("a") }
  tab.press("h")
  expect text_of(tab, ".remark") == "The orders can't be filled from here. Undo 1,011 moves."
  for _ in 0..1011 { tab.press("z") }
  expect text_of(tab, ".moves") == "2"
  tab.press("h")
  expect text_of(tab, ".remark").starts_with("Advance A.")
}
