import test_tabs { open_blank_tab, open_tab, wait }
import ./helpers { is_drawn_at, play }

with test_tabs

test "parts travel to their next stop, and back on an undo" {
  tab = open_tab("/")
  expect is_drawn_at(tab, "limousine body", 0, 0) and is_drawn_at(tab, "V12", 3, 0)
  play(tab, "A")
  wait(150ms)
  expect not is_drawn_at(tab, "limousine body", 0, 0)
    and not is_drawn_at(tab, "limousine body", 1, 0)
  wait(1s)
  expect is_drawn_at(tab, "limousine body", 1, 0) and is_drawn_at(tab, "V12", 3, 0)
  tab.click("Undo")
  wait(1s)
  expect is_drawn_at(tab, "limousine body", 0, 0)
}

test "moves made in a rush all count, and a restart cuts the last one short" {
  tab = open_tab("/")
  play(tab, "AABA")
  wait(1s)
  expect is_drawn_at(tab, "V12 limousine", 2, 1)
  play(tab, "A")
  tab.click("Restart")
  expect is_drawn_at(tab, "limousine body", 0, 0)
}

test "with reduced motion, parts are at their new stops at once" {
  tab = open_blank_tab()
  tab.set_reduced_motion(true)
  tab.visit("/")
  play(tab, "A")
  expect is_drawn_at(tab, "limousine body", 1, 0)
}
