import test_tabs { css, open_tab }
import ../helpers { open_level, play, text_of }

with test_tabs

test "the showroom starts empty, and a car that's still on the line doesn't count" {
  tab = open_tab("/")
  play(tab, "AABA")
  tab.click("Showroom")
  expect text_of(tab, ".detail") == "0 of 25 built" and tab.count(css(".turntable")) == 0
  expect tab.is_disabled("V12 limousine, not built yet")
}

test "a misfit that's driven out is collected once, and stays after an undo" {
  tab = open_level("Mind the Tractor")
  play(tab, "AAAAABBBAAA")
  for step in ["Undo", "Redo", "Undo"] { tab.click(step) }
  expect tab.count(css(".toast")) == 1
  expect tab.has_text(css(".toast"), "New in the showroom: tractor-engined limousine")
  tab.click("Restart")
  play(tab, "BBBBAAA")
  tab.reload()
  tab.click("Showroom")
  expect text_of(tab, ".detail") == "3 of 25 built"
  tab.click("tractor-engined limousine")
  expect tab.has_text(css("blockquote"), "plowed the red carpet")
}
