import test_tabs { BrowserTab, css, open_tab, wait }
import ../helpers { open_level, play, press_all, text_of }

with test_tabs

fn description(tab: BrowserTab, lever: Str) -> Text {
  text_of(tab, "#{tab.attribute(lever, "aria-describedby") else panic("it has no description")}")
}

test "a lever tells a screen reader of each car that it would bolt, wherever the pointer is" {
  tab = open_level("Three Doors")
  play(tab, "C")
  tab.focus("Advance B")
  tab.hover(each("Advance A", "Advance B", css("h1")))
  told = "Would bolt a rocket-powered racer: good. Would bolt a tractor-engined bubble car: bad."
  expect description(tab, "Advance B") == told
  expect text_of(tab, ".levers [aria-live='polite']") == told
}

test "a lever tells of a misfit on two other loops" {
  tab = open_level("Full Steam")
  play(tab, "ABBBC")
  expect description(tab, "Advance D") == "Would bolt a rocket-powered tractor: bad."
}

test "a car that's wanted is called bad if it couldn't reach an exit" {
  tab = open_level("Level Crossing")
  play(tab, "AA")
  expect description(tab, "Advance A").contains("Would bolt a rocket-powered racer: bad.")
}

test "only the lever that has the focus speaks up when a move changes its preview" {
  tab = open_tab("/")
  tab.focus("Advance A")
  tab.focus("Advance B")
  expect text_of(tab, ".levers [aria-live='polite']") == "Would bolt no car."
  press_all(tab, "a a")
  expect text_of(tab, ".levers [aria-live='polite']") == "Would bolt a V12 limousine: good."
  expect description(tab, "Advance A") == "Would bolt no car."
}

test "a lever that a win disabled doesn't go on speaking" {
  tab = open_tab("/")
  tab.set_reduced_motion(each(false, true))
  for letter in "AABAA".chars { tab.press_in("Advance {letter}", "enter") }
  wait(2s)
  tab.press_in("Play again", "enter")
  expect tab.count(css(".levers [aria-live='polite']")) == 0
}
