import test_tabs { BrowserTab, css, open_tab, role, wait }
import ./helpers { open_level, play, shown_level, text_of }

with test_tabs

fn choose(tab: BrowserTab, name: Str) {
  tab.click("Levels")
  tab.click(role(:button, name))
}

// Saves eight moves of Convoy, as another tab might while this one is frozen.
fn play_unheard(tab: BrowserTab) {
  bookmark = `{"level":"Convoy","moves":[1,1,1,1,0,0,0,0]}`
  tab.store(:local, "body-meets-engine.bookmark", bookmark, is_heard: false)
}

test "a tab that was left open goes on from the moves that were made in another" {
  (first, second) = (open_level("Convoy"), open_level("Convoy"))
  play(second, "BBBBAAAAA")
  second.close()
  expect shown_level(first) == "Convoy | 9 | 10"
  play(first, "A")
  wait(2s)
  expect shown_level(first) == "Convoy | 10 | 10 | 10" and first.count(css(".result .earned")) == 3
}

test "play on another level changes nothing in a tab, not even its Redo" {
  first = open_tab("/")
  play(first, "AA")
  first.click("Undo")
  second = open_level("Convoy")
  play(second, "B")
  expect shown_level(first) == "First Date | 1 | 5"
  first.click("Redo")
  expect shown_level(first) == "First Date | 2 | 5" and shown_level(second) == "Convoy | 1 | 10"
  choose(second, "First Date")
  expect shown_level(second) == "First Date | 2 | 5"
  play(second, "B")
  expect shown_level(first) == "First Date | 3 | 5"
  play(first, "AA")
  for tab in [first, second] { expect shown_level(tab) == "First Date | 5 | 5 | 5" }
}

test "a tab that has missed the news catches up as it comes back into view" {
  tab = open_level("Convoy")
  tab.hide()
  play_unheard(tab)
  tab.show()
  expect shown_level(tab) == "Convoy | 8 | 10"
}

test "if it still hasn't heard, its next step shows the saved moves and overwrites none" {
  tab = open_level("Convoy")
  play(tab, "AA")
  tab.click("Undo")
  play_unheard(tab)
  tab.click(each("Advance B", "Undo", "Redo", "Restart"))
  expect shown_level(tab) == "Convoy | 8 | 10" and tab.is_disabled("Redo")
  tab.reload()
  expect shown_level(tab) == "Convoy | 8 | 10"
}

test "nor does opening a level overwrite moves that the tab hasn't heard of" {
  tab = open_level("Spare Part")
  play_unheard(tab)
  choose(tab, "Convoy")
  expect shown_level(tab) == "Convoy | 8 | 10"
}
