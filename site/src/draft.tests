import test_tabs { BrowserTab, css }
import ./helpers {
  copy_level, make_crossroads, open_workshop, save_as, square, text_of, tiles_in, use_tool,
  verdict_in,
}

with test_tabs

// The draft's name and verdict, and what its main button would do.
fn summary_of(tab: BrowserTab) -> Text {
  "{tab.value("Name")} | {verdict_in(tab)} | {text_of(tab, ".outcome .primary")}"
}

// Saves a copy of First Date as "Mine", and comes back to the Workshop.
fn with_mine() -> BrowserTab {
  tab = open_workshop()
  copy_level(tab, "First Date")
  save_as(tab, "Mine")
  tab.click("Workshop")
  tab
}

test "after Save beside and an Undo, Replace leaves the first floor alone" {
  set_time_limit(120s)
  tab = with_mine()
  use_tool(tab, "Exit", [(3, 2), (3, 1)])
  expect verdict_in(tab) == "Par 3"
  for button in ["Save beside", "Workshop", "Undo edit", "Replace “Mine”"] { tab.click(button) }
  tab.reload()
  expect tiles_in(tab) == "Mine | Par 5 | Mine | Par 4"
  tab.click("Levels")
  tab.click(css(".floor:first-child [title='Edit']"))
  expect verdict_in(tab) == "Par 5" and tab.count(css(".plates .exit")) == 1
  expect tab.name_of(square(3, 3)).ends_with("exit")
}

test "a draft that's saved beside stays with its new floor, and comes back with it" {
  set_time_limit(120s)
  tab = with_mine()
  use_tool(tab, "Exit", [(3, 2)])
  save_as(tab, "Ours", by: "Save beside")
  tab.click("Workshop")
  for (button, summary) in [
    ("Undo edit", "Mine | Par 4 | Replace “Ours”"),
    ("Undo edit", "Mine | Par 5 | Replace “Ours”"),
    ("Redo edit", "Mine | Par 4 | Replace “Ours”"),
    ("Redo edit", "Ours | Par 4 | Replace “Ours”"),
    ("Empty floor", "My Floor | This floor has no body. | Save and play"),
    ("Undo edit", "Ours | Par 4 | Replace “Ours”"),
  ] {
    tab.click(button)
    expect summary_of(tab) == summary
  }
}

test "the very first draft keeps its floor too, when all of its edits are undone" {
  set_time_limit(120s)
  tab = open_workshop()
  make_crossroads(tab)
  save_as(tab, "Mine")
  tab.click("Workshop")
  for _ in 0..8 { tab.click("Undo edit") }
  expect tab.attribute("Undo edit", "aria-disabled") == "true"
  expect summary_of(tab) == "My Floor | This floor has no body. | Replace “Mine”"
}
