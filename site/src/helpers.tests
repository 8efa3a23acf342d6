// Steps and questions that the tests of the page share.
import test_tabs { BrowserTab, becomes_true, css, open_blank_tab, open_tab, role }
import ./art/camera { Point, standing_at }
import ./rules/design { Design }
import ./rules/link { code_of }

// Presses the desk's buttons, one for each letter.
pub fn play(tab: BrowserTab, moves: Str) {
  for letter in moves.chars { tab.click("Advance {letter}") }
}

// Presses keys, which are separated by spaces.
pub fn press_all(tab: BrowserTab, keys: Str) {
  for key in keys.words() { tab.press(key) }
}

pub fn text_of(tab: BrowserTab, selector: Str) -> Text { tab.texts(css(selector)).join(" | ") }

// Whether the part with this name is drawn on a square of the floor, or hanging over it.
pub fn is_drawn_at(tab: BrowserTab, name: Str, x: Int, y: Int) -> Bool {
  place = Point {
    x: F64(x * 100),
    y: F64(y * 100),
    z: if name.ends_with("body") { 36.0 } else { 5.0 },
  }

  tab.attribute(css(".part[data-name='{name}']"), "transform") == standing_at(place)
}

// Opens a campaign or daily level from Levels. One of My Floors may have the same name.
pub fn choose_level(tab: BrowserTab, name: Str) {
  tab.click("Levels")
  tab.click(css(".tiles button[aria-label='{name}']"))
}

pub fn choose_floor(tab: BrowserTab, name: Str) {
  tab.click("Levels")
  tab.click(css(".floors button[aria-label='{name}']"))
}

pub fn edit_floor(tab: BrowserTab, name: Str) {
  tab.click("Levels")
  tab.click("Edit {name}")
}

pub fn link_to(design: Design) -> Text { "/#floor={code_of(design)}" }

pub fn open_level(name: Str) -> BrowserTab {
  tab = open_tab("/")
  choose_level(tab, name)
  tab
}

// In the Workshop, a square is (column, row), from (1, 1) at the top left.
pub fn square(column: Int, row: Int) -> Text { css("#square-{column}-{row}") }

// Picks up one of the Workshop's tools, and uses it on each square in turn.
pub fn use_tool(tab: BrowserTab, tool: Str, squares: [(Int, Int)]) {
  tab.click(role(:radio, tool))
  for (column, row) in squares { tab.click(square(column, row)) }
}

// What the Workshop says of its draft, once it has been checked.
pub fn verdict_in(tab: BrowserTab) -> Text {
  expect becomes_true(60s, () => text_of(tab, ".verdict") != "Checking…")
  text_of(tab, ".verdict")
}

// All that a screen reader is told of the draft.
pub fn described(tab: BrowserTab) -> List<Text> {
  List.filled_by(35, i => tab.name_of(square(i % 7 + 1, i / 7 + 1)))
    + [text_of(tab, ".loops span"), tab.value("Engine for the limousine")]
    + [tab.value("Name"), tab.value("Note")]
}

// The draft's name and verdict, and what its main button would do.
pub fn summary_of(tab: BrowserTab) -> Text {
  "{tab.value("Name")} | {verdict_in(tab)} | {text_of(tab, ".outcome .primary")}"
}

pub const bad_name = "A name has 1 to 30 characters."
pub const bad_note = "A note has at most 80 characters."

// The reasons under the two fields. The draft can be saved and shared just when there are none.
pub fn refusals_in(tab: BrowserTab) -> Text {
  expect verdict_in(tab).starts_with("Par ")
  reasons = tab.texts(css("#name-fault, #note-fault")).join("")
  expect tab.count(css(".outcome button{if reasons == "" { ":disabled" } else { ":enabled" }}"))
    == 0
  reasons
}

pub fn open_workshop() -> BrowserTab {
  tab = open_tab("/")
  tab.click("Workshop")
  tab
}

// Starts the Workshop's draft from a level.
pub fn copy_level(tab: BrowserTab, name: Str) {
  tab.click("Copy a level")
  tab.click(role(:button, name))
}

// A rail and a belt that meet on four squares, of which three are dead ends.
pub fn make_crossroads(tab: BrowserTab) {
  use_tool(tab, "Rail", [(1, 2), (5, 4)])
  use_tool(tab, "limousine", [(1, 2)])
  use_tool(tab, "racer", [(3, 2)])
  use_tool(tab, "Belt", [(2, 1), (4, 5)])
  use_tool(tab, "V12", [(2, 3)])
  use_tool(tab, "rocket", [(4, 1)])
  use_tool(tab, "Exit", [(4, 4)])
}

// Opens the Workshop on a draft that's been made already.
pub fn open_draft(design: Design) -> BrowserTab {
  tab = open_blank_tab()
  tab.store(:local, "body-meets-engine.draft", `{"id":"draft","code":"` + code_of(design) + `"}`)
  tab.visit("/")
  tab.click("Workshop")
  tab
}

// Names the Workshop's draft and saves it, which goes on to play it.
pub fn save_as(tab: BrowserTab, name: Str, by: Str = "Save and play") {
  expect verdict_in(tab).starts_with("Par ")
  tab.type("Name", name)
  tab.click(by)
}

// A tab that has saved a copy of First Date as "Mine", and is playing it.
pub fn playing_mine() -> BrowserTab {
  tab = open_workshop()
  copy_level(tab, "First Date")
  save_as(tab, "Mine")
  tab
}

// The open level's name, moves, par and any best score, once no floor is being checked.
pub fn shown_level(tab: BrowserTab) -> Text {
  expect becomes_true(60s, () => tab.count(css(".checking")) == 0)
  text_of(tab, ".briefing h2, .moves, .par, .best")
}

// The line under the open level's name, once no floor is being checked.
pub fn shown_line(tab: BrowserTab) -> Text {
  _ = shown_level(tab)
  text_of(tab, ".briefing p")
}

// What the tiles in My Floors say.
pub fn tiles_in(tab: BrowserTab) -> Text {
  tab.click("Levels")
  expect becomes_true(60s, () => not text_of(tab, ".floors small").contains("Checking…"))
  said = text_of(tab, ".floors :is(strong, small)")
  tab.click("Close")
  said
}
