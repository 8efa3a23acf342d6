import test_tabs { BrowserTab, css, open_tab, role }
import ./art/camera { Point, standing_at }

// Presses the desk's buttons, one for each letter.
pub fn play(tab: BrowserTab, moves: Str) {
  for letter in moves.chars { tab.click("Advance {letter}") }
}

pub fn text_of(tab: BrowserTab, selector: Str) -> Text { tab.texts(css(selector)).join(" | ") }

// Whether the part with this name is drawn on a square of the floor, or hanging over it.
pub fn is_drawn_at(tab: BrowserTab, name: Str, x: Int, y: Int) -> Bool {
  place = Point {
    x: F64(x * 100),
    y: F64(y * 100),
    z: if name.ends_with("body") { 36.0 } else { 5.0 },
  }

  tab.attribute(css(".part[data-name='{name}']"), "transform") == standing_at(place)
}

pub fn open_level(name: Str) -> BrowserTab {
  tab = open_tab("/")
  tab.click("Levels")
  tab.click(role(:button, name))
  tab
}
