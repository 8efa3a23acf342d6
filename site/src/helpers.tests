import test_tabs { BrowserTab, css }

// Presses the desk's buttons, one for each letter.
pub fn play(tab: BrowserTab, moves: Str) {
  for letter in moves.chars { tab.click("Advance {letter}") }
}

pub fn text_of(tab: BrowserTab, selector: Str) -> Text { tab.texts(css(selector)).join(" | ") }
