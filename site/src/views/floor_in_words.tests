import test_tabs { BrowserTab, css, open_tab }
import ../helpers { choose_level, open_level, press_all, text_of }

with test_tabs

fn stops(tab: BrowserTab, list: Str) -> List<Text> { tab.texts(css("ol[aria-label='{list}'] li")) }

// The stops that aren't empty, in every list.
fn taken(tab: BrowserTab) -> List<Text> {
  tab.texts(css(".lists li")).filter(stop => not stop.contains("empty"))
}

test "each loop's stops are listed in order, with what's on them and where they lead" {
  tab = open_tab("/")
  expect tab.count(css(".lists")) == 0
    and tab.attribute("Floor in words", "aria-expanded") == "false"
  tab.press_in("Floor in words", "enter")
  expect tab.attribute("Floor in words", "aria-expanded") == "true"
  expect stops(tab, "Rail A") == [
    "1. limousine body",
    "2. empty",
    "3. empty, above B stop 1",
    "4. empty, above B stop 2",
    "5. empty, above B stop 3, exit",
    "6. empty",
    "7. empty",
    "8. empty",
  ]
  expect stops(tab, "Belt B") == [
    "1. empty, below A stop 3",
    "2. empty, below A stop 4",
    "3. empty, below A stop 5, exit",
    "4. empty",
    "5. empty",
    "6. empty",
    "7. empty",
    "8. V12",
  ]
  tab.press("enter")
  expect tab.count(css(".lists")) == 0
}

test "the keys play while the lists show, and the lists follow at once" {
  tab = open_tab("/")
  tab.press_in("Floor in words", "enter")
  if each(false, true) { tab.press("tab") }
  press_all(tab, "a a b")
  expect taken(tab) == ["3. V12 limousine, above B stop 1", "1. V12 limousine, below A stop 3"]
  tab.press("z")
  expect taken(tab) == ["3. limousine body, above B stop 1", "8. V12"]
  press_all(tab, "b a a")
  expect taken(tab).is_empty() and tab.count(css(".lists li")) == 16
}

test "the lists go with the level, to more loops and back to fewer" {
  tab = open_tab("/")
  tab.click("Floor in words")
  choose_level(tab, "County Fair")
  expect text_of(tab, ".lists h3") == "Rail A | Belt B | Rail C | Belt D"
  expect stops(tab, "Rail C") == [
    "1. empty, above D stop 8, exit",
    "2. ice-cream van body, above D stop 3, dead end",
    "3. limousine body",
    "4. bubble car body, above B stop 1",
    "5. tractor body, above B stop 2, exit",
    "6. empty, above D stop 5",
    "7. empty, above D stop 6",
    "8. empty, above D stop 7",
  ]
  choose_level(tab, "First Date")
  expect taken(tab) == ["1. limousine body", "8. V12"]
}

test "a red square is a dead end in both of its loops' lists" {
  tab = open_level("Level Crossing")
  tab.click("Floor in words")
  expect tab.texts(css(".lists li", showing: "dead end"))
    == ["10. empty, above B stop 2, dead end", "2. empty, below A stop 10, dead end"]
}

test "on a wide screen the lists don't push the floor under the level's note" {
  set_time_limit(120s)
  tab = open_level("The Knot")
  tab.resize(1150, 700)
  tab.click("Floor in words")
  expect not tab.bounding_box(css(".concrete")).overlaps(tab.bounding_box(css(".briefing")))
}
