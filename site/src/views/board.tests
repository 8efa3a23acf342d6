import test_tabs { css, open_tab, wait }
import ../helpers { is_drawn_at, open_level, play, text_of }

with test_tabs

test "clicking a loop's sign or one of its parts advances it" {
  tab = open_tab("/")
  tab.click(css(".line-0 .sign"))
  wait(1s)
  tab.click(css(".part[data-name='V12']"))
  wait(1s)
  expect is_drawn_at(tab, "limousine body", 1, 0) and is_drawn_at(tab, "V12", 2, 0)
  expect text_of(tab, ".moves") == "2"
}

test "pointing at a lever lights every loop that it would drive" {
  tab = open_level("The Middleman")
  tab.hover("Advance A")
  expect tab.count(css(".lit")) == 1 and tab.count(css(".line-0 .lit")) == 1
  play(tab, "BACBBCCCCCB")
  expect tab.count(css(".lit")) == 3 and text_of(tab, ".lever small") == "B C | A C | A B"
  tab.hover(css("h1"))
  expect tab.count(css(".lit")) == 0
}

test "a misfit is foreseen, bolted all the same, and spoils its order" {
  tab = open_level("Mind the Tractor")
  play(tab, "AAAAABBB")
  wait(1s)
  expect tab.count(css(".pin")) == 0
  tab.hover("Advance A")
  expect tab.count(css(".pin.unsound")) == 1
  play(tab, "A")
  wait(1s)
  expect is_drawn_at(tab, "tractor-engined limousine", 2, 0)
  expect text_of(tab, ".remark") == "Nobody ordered a tractor-engined limousine!"
  expect text_of(tab, ".order small") == "Waiting | Got the tractor engine"
}

test "a sound car is foreseen too" {
  tab = open_tab("/")
  play(tab, "BA")
  wait(1s)
  expect tab.count(css(".pin.sound")) == 1 and tab.count(css(".pin.unsound")) == 0
}

test "a move that would pull a car apart moves nothing, costs nothing, and highlights that car" {
  tab = open_level("Level Crossing")
  play(tab, "AAA")
  expect text_of(tab, ".remark")
    == "The rocket-powered racer is stuck: its loops part before an exit."
  play(tab, each("A", "B", "AB"))
  wait(1s)
  expect text_of(tab, ".remark") == "Nothing moved: that would pull the rocket-powered racer apart."
  expect text_of(tab, ".moves") == "3" and tab.count(css(".pin.torn")) == 1
  expect is_drawn_at(tab, "rocket-powered racer", 1, 1)
    and is_drawn_at(tab, "electric ice-cream van", 2, 3)
  expect tab.attribute(css(".part.torn"), "data-name") == "rocket-powered racer"

  tab.click("Undo")
  expect tab.count(css(".torn")) == 0 and text_of(tab, ".moves") == "2"
}
