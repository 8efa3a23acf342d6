import test_tabs { css, open_tab, wait }
import ./helpers { copy_level, open_level, open_workshop, play, text_of }
import ./rules/helpers as rule_helpers

with test_tabs

test "the first factory has a rail, a belt, two parts and an exit" {
  tab = open_tab("/")
  expect tab.count(css(".rail")) == 1 and tab.count(css(".belt")) == 1
  expect tab.count(css(".part")) == 2
  expect tab.count(css(".zone.stretch")) == 2 and tab.count(css(".zone.exit")) == 1
}

test "a car is bolted, couples its loops and is delivered" {
  tab = open_tab("/")
  expect text_of(tab, ".order strong") == "V12 limousine" and text_of(tab, ".par") == "5"
  play(tab, "AA")
  expect text_of(tab, ".order small") == "Waiting" and text_of(tab, ".lever small") == "Rail | Belt"
  play(tab, "B")
  expect text_of(tab, ".order small") == "On the line" and text_of(tab, ".lever small") == "B | A"
  expect text_of(tab, ".remark") == "The V12 limousine couples A and B until it leaves."
  play(tab, "BA")
  expect text_of(tab, ".order small") == "Delivered" and text_of(tab, ".moves") == "5"
  expect text_of(tab, ".remark") == "Every order is filled."
}

test "the line under the floor names the car that couples its loops, or counts several" {
  tab = open_level("Convoy")
  for (moves, remark) in [
    ("BBBBAA", "The electric ice-cream van couples A and B until it leaves."),
    ("A", "2 cars couple their loops until they leave."),
    ("A", "The rocket-powered racer couples A and B until it leaves."),
  ] {
    play(tab, moves)
    expect text_of(tab, ".remark") == remark
  }
}

test "undo unbolts a car, redo bolts it again, and a new move forgets the redo" {
  tab = open_tab("/")
  expect tab.is_disabled("Undo") and tab.is_disabled("Redo") and tab.is_disabled("Restart")
  play(tab, "AAB")
  tab.click("Undo")
  expect text_of(tab, ".order small") == "Waiting" and text_of(tab, ".moves") == "2"
  tab.click("Redo")
  expect text_of(tab, ".order small") == "On the line" and text_of(tab, ".moves") == "3"
  tab.click("Undo")
  play(tab, "A")
  expect tab.is_disabled("Redo")
}

test "a restart by mistake can be undone" {
  tab = open_tab("/")
  play(tab, "AAB")
  tab.click("Restart")
  expect text_of(tab, ".moves") == "0" and text_of(tab, ".order small") == "Waiting"
  tab.click("Undo")
  expect text_of(tab, ".moves") == "3" and text_of(tab, ".order small") == "On the line"
}

test "the whole campaign can be played through at par" {
  set_time_limit(120s)
  tab = open_tab("/")
  tab.set_frame_rate(4)
  for i, solution in rule_helpers.solutions {
    if i > 0 { tab.click("Next level") }
    play(tab, solution)
    wait(2s)
    expect text_of(tab, ".result h2") == "Flawless shift!" and tab.is_disabled("Advance A")
  }

  tab.click("Choose a level")
  expect text_of(tab, ".detail") == "54 of 54 stars"
}

test "no run of clicks and keys breaks the page" {
  set_time_limit(180s)
  tab = open_level("The Middleman")
  tab.run_random_steps(60)
}

test "no run of clicks and keys that begins in the Workshop breaks the page" {
  set_time_limit(180s)
  tab = open_workshop()
  copy_level(tab, "First Date")
  tab.run_random_steps(60)
}
