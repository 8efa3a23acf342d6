// Going from one level to another.
import random
import test_tabs { css, open_blank_tab, open_tab, wait }
import ./helpers { choose_level, open_level, play, text_of }

with test_tabs

test "choosing the open level keeps its moves, and one that's new starts afresh" {
  tab = open_tab("/")
  play(tab, "AA")
  choose_level(tab, "First Date")
  expect text_of(tab, ".moves") == "2"
  choose_level(tab, "Grand Opening")
  expect text_of(tab, ".moves") == "0" and tab.is_disabled("Undo") and tab.count(css(".part")) == 13
}

test "choosing a level that has been won begins it again" {
  tab = open_tab("/")
  play(tab, "AABAA")
  if each(false, true) {
    wait(1s)
    tab.click("Next level")
  }

  choose_level(tab, "First Date")
  expect text_of(tab, ".moves") == "0" and text_of(tab, ".best") == "5"
}

test "a look at the daily level loses no moves, of its own or of the level that was open" {
  set_time_limit(120s)
  tab = open_level("Convoy")
  play(tab, "BBBBAA")
  tab.click("Daily")
  play(tab, "A")
  if each(false, true) { tab.reload() }
  choose_level(tab, "Convoy")
  expect text_of(tab, ".moves") == "6"
  tab.click("Undo")
  play(tab, "AAAAA")
  expect text_of(tab, ".remark") == "Every order is filled." and text_of(tab, ".best") == "10"
  tab.click("Daily")
  expect text_of(tab, ".moves") == "1"
}

test "a jam and a hint are left behind with their level, and a reload stays on the new one" {
  tab = open_level("Level Crossing")
  play(tab, "AAAA")
  tab.click("Hint")
  choose_level(tab, "Convoy")
  expect text_of(tab, ".remark") == "Advance a loop to move everything on it by one stop."
  expect tab.count(css(".torn")) == 0
  tab.reload()
  expect text_of(tab, ".briefing h2") == "Convoy"
}

type Step = choose | advance | undo | reload

// None of these levels can jam, or be won by loop A alone.
test "each level keeps its own moves, whatever is opened in between" {
  set_time_limit(120s)
  names = ["Spare Part", "Two-Way Street", "Double Dealer"]
  tab = open_level(names[0])
  var moves = [0, 0, 0], open = 0
  var rng = random.new(each(0..4))
  for _ in 0..60 {
    match Step.all[rng.below(Step.all.size)] {
      :choose => {
        open = rng.below(names.size)
        choose_level(tab, names[open])
      }
      :advance => {
        tab.press("a")
        moves[open] += 1
      }
      :undo => {
        tab.press("z")
        moves[open] = max(moves[open] - 1, 0)
      }
      :reload => tab.reload()
    }

    expect text_of(tab, ".briefing h2, .moves") == "{names[open]} | {moves[open]}"
  }
}

test "the daily level goes by the player's own date" {
  // The page's clock starts at 09:00 UTC on March 1.
  (zone, date) = each(("Pacific/Honolulu", "2027-02-28"), ("Asia/Tokyo", "2027-03-01"))
  tab = open_blank_tab()
  tab.set_time_zone(zone)
  tab.visit("/")
  tab.click("Daily")
  expect text_of(tab, ".briefing h2") == "Rush Order {date}"
}
