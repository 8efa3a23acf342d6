import test_tabs { BrowserTab, becomes_true, css, open_blank_tab, open_tab, wait }
import ../helpers { choose_level, play, text_of }

with test_tabs

// The page's clock starts at 09:00 UTC on 2027-03-01.
const back_from_march_1 =
  "2027-03-01 | 2027-02-28 | 2027-02-27 | 2027-02-26 | 2027-02-25 | 2027-02-24 | 2027-02-23"

const back_from_march_2 =
  "2027-03-02 | 2027-03-01 | 2027-02-28 | 2027-02-27 | 2027-02-26 | 2027-02-25 | 2027-02-24"

fn dates(tab: BrowserTab) -> Text { text_of(tab, ".week strong") }

fn wait_for_deals(tab: BrowserTab) {
  expect becomes_true(60s, () => tab.count(css(".week svg.sketch")) == 7)
}

test "an earlier day can be won, and its stars aren't added to the campaign's" {
  set_time_limit(120s)
  tab = open_tab("/")
  tab.click("Levels")
  expect text_of(tab, "dialog h3") == "Apprentice | Mechanic | Foreman | Rush Orders | My Floors"
  expect dates(tab) == back_from_march_1
  wait_for_deals(tab)
  expect text_of(tab, "[aria-label='Rush Order 2027-02-25'] small") == "Par 14"
  tab.click("Rush Order 2027-02-25")
  play(tab, "AAAAAACCBBBBBB")
  tab.click("Levels")
  expect text_of(tab, "[aria-current] :is(strong, small)") == "2027-02-25 | Best 14, par 14"
  expect tab.count(css("[aria-current] .earned")) == 3 and tab.count(css(".tile .earned")) == 3
  expect text_of(tab, ".detail") == "0 of 54 stars"
}

test "yesterday's level goes on from where it was left" {
  set_time_limit(120s)
  tab = open_tab("/")
  tab.click("Daily")
  play(tab, "AAA")
  choose_level(tab, "Convoy")
  wait(24h)
  tab.click("Levels")
  expect dates(tab) == back_from_march_2
  tab.click("Rush Order 2027-03-01")
  expect text_of(tab, ".briefing h2, .moves, .par") == "Rush Order 2027-03-01 | 3 | 32"
  tab.click("Undo")
  expect text_of(tab, ".moves") == "2"
}

test "the days go by the player's own date" {
  set_time_limit(120s)
  tab = open_blank_tab()
  tab.set_time_zone("Pacific/Honolulu")
  tab.visit("/")
  tab.click("Levels")
  expect dates(tab)
    == "2027-02-28 | 2027-02-27 | 2027-02-26 | 2027-02-25 | 2027-02-24 | 2027-02-23 | 2027-02-22"
}

test "a list that's open at midnight moves on, and the day that drops off it stays open" {
  set_time_limit(120s)
  tab = open_tab("/")
  choose_level(tab, "Rush Order 2027-02-23")
  play(tab, "A")
  wait(14h + 58m)
  tab.click("Levels")
  wait(1m)
  expect dates(tab) == back_from_march_1
  wait(2m)
  expect dates(tab) == back_from_march_2
  wait_for_deals(tab)
  tab.click("Close")
  expect text_of(tab, ".briefing h2, .moves") == "Rush Order 2027-02-23 | 1"
  tab.reload()
  expect text_of(tab, ".briefing h2, .moves") == "Rush Order 2027-02-23 | 1"
}
