// Scores and moves that are kept between visits.
import test_tabs { css, open_blank_tab, open_tab, wait }
import ./helpers { choose_level, open_level, play, text_of }

with test_tabs

test "a slow win earns fewer stars, a better one replaces it, and a worse one doesn't" {
  tab = open_tab("/")
  for (moves, verdict, stars, best) in [
    ("AAAAAAAAAABAA", "13 moves. Two stars take 8, and three take 5.", 1, "Best 13, par 5"),
    ("AABAA", "5 moves. It can't be done in fewer.", 3, "Best 5, par 5"),
    ("AAAAAAAAAABAA", "13 moves. Two stars take 8, and three take 5.", 1, "Best 5, par 5"),
  ] {
    play(tab, moves)
    wait(1s)
    expect text_of(tab, ".result p") == verdict and tab.count(css(".result .earned")) == stars
    tab.click("Play again")
    tab.click("Levels")
    expect text_of(tab, ".tile[aria-current] small") == best
    tab.click("Close")
  }

  tab.reload()
  expect text_of(tab, ".best") == "5"
  tab.click("Levels")
  expect text_of(tab, ".detail") == "3 of 54 stars"
}

test "driving out misfits wins nothing and saves no score, even after a reload" {
  tab = open_level("Mind the Tractor")
  play(tab, "ABBAAAAAAA")
  for _ in 0..2 {
    wait(2s)
    expect tab.count(css(".part")) == 0 and text_of(tab, ".moves") == "10"
    expect text_of(tab, ".order small") == "Got the V12 | Got the tractor engine"
    expect tab.count(css(".result")) == 0 and tab.count(css(".best")) == 0
    expect not tab.is_disabled("Advance A") and not tab.is_disabled("Hint")
    expect tab.stored(:local, "body-meets-engine.scores") is none
    tab.reload()
  }
}

test "a score is saved only once the last car has left, and counts just the moves that stand" {
  tab = open_level("Level Crossing")

  // The fourth move is refused, and two more are undone.
  play(tab, "AAAA")
  for step in ["Undo", "Hint", "Undo"] { tab.click(step) }
  play(tab, "BABAAAAABAAA")
  wait(2s)
  expect tab.count(css(".result")) == 0 and tab.stored(:local, "body-meets-engine.scores") is none
  play(tab, "A")
  wait(2s)
  expect text_of(tab, ".result p") == "14 moves. It can't be done in fewer."
  expect tab.stored(:local, "body-meets-engine.scores") == `{"best":{"Level Crossing":14}}`
}

test "a little over par earns two stars" {
  tab = open_level("Mind the Tractor")
  play(tab, "BBBBBAAA")
  wait(1s)
  expect text_of(tab, ".result p") == "8 moves. Three stars take 7."
  expect text_of(tab, ".result h2") == "Good work!" and tab.count(css(".result .earned")) == 2
  tab.click("Levels")
  expect text_of(tab, ".detail") == "2 of 54 stars" and tab.count(css(".tile .earned")) == 2
}

test "far over par earns one star" {
  tab = open_tab("/")
  play(tab, "AAAAAAAAAABAA")
  wait(1s)
  expect text_of(tab, ".result h2") == "Orders filled" and tab.count(css(".result .earned")) == 1
}

test "a reload comes back to the same move, which can still be undone" {
  tab = open_level("Convoy")
  play(tab, "BBBBA")
  tab.click("Undo")
  tab.reload()
  expect text_of(tab, ".briefing h2") == "Convoy" and text_of(tab, ".moves") == "4"
  tab.click("Undo")
  expect text_of(tab, ".moves") == "3"
}

test "a damaged bookmark is followed only as far as it makes sense" {
  (stored, level, moves) = each(
    (`{"level":"Convoy","moves":[1,7,1]}`, "Convoy", "1"),
    (`{"level":"The Knot","moves":[1,2,2,0,2]}`, "The Knot", "3"),
    (`{"level":"Gone","moves":[1]}`, "First Date", "0"),
    (`{"level":`, "First Date", "0"),
  )
  tab = open_blank_tab()
  tab.store(:local, "body-meets-engine.bookmark", stored)
  tab.visit("/")
  expect text_of(tab, ".briefing h2") == level and text_of(tab, ".moves") == moves
}

test "today's level survives a reload and a second press, and tomorrow's is another" {
  set_time_limit(120s)
  tab = open_tab("/")
  tab.click("Daily")
  today = text_of(tab, ".briefing h2")
  expect today.starts_with("Rush Order ")
  play(tab, "A")
  tab.reload()
  tab.click("Daily")
  expect text_of(tab, ".briefing h2") == today and text_of(tab, ".moves") == "1"
  wait(24h)
  tab.click("Daily")
  expect text_of(tab, ".briefing h2") != today and text_of(tab, ".moves") == "0"
}

test "the page deals a date the same puzzle as ever, and takes up its saved moves and score" {
  tab = open_blank_tab()
  tab.store(:local, "body-meets-engine.scores", `{"best":{"Rush Order 2027-02-12":27}}`)
  place =
    `{"level":"Rush Order 2027-02-12","moves":[1,1,0,2,1,0,0,1,2,2,2,1,0,1,1,1,0,0,1,0,0,0,1,1]}`
  tab.store(:local, "body-meets-engine.bookmark", place)
  tab.visit("/")
  expect text_of(tab, ".moves, .par, .best") == "24 | 25 | 27"
  play(tab, "B")
  expect text_of(tab, ".remark") == "Every order is filled." and text_of(tab, ".best") == "25"
}

test "the game can still be won when the browser has no room to save it" {
  tab = open_tab("/")
  tab.set_storage_full(true)
  play(tab, "AABAA")
  wait(1s)
  expect text_of(tab, ".result h2") == "Flawless shift!"
  tab.click("Next level")
  expect text_of(tab, ".briefing h2") == "Mind the Tractor"
}

test "a level that's left while the browser has no room keeps its moves for that visit" {
  tab = open_level("Convoy")
  play(tab, "B")
  tab.set_storage_full(true)
  play(tab, "BB")
  for name in ["First Date", "Convoy"] { choose_level(tab, name) }

  expect text_of(tab, ".moves") == "3"
}

test "moves that the browser had no room for outlast hiding the tab" {
  tab = open_level("Convoy")
  play(tab, "B")
  tab.set_storage_full(true)
  play(tab, "BBBAA")
  tab.hide()
  tab.show()
  expect text_of(tab, ".moves") == "6"
  play(tab, "A")
  expect text_of(tab, ".moves") == "7"
}
