// Several tabs that share their storage. Refused text in two tabs is in typing.tests.
import random
import test_tabs { BrowserTab, css, open_tab, wait }
import ./helpers {
  choose_level, copy_level, described, make_crossroads, open_level, open_workshop, play,
  playing_mine, save_as, shown_level, text_of, tiles_in,
}

with test_tabs

// Saves eight moves of Convoy, as another tab might while this one is frozen.
fn play_unheard(tab: BrowserTab) {
  bookmark = `{"level":"Convoy","moves":[1,1,1,1,0,0,0,0]}`
  tab.store(:local, "body-meets-engine.bookmark", bookmark, is_heard: false)
}

test "a tab that was left open goes on from the moves that were made in another" {
  (first, second) = (open_level("Convoy"), open_level("Convoy"))
  play(second, "BBBBAAAAA")
  second.close()
  expect shown_level(first) == "Convoy | 9 | 10"
  play(first, "A")
  wait(2s)
  expect shown_level(first) == "Convoy | 10 | 10 | 10" and first.count(css(".result .earned")) == 3
}

test "play on another level changes nothing in a tab, not even its Redo" {
  first = open_tab("/")
  play(first, "AA")
  first.click("Undo")
  second = open_level("Convoy")
  play(second, "B")
  expect shown_level(first) == "First Date | 1 | 5"
  first.click("Redo")
  expect shown_level(first) == "First Date | 2 | 5" and shown_level(second) == "Convoy | 1 | 10"
  choose_level(second, "First Date")
  expect shown_level(second) == "First Date | 2 | 5"
  play(second, "B")
  expect shown_level(first) == "First Date | 3 | 5"
  play(first, "AA")
  for tab in [first, second] { expect shown_level(tab) == "First Date | 5 | 5 | 5" }
}

test "a tab that has missed the news catches up as it comes back into view" {
  tab = open_level("Convoy")
  tab.hide()
  play_unheard(tab)
  tab.show()
  expect shown_level(tab) == "Convoy | 8 | 10"
}

test "a step in a tab that has missed the news shows the saved moves, and overwrites none" {
  tab = open_level("Convoy")
  play(tab, "AA")
  tab.click("Undo")
  play_unheard(tab)
  tab.click(each("Advance B", "Undo", "Redo", "Restart"))
  expect shown_level(tab) == "Convoy | 8 | 10" and tab.is_disabled("Redo")
  tab.reload()
  expect shown_level(tab) == "Convoy | 8 | 10"
}

test "opening a level doesn't overwrite moves that the tab hasn't heard of" {
  tab = open_level("Spare Part")
  play_unheard(tab)
  choose_level(tab, "Convoy")
  expect shown_level(tab) == "Convoy | 8 | 10"
}

// `counts` has the number of moves at each step that Undo and Redo can reach.
data PlainTab { level: Int, counts: List<Int>, now: Int }

fn taken_up(level: Int, moves: Int) -> PlainTab {
  PlainTab { level, counts: List.filled_by(moves + 1, i => Int(i)), now: moves }
}

fn PlainTab.moves(self) -> Int { @counts[@now] }

fn PlainTab.step_to(edit self, moves: Int) {
  @counts.truncate(@now + 1)
  @counts.push(moves)
  @now += 1
}

// Neither level can jam, or be won by loop A alone.
test "whatever three tabs do, each shows its level's one set of moves" {
  set_time_limit(120s)
  names = ["Spare Part", "Two-Way Street"]
  tabs = List.filled_by(3, _ => open_level(names[0]))
  var plain = List.filled(3, taken_up(0, 0)), moves = [0, 0]
  var rng = random.new(each(0..4))
  for _ in 0..80 {
    who = rng.below(3)
    (tab, key) = (tabs[who], ["a", "a", "a", "z", "z", "y", "y", "r", "choose"][rng.below(9)])
    edit it = plain[who]
    if key != "choose" { tab.press(key) }
    match key {
      "a" => it.step_to(it.moves() + 1)
      "z" => it.now = max(it.now - 1, 0)
      "y" => it.now = min(it.now + 1, it.counts.size - 1)
      "r" => if it.moves() > 0 { it.step_to(0) }
      else => {
        chosen = rng.below(2)
        choose_level(tab, names[chosen])
        if chosen != it.level { it = taken_up(chosen, moves[chosen]) }
      }
    }

    moves[it.level] = it.moves()
    for i, edit other in plain {
      count = moves[other.level]
      if other.moves() != count { other = taken_up(other.level, count) }
      expect text_of(tabs[i], ".briefing h2, .moves") == "{names[other.level]} | {count}"
      expect tabs[i].is_enabled("Redo") == (other.now < other.counts.size - 1)
    }
  }
}

test "two tabs keep each other's unfinished moves" {
  (first, second) = (open_level("Convoy"), open_level("Spare Part"))
  for _ in 0..3 {
    play(first, "B")
    play(second, "BA")
  }

  first.reload()
  expect text_of(first, ".briefing h2") == "Spare Part" and text_of(first, ".moves") == "6"
  choose_level(first, "Convoy")
  expect text_of(first, ".moves") == "3"
}

test "two tabs play their own levels, and keep each other's scores" {
  (first, second) = (open_tab("/"), open_level("Mind the Tractor"))
  play(first, "AABA")
  play(second, "BBBBAA")
  play(first, "A")
  play(second, "A")
  first.click("Levels")
  expect text_of(first, ".detail") == "6 of 54 stars"
    and text_of(first, ".briefing h2") == "First Date"
}

test "two tabs share the draft, and Undo in one doesn't erase the other's work" {
  set_time_limit(120s)
  (first, second) = (open_workshop(), open_workshop())
  make_crossroads(first)
  second.click("Reverse A")
  first.click("Undo edit")
  expect described(first) == described(second)
  expect text_of(first, ".loops li span") == "Rail, counterclockwise | Belt, clockwise"
}

test "two tabs keep each other's floors" {
  set_time_limit(120s)
  (first, second) = (open_workshop(), open_workshop())
  for (tab, name) in [(first, "Convoy"), (second, "Spare Part")] {
    copy_level(tab, name)
    save_as(tab, name)
  }

  expect tiles_in(first) == "Convoy | Par 10 | Spare Part | Par 18"
}

test "a floor that another tab renames plays on under its old name until a reload" {
  set_time_limit(120s)
  first = playing_mine()
  play(first, "AA")
  second = open_tab("/")
  _ = shown_level(second)
  second.click("Workshop")
  save_as(second, "Ours", by: "Replace “Mine”")
  expect shown_level(first) == "Mine | 2 | 5"
  first.click("Levels")
  expect text_of(first, "[aria-current] strong") == "Ours"
  first.click("Close")
  play(first, "B")
  expect shown_level(first) == "Mine | 3 | 5" and shown_level(second) == "Ours | 3 | 5"
  first.reload()
  expect shown_level(first) == "Ours | 3 | 5"
}
