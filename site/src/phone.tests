// The page's layout on a phone, and in other small windows.
import test_tabs { BrowserTab, css, open_blank_tab, open_tab, role, wait }
import ./helpers {
  choose_level, link_to, open_level, play, shown_level, shown_line, square, text_of, tiles_in,
  verdict_in,
}
import ./rules/campaign { levels }
import ./rules/design_helpers { copied }
import ./rules/edits { Edit }

with test_tabs

test "the busiest level and every dialog fit a small phone, with the desk in reach" {
  set_time_limit(120s)
  tab = open_level("Grand Opening")
  tab.resize(360, 700)
  expect not tab.overflows_horizontally(css("html"))
  hint = tab.bounding_box("Hint")
  expect hint.y + hint.height <= 700.0
  for dialog in ["Levels", "Workshop", "Showroom", "How to play"] {
    tab.click(dialog)
    expect not tab.overflows_horizontally(css("dialog"))
    tab.click("Close")
  }
}

test "the masthead fits at any width" {
  set_time_limit(120s)
  tab = open_tab("/")
  for width in [360, 641, 700, 800, 860] {
    tab.resize(width, 700)
    expect not tab.overflows_horizontally(css(".masthead"))
  }
}

test "on a phone every floor fills the width and the desk is in reach, order names or not" {
  set_time_limit(240s)
  tab = open_level("First Date")
  tab.resize(360, 740)
  for level in levels {
    choose_level(tab, level.name)
    for _ in 0..2 {
      tab.tap("Order names")
      expect tab.bounding_box(css(".concrete")).width > 330.0
      expect tab.bounding_boxes(css(".desk button")).all(it => it.y + it.height <= 740.0)
      switch = tab.bounding_box("Floor in words")
      expect tab.bounding_boxes(css(".sign")).all(sign => not sign.overlaps(switch))
      expect not tab.overflows_horizontally(css("html"))
    }
  }
}

test "a phone marks the special orders, and names every order after one tap" {
  set_time_limit(120s)
  tab = open_level("County Fair")
  tab.resize(360, 740)
  expect tab.bounding_boxes(css(".rosette")).size == 3
  for name in ["tractor-engined racer", "rocket-powered ice-cream van", "electric tractor"] {
    expect tab.is_visible(css("[data-name='{name}'] + .rosette"))
  }

  tab.tap("Order names")
  expect tab.texts(css(".names :is(strong, small)")).chunks(2).map(pair => pair.join(": ")) == [
    "Tractor-engined racer: Special order",
    "Rocket-powered ice-cream van: Special order",
    "V12 limousine: Waiting",
    "Clockwork bubble car: Waiting",
    "Electric tractor: Special order",
  ]
  expect tab.bounding_boxes(css(".names strong")).all(it => it.width > 60.0 and it.height > 12.0)
  expect not tab.bounding_box(css(".names")).overlaps(tab.bounding_box(css(".concrete")))
  expect not tab.overflows_horizontally(css("html, .names, .names .words"))
  tab.tap("Order names")
  expect tab.count(css(".names")) == 0
}

test "on a phone the orders' names follow the play, and a wide screen has its usual sheet" {
  set_time_limit(120s)
  tab = open_level("The Customer Is Right")
  tab.resize(799, 740)
  tab.tap("Order names")
  play(tab, "ABBBBBBBBBABB")
  expect text_of(tab, ".names small") == "On the line | On the line | Waiting"
  expect tab.count(css(".strip .rosette")) == 2
  tab.resize(800, 740)
  expect not tab.is_visible(css(".names, .rosette, .unfold"))
}

test "on a phone the orders' names can be read over the result card, whose buttons stay free" {
  set_time_limit(120s)
  tab = open_level("The Customer Is Right")
  tab.resize(360, 740)
  play(tab, "ABBBBBBBBBABBAAA")
  wait(4s)
  tab.tap("Order names")
  tab.hover(css(".names li:last-child strong"))
  tab.tap("Next level")
  expect text_of(tab, ".briefing h2") == "Full Steam"
}

test "on a phone the floor in words leaves the floor its size, and the levers in reach" {
  set_time_limit(120s)
  tab = open_level(each("Level Crossing", "County Fair"))
  tab.resize(360, 740)
  floor = tab.bounding_box(css(".concrete"))
  tab.tap("Floor in words")
  expect tab.bounding_box(css(".concrete")).width >= floor.width
  expect not tab.overflows_horizontally(css("html"))
  expect tab.bounding_boxes(css(".lever")).all(lever => lever.y + lever.height <= 740.0)
}

test "the longest name makes a link of under 500 characters, which opens on a small phone" {
  set_time_limit(120s)
  name = each("🇳🇿", "W").repeat(30)
  tab = open_tab(link_to(copied("Grand Opening", name: name)))
  tab.resize(360, 740)
  expect shown_level(tab) == "{name} | 0 | 26" and not tab.overflows_horizontally(css("html"))
  expect tiles_in(tab) == "{name} | Par 26"
  tab.click("Levels")
  expect tab.bounding_box(css(".floor strong")).width
    <= tab.bounding_box(css(".floors > .floor")).width
  tab.click("Close")
  for button in ["Levels", "Edit {name}", "Share"] {
    tab.click(button)
    expect not tab.overflows_horizontally(css("dialog"))
  }

  expect tab.value("Link").size <= 500
}

test "on a small phone the whole of the longest note shows, and the loops' buttons are in reach" {
  set_time_limit(120s)
  (name, character) = each(("County Fair", "W"), ("W".repeat(30), "🚜"))
  note = character.repeat(80)
  tab = open_tab(link_to(copied("County Fair", name: name, note: note)))
  tab.resize(360, 740)
  expect shown_line(tab) == note and not tab.overflows_horizontally(css("html, .briefing p"))
  words = tab.bounding_box(css(".briefing p bdi"))
  expect words.x >= 0.0 and words.x + words.width <= 360.0
  expect words.y >= 0.0 and words.y + words.height <= tab.bounding_box(css(".sheet")).y
  expect not words.overlaps(tab.bounding_box(css(".desk")))
  expect tab.count(css(".lever")) == 4
  expect tab.bounding_boxes(css(".desk button")).all(it => it.y + it.height <= 740.0)
}

test "on a small phone with the longest note, the desk doesn't cover the result's buttons" {
  set_time_limit(120s)
  tab = open_tab(link_to(copied("First Date", name: "W".repeat(30), note: "🚜".repeat(80))))
  tab.resize(360, 740)
  _ = shown_level(tab)
  play(tab, "AABAA")
  wait(4s)
  expect not tab.bounding_box("Play again").overlaps(tab.bounding_box(css(".desk")))
}

test "a floor can be made by touch on a small phone, with plan, tools and verdict all in sight" {
  set_time_limit(120s)
  tab = open_blank_tab()
  tab.add_touch_screen()
  tab.resize(360, 740)
  tab.visit("/")
  tab.tap("Workshop")
  for target in [square(1, 1), square(2, 2), role(:radio, "Belt"), square(2, 2), square(3, 3)] {
    tab.tap(target)
  }

  for (tool, x) in [("Exit", 2), ("ice-cream van", 1), ("battery", 3)] {
    tab.tap(role(:radio, tool))
    tab.tap(square(x, 2))
  }

  expect verdict_in(tab) == "Par 6"
  expect not tab.overflows_horizontally(css("dialog"))
  foot = tab.bounding_box(css(".outcome"))
  expect foot.y + foot.height <= 740.0
  for box in tab.bounding_boxes(css(".square, .tool")) {
    expect box.width >= 40.0
      and box.height >= 40.0
      and box.y >= 0.0
      and box.y + box.height <= foot.y
  }
}

const floor_parts = ".board .handle, .board .zone"

// Scrolls the highest of a floor's parts to near the top of the window, if the page goes that far.
// They then have to be in the window, and clear of all the covers.
fn expect_whole_in_view(tab: BrowserTab, window: (Int, Int), parts: Str, covers: Str) {
  top = tab.bounding_boxes(css(parts)).map(it => it.y).min() else panic("there's no floor")
  tab.scroll_by(css(if tab.count(css("dialog")) > 0 { "dialog" } else { "main" }), 0.0, top - 10.0)
  wait(1s)
  panels = tab.bounding_boxes(css(covers))
  for box in tab.bounding_boxes(css(parts)) {
    expect box.x >= 0.0 and box.x + box.width <= F64(window.0)
    expect box.y >= 0.0 and box.y + box.height <= F64(window.1)
    expect not panels.any(it => it.overlaps(box))
  }
}

test "on a phone that's turned sideways, a floor can be scrolled into clear view, and played" {
  set_time_limit(120s)
  (level, note) = each(("First Date", ""), ("County Fair", "W".repeat(80)))
  window = each((740, 360), (667, 375))
  tab = open_tab(link_to(copied(level, note: note)))
  tab.resize(window.0, window.1)
  _ = shown_level(tab)
  expect_whole_in_view(tab, window, floor_parts, "button, .desk, .sheet, .briefing")
  for line in 0..copied(level).blueprint.loops.size {
    tab.tap(css(".lever.line-{line}"))
    expect text_of(tab, ".moves") == "1"
    tab.tap("Undo")
  }
}

type Sight = floor | floor_with_lists | campaign_with_lists | workshop_plan

test "in a small window of any shape, nothing keeps a floor from being seen whole" {
  set_time_limit(120s)
  sight = each(Sight.all)
  tab = open_tab(link_to(copied("County Fair", note: "W".repeat(80))))
  _ = shown_level(tab)
  if sight == :campaign_with_lists { choose_level(tab, "Convoy") }
  if sight is :floor_with_lists | :campaign_with_lists { tab.click("Floor in words") }
  if sight == :workshop_plan { tab.click("Workshop") }
  for width in [360, 568, 799, 932] {
    for height in [320, 375, 430, 480, 543, 544, 740] {
      tab.resize(width, height)
      if sight == :workshop_plan {
        expect_whole_in_view(tab, (width, height), ".squares", ".outcome, .toolbar, .toolbox")
      } else {
        expect_whole_in_view(tab, (width, height), floor_parts, ".desk, .sheet, .briefing, .lists")
      }
    }
  }
}
