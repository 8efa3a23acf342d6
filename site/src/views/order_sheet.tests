import test_tabs { css, wait }
import ../helpers { choose_level, open_level, play, text_of }
import ../rules/campaign { levels }

with test_tabs

test "special orders are listed with the engines that they want" {
  tab = open_level("The Customer Is Right")
  expect text_of(tab, ".order strong")
    == "rocket-powered tractor | V12 bubble car | electric ice-cream van"
  expect text_of(tab, ".order small") == "Special order | Special order | Waiting"
}

test "the sheet and the result both picture the cars that were ordered" {
  tab = open_level("The Customer Is Right")
  play(tab, "ABBBBBBBBBABBAAA")
  wait(2s)
  for name in ["rocket-powered tractor", "V12 bubble car", "electric ice-cream van"] {
    expect tab.count(css(".delivered [data-name='{name}']")) == 1
    expect tab.count(css(".result [data-name='{name}']")) == 1
  }
}

test "a car that can't reach an exit is marked as stuck, until it's undone" {
  tab = open_level("Level Crossing")
  play(tab, "AAA")
  expect text_of(tab, ".lost strong") == "rocket-powered racer"
  expect text_of(tab, ".lost small") == "Stuck"
  tab.click("Undo")
  expect text_of(tab, ".lost") == ""
}

test "a phone marks the special orders, and names every order after one tap" {
  set_time_limit(120s)
  tab = open_level("County Fair")
  tab.resize(360, 740)
  expect tab.bounding_boxes(css(".rosette")).size == 3
  for name in ["tractor-engined racer", "rocket-powered ice-cream van", "electric tractor"] {
    expect tab.is_visible(css("[data-name='{name}'] + .rosette"))
  }

  tab.tap("Order names")
  expect tab.texts(css(".names :is(strong, small)")).chunks(2).map(pair => pair.join(": ")) == [
    "Tractor-engined racer: Special order",
    "Rocket-powered ice-cream van: Special order",
    "V12 limousine: Waiting",
    "Clockwork bubble car: Waiting",
    "Electric tractor: Special order",
  ]
  expect tab.bounding_boxes(css(".names strong")).all(it => it.width > 60.0 and it.height > 12.0)
  expect not tab.bounding_box(css(".names")).overlaps(tab.bounding_box(css(".concrete")))
  expect not tab.overflows_horizontally(css("html, .names, .names .words"))
  tab.tap("Order names")
  expect tab.count(css(".names")) == 0
}

test "a phone's names follow the play, and a wide screen shows just its usual sheet" {
  set_time_limit(120s)
  tab = open_level("The Customer Is Right")
  tab.resize(799, 740)
  tab.tap("Order names")
  play(tab, "ABBBBBBBBBABB")
  expect text_of(tab, ".names small") == "On the line | On the line | Waiting"
  expect tab.count(css(".strip .rosette")) == 2
  tab.resize(800, 740)
  expect not tab.is_visible(css(".names, .rosette, .unfold"))
}

test "on a phone every floor fills the width and the desk is in reach, with or without the names" {
  set_time_limit(240s)
  tab = open_level("First Date")
  tab.resize(360, 740)
  for level in levels {
    choose_level(tab, level.name)
    for _ in 0..2 {
      tab.tap("Order names")
      expect tab.bounding_box(css(".concrete")).width > 330.0
      expect tab.bounding_boxes(css(".desk button")).all(it => it.y + it.height <= 740.0)
      switch = tab.bounding_box("Floor in words")
      expect tab.bounding_boxes(css(".sign")).all(sign => not sign.overlaps(switch))
      expect not tab.overflows_horizontally(css("html"))
    }
  }
}

test "the names can be read over the result card, whose buttons stay free" {
  set_time_limit(120s)
  tab = open_level("The Customer Is Right")
  tab.resize(360, 740)
  play(tab, "ABBBBBBBBBABBAAA")
  wait(4s)
  tab.tap("Order names")
  tab.hover(css(".names li:last-child strong"))
  tab.tap("Next level")
  expect text_of(tab, ".briefing h2") == "Full Steam"
}
