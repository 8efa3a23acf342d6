import test_tabs { css, wait }
import ../helpers { open_level, play, text_of }

with test_tabs

test "special orders are listed with the engines that they want" {
  tab = open_level("The Customer Is Right")
  expect text_of(tab, ".order strong")
    == "rocket-powered tractor | V12 bubble car | electric ice-cream van"
  expect text_of(tab, ".order small") == "Special order | Special order | Waiting"
}

test "the sheet and the result both picture the cars that were ordered" {
  tab = open_level("The Customer Is Right")
  play(tab, "ABBBBBBBBBABBAAA")
  wait(2s)
  for name in ["rocket-powered tractor", "V12 bubble car", "electric ice-cream van"] {
    expect tab.count(css(".delivered [data-name='{name}']")) == 1
    expect tab.count(css(".result [data-name='{name}']")) == 1
  }
}

test "a car that can't reach an exit is marked as stuck, until it's undone" {
  tab = open_level("Level Crossing")
  play(tab, "AAA")
  expect text_of(tab, ".lost strong") == "rocket-powered racer"
  expect text_of(tab, ".lost small") == "Stuck"
  tab.click("Undo")
  expect text_of(tab, ".lost") == ""
}
