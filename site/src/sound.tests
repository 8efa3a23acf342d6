import test_tabs { open_tab }
import ./helpers { text_of }

with test_tabs

test "the sound is off until it's asked for, and then stays on" {
  tab = open_tab("/")
  expect tab.attribute("Sound", "aria-pressed") == "false"
  tab.click("Sound")
  tab.reload()
  expect tab.attribute("Sound", "aria-pressed") == "true"
  helpers.play(tab, "AABAA")
  expect text_of(tab, ".remark") == "Every order is filled."
  tab.click("Sound")
  expect tab.attribute("Sound", "aria-pressed") == "false"
}
