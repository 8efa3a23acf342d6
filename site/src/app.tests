import test_tabs { css, open_tab }

test "the first factory has a rail, a belt, two parts and an exit" with test_tabs {
  tab = open_tab("/")
  expect tab.count(css(".rail")) == 1 and tab.count(css(".belt")) == 1
  expect tab.count(css(".part")) == 2
  expect tab.count(css(".zone.stretch")) == 2 and tab.count(css(".zone.exit")) == 1
}
