import test_tabs { css, open_tab }

test "every body is drawn with every engine" with test_tabs {
  tab = open_tab("/")
  expect tab.count(css(".portrait")) == 25 and tab.is_visible("tractor-engined limousine")
}
