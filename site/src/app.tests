import test_tabs { css, open_tab }

test "the tank shows every piece of a puzzle" with test_tabs {
  tab = open_tab("/")
  expect tab.count(css(".tank .piece")) == 8 and tab.count(css(".tank .key")) == 1
}
