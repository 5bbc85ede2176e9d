import test_tabs { css, open_tab }

test "every level's map is drawn" with test_tabs {
  expect open_tab("/").count(css(".landscape")) == 11
}
