import test_tabs { css, open_tab }

test "every word is listed with a picture" with test_tabs {
  expect open_tab("/").count(css("li .picture")) == Word.all.size
}
