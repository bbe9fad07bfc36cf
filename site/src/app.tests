import test_tabs { css, open_tab }

test "the first visit shows the example's board" with test_tabs {
  expect open_tab("/").count(css(".tile")) == 10
}
