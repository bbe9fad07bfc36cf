import test_tabs { css, open_tab }

test "each block of the catalog is drawn" with test_tabs {
  expect open_tab("/").count(css("figure rect[fill]")) == 31
}
