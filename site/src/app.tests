import test_tabs { css, open_tab }

test "the page shows all twelve animals" with test_tabs {
  expect open_tab("/").count(css(".portrait")) == 12
}
