import test_tabs { TestColor, css, open_tab, wait }

test "the river has its finish line" with test_tabs {
  tab = open_tab("/")
  wait(100ms)
  expect tab.color_at(css("canvas"), 762, 80) == TestColor { r: 232, g: 69, b: 47, a: 255 }
}
