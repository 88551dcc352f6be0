import test_tabs { css, open_tab, wait }

test "the harbor is open water" with test_tabs {
  tab = open_tab("/")
  wait(100ms)
  color = tab.color_at(css("canvas"), 88.0, 330.0)
  expect (color.r, color.g, color.b) == (0x12, 0x3a, 0x5c)
}
