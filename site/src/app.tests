import test_tabs { css, open_tab }

test "the lake is drawn along the west side" with test_tabs {
  water = open_tab("/").color_at(css("canvas"), 5.0, 300.0)
  expect water.b > water.r + 50
}
