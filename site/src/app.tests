import test_tabs { wait }
import ./driving { color_over, is_plum, open_page }
import ./rules/hex { spot_at }
import ./rules/wilds { old_grove }

with test_tabs

test "the lake is drawn along the west side" {
  water = color_over(open_page(), spot_at(-3, 12))
  expect water.b > water.r + 50
}

test "the giant is drawn on the shore, and then in the old grove" {
  tab = open_page()
  expect is_plum(color_over(tab, spot_at(2, 18), height: 1.5))
  expect not is_plum(color_over(tab, old_grove, height: 1.5))
  tab.click("Call the herd")
  wait(3s)
  expect is_plum(color_over(tab, old_grove, height: 1.5))
  expect not is_plum(color_over(tab, spot_at(2, 18), height: 1.5))
}
