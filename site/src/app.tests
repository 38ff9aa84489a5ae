import test_tabs { wait }
import ./driving { color_over, is_plum, open_game, open_page }
import ./rules/game { Game }
import ./rules/hex { spot_at }
import ./rules/valley { Valley }
import ./rules/wilds { old_grove }

with test_tabs

test "the lake is drawn along the west side" {
  water = color_over(open_page(), spot_at(-3, 12))
  expect water.b > water.r + 50
}

test "the giant is drawn on the shore, and then in the old grove" {
  tab = open_page()
  expect is_plum(color_over(tab, spot_at(2, 18), height: 1.5))
  expect not is_plum(color_over(tab, old_grove, height: 1.5))
  tab.click("Call the herd")
  wait(3s)
  expect is_plum(color_over(tab, old_grove, height: 1.5))
  expect not is_plum(color_over(tab, spot_at(2, 18), height: 1.5))
}

test "a saved valley is drawn after a reload" {
  var valley = Valley()
  valley.set_ground(old_grove, :marsh)
  tab = open_game(Game { valley })
  tab.reload()
  marsh = color_over(tab, old_grove)
  expect marsh.b > marsh.r
}

test "a save that can't be read gives way to the first valley" {
  tab = open_page()
  tab.store(:local, "valley", `{"valley": {"patches": []}}`)
  tab.reload()
  trail = color_over(tab, old_grove)
  expect trail.r > 220 and trail.g > 200
}
