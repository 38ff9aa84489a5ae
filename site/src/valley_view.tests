import test_tabs { css }
import ./driving { color_over, drag, is_rust, open_game, sparse_game }
import ./rules/hex { spot_at }

with test_tabs

test "each animal's first stand is drawn and listed, and follows what's planted" {
  tab = open_game(sparse_game())
  expect tab.texts(css(".doing")) == ["Sees 1 in 4 steps", "Nothing in range", "Sees 3 in 10 steps"]
  expect not is_rust(color_over(tab, spot_at(12, 4)))

  // Pip takes 14 meters to the stand, and 4 of them are the shore where Atlas will start.
  drag(tab, spot_at(12, 4), spot_at(16, 4))
  tab.click("Line")  // This takes the arc's peg off the stand.
  expect tab.texts(css(".doing"))[0] == "Sees 13 in 28 steps"
  expect is_rust(color_over(tab, spot_at(12, 4)))
}

test "a season leaves stubble, a bare trunk, a tinted crescent and a trampled seedling" {
  tab = open_game(sparse_game())
  (near_fern, far_fern, conifer) = (spot_at(4, 10), spot_at(11, 10), spot_at(12, 18))
  expect color_over(tab, far_fern, height: -0.3).r < 150
  expect color_over(tab, conifer, height: 2.45).r < 60
  expect not is_rust(color_over(tab, near_fern))

  tab.click("Call the herd")
  tab.click("Skip")
  expect color_over(tab, far_fern, height: -0.3).r > 200
  expect color_over(tab, conifer, height: 2.6).r > 150
  expect is_rust(color_over(tab, near_fern))

  // Juniper stood at column 5, so its crescent ends between these two.
  expect color_over(tab, spot_at(11, 20)).b > color_over(tab, spot_at(14, 20)).b + 15
}
