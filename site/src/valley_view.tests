import test_tabs { BrowserTab, TestColor, css, wait }
import ./driving { color_over, drag, is_rust, open_game, pixel_of, play_to_end, sparse_game }
import ./rules/game { Game }
import ./rules/hex { Facing, spot_at }
import ./rules/planting { Stroke }
import ./rules/point { center_of }
import ./rules/valley { Patch, whole }

with test_tabs

test "each animal's first stand is drawn and listed, and follows what's planted" {
  tab = open_game(sparse_game())
  expect tab.texts(css(".doing")) == ["Sees 1 in 4 steps", "Nothing in range", "Sees 3 in 10 steps"]
  expect not is_rust(color_over(tab, spot_at(12, 4)))

  // Pip takes 14 meters to the stand, and 4 of them are the shore where Atlas will start.
  drag(tab, spot_at(12, 4), spot_at(16, 4))
  tab.click("Line")  // This takes the arc's flag off the stand.
  expect tab.texts(css(".doing"))[0] == "Sees 13 in 28 steps"
  expect is_rust(color_over(tab, spot_at(12, 4)))
}

test "a season leaves stubble, a bare trunk, a tinted crescent and a trampled seedling" {
  tab = open_game(sparse_game())
  (near_fern, far_fern, conifer) = (spot_at(4, 10), spot_at(11, 10), spot_at(12, 18))
  expect color_over(tab, far_fern, height: -0.3).r < 150
  expect color_over(tab, conifer, height: 2.45).r < 60
  expect not is_rust(color_over(tab, near_fern))

  play_to_end(tab)
  expect color_over(tab, far_fern, height: -0.3).r > 200
  expect color_over(tab, conifer, height: 2.6).r > 150
  expect is_rust(color_over(tab, near_fern))

  // Juniper stood at column 5, so its crescent ends between these two.
  expect color_over(tab, spot_at(11, 20)).b > color_over(tab, spot_at(14, 20)).b + 15
}

// The colors along a line, about an eighth of a meter apart.
fn colors_along(tab: BrowserTab, from: Spot, to: Spot) -> List<TestColor> {
  wait(300ms)
  ((x, y), (to_x, to_y)) = (pixel_of(tab, from), pixel_of(tab, to))
  count = 80
  List.filled_by(count, i => {
    share = F64(i) / F64(count)
    tab.color_at(css("#valley"), x + (to_x - x) * share, y + (to_y - y) * share)
  })
}

// The ends of a line of patches in each cliff, and the way from there to the valley's floor.
const cliffs: List<(Spot, Spot, Facing)> = [
  (spot_at(14, -1), spot_at(24, -1), :southeast),
  (spot_at(14, 36), spot_at(24, 36), :northwest),
  (spot_at(48, 4), spot_at(48, 14), :west),
]

test "dashed arcs and crescents stop at the foot of each cliff" {
  set_time_limit(120s)
  (from, to, inward) = each(cliffs)

  // Pip goes to some ferns at the cliff's foot, and then out of the way to a lone one.
  var valley = sparse_game().valley
  for edit patch in valley.patches {
    patch = Patch {
      ground: :shore,
      cover: if patch.cover == :boulder { :boulder } else { :nothing },
    }
  }

  foot = Stroke(:brush, center_of(from).toward(center_of(to), 0.5).nearest_spot().next(inward))
  for spot in foot.spots + [spot_at(32, 18)] { valley.set_cover(spot, whole(:fern)) }

  // Juniper has nothing to eat, so picking it out hides every mark.
  tab = open_game(Game { valley })
  for is_played in [false, true] {
    if is_played { play_to_end(tab) }
    tab.click("Juniper")
    cliff = colors_along(tab, from, to)
    floor = colors_along(tab, from.next(inward), to.next(inward))
    tab.click("Juniper")
    expect colors_along(tab, from, to) == cliff
    expect colors_along(tab, from.next(inward), to.next(inward)) != floor
  }
}
