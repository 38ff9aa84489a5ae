import json
import test_tabs { css, wait }
import ./driving {
  begin_drag, color_over, doings, drag, forecasts_shown, is_plum, is_rust, open_bare_valley,
  open_game, open_page, play_to_end, saved_game, seeds_shown, waste_shown,
}
import ./rules/game { Game }
import ./rules/hex { spot_at }
import ./rules/scenes { bare_game, bare_valley }
import ./rules/wilds { old_grove }

with test_tabs

test "README.md's first season runs as it's shown" {
  set_time_limit(120s)
  (tab, dot) = (open_page(), spot_at(3, 7))
  expect seeds_shown(tab) == 100 and doings(tab)[0] == "Sees 11 in 7 steps"
  expect is_rust(color_over(tab, dot))
  begin_drag(tab, dot, spot_at(6, 7))
  expect tab.texts(css(".hint")) == ["6 patches for 6 seeds, 3 m out."]
  tab.pointer_up()
  expect seeds_shown(tab) == 94 and doings(tab)[0] == "Sees 17 in 7 steps"

  play_to_end(tab)
  expect doings(tab) == ["Full", "Full", "Full"] and waste_shown(tab) == ["", "14 wasted", ""]
  expect tab.texts(css(".tally dd"))[..2] == ["160", "92"]
  expect tab.has_text(css(".verdict"), "You earn 129 seeds.")

  for button in ["Replan", "Sedge in wave 2"] { tab.click(button) }
  expect forecasts_shown(tab)[1] == "Sees 14 in 7 steps"
  play_to_end(tab)
  expect tab.texts(css(".tally dd"))[..2] == ["160", "81"]
  expect tab.has_text(css(".verdict"), "You earn 139 seeds.")
  tab.click("Next season")
  expect seeds_shown(tab) == 233 and tab.texts(css(".ends b")).last() == "Willow"
}

test "the lake is drawn along the west side" {
  water = color_over(open_page(), spot_at(-3, 12))
  expect water.b > water.r + 50
}

test "the giant is drawn on the shore, and then in the old grove" {
  tab = open_page()
  expect is_plum(color_over(tab, spot_at(2, 18), height: 1.5))
  expect not is_plum(color_over(tab, old_grove, height: 1.5))
  tab.click("Call the herd")
  wait(3s)
  expect is_plum(color_over(tab, old_grove, height: 1.5))
  expect not is_plum(color_over(tab, spot_at(2, 18), height: 1.5))
}

test "a saved valley is drawn after a reload" {
  var valley = bare_valley()
  valley.set_ground(old_grove, :marsh)
  tab = open_game(Game { valley })
  tab.reload()
  marsh = color_over(tab, old_grove)
  expect marsh.b > marsh.r
}

test "a save that can't be read or played gives way to the first valley, and the page says so" {
  var blocked = bare_game()
  blocked.valley.set_cover(spot_at(2, 10), :boulder)
  saves: List<Text> = [`{"valley": {"patches": []}}`, json.encode(blocked)]
  tab = open_page()
  expect tab.count(css(".lost-save")) == 0
  tab.store(:local, "valley", saves[each(0, 1)])
  tab.reload()

  // The old grove has 17 tree ferns and 21 conifers, at the end of 11 meters of shore and trail.
  expect tab.is_visible("Sees 97 in 15 steps")
  expect tab.texts(css(".lost-save"))
    == ["Your saved game couldn't be read, so you're starting again in the first valley."]

  // The notice goes once there's a new game, and the old text is put aside.
  unread = tab.stored(:local, "valley")
  drag(tab, old_grove, spot_at(10, 18))
  expect tab.count(css(".lost-save")) == 0 and tab.stored(:local, "valley.unread") == unread
}

test "a save with a boulder where the next animal will start doesn't break the next season" {
  var blocked = Game(4)
  blocked.valley.set_cover(spot_at(2, 14), :boulder)
  tab = open_game(blocked)
  play_to_end(tab)
  tab.click("Next season")
  expect tab.texts(css("h2")) == ["Season 2", "The herd 4 of 9"]
}

test "the whole herd gets through a season in a wild valley" {
  set_time_limit(120s)
  tab = open_game(Game { ..Game(4), herd: 9 })
  tab.click("Call the herd")
  tab.click("Fast")
  wait(15s)
  expect tab.is_visible("Next season")
}

test "the page fits a phone, and a drag still lands where it's aimed" {
  tab = open_bare_valley()
  (width, height) = each((390, 800), (844, 390))
  tab.resize(width, height)
  expect not tab.overflows_horizontally(css("html"))
  tab.click("Boulder")
  drag(tab, spot_at(40, 30), spot_at(40, 30))
  expect saved_game(tab).valley.cover(spot_at(40, 30)) == :boulder
}

test "on a phone that's held sideways, a swipe beside the valley scrolls, and plants nothing" {
  tab = open_page()
  tab.resize(844, 390)
  tab.finger_down(css("html"), 60.0, 380.0)
  tab.finger_move(css("html"), 60.0, 100.0)
  tab.finger_up()
  wait(1s)
  expect seeds_shown(tab) == 100 and tab.bounding_box(css("#valley")).y < 0.0
}

// A finger on the valley plants, so the page can only be scrolled from what's left of the screen.
test "on any screen, the whole valley can be seen at once, with room left to scroll by" {
  set_time_limit(120s)
  tab = open_page()
  for width in [320, 667, 932, 1024, 1920] {
    for height in [280, 390, 600, 1080] {
      tab.resize(width, height)
      valley = tab.bounding_box(css("#valley"))
      expect valley.width <= F64(width) and valley.height <= F64(height) - 48.0
      expect (valley.width / valley.height).is_near(53.0 / 35.0, 0.01)
    }
  }
}

test "clicking about at random breaks nothing" {
  set_time_limit(180s)
  open_page().run_random_steps(30)
}
