import test_tabs { TestColor, wait }
import ./driving {
  color_over, doings, drag, forecasts_shown, is_rust, open_game, open_page, play_to_end,
  sparse_game,
}
import ./rules/game { Game, first_valley }
import ./rules/hex { spot_at }
import ./rules/scenes { fenced_game, in_waves, starved_game }

with test_tabs

test "a later wave is thinking at first, and then sees what the earlier ones will leave" {
  tab = open_game(in_waves(starved_game(), [2, 1, 3]))
  expect doings(tab) == ["Thinking", "Sees 34 in 17 steps", "Thinking"]
  expect forecasts_shown(tab) == ["Nothing in range", "Sees 34 in 17 steps", "Sees 42 in 26 steps"]
}

test "a waiting body counts in the forecast of an animal that it shuts in" {
  tab = open_game(in_waves(fenced_game(), [1, 2, 1]))
  expect forecasts_shown(tab)[1..] == ["Sees 62 in 35 steps", "Nothing in range"]
}

test "a stroke, Undo and the next season each put a later wave's forecast out of date at once" {
  tab = open_game(in_waves(Game(first_valley), [1, 2, 1]))
  expect forecasts_shown(tab)[1] == "Sees 14 in 7 steps"
  drag(tab, spot_at(4, 24), spot_at(9, 24))
  expect doings(tab)[1] == "Thinking"
  expect forecasts_shown(tab)[1] == "Sees 22 in 6 steps"
  tab.click("Undo")
  expect doings(tab)[1] == "Thinking"
  expect forecasts_shown(tab)[1] == "Sees 14 in 7 steps"
  play_to_end(tab)
  tab.click("Next season")
  expect doings(tab)[1] == "Thinking"
}

test "a forecast that's still being worked out is dropped when the plan changes again" {
  tab = open_page()
  tab.click("Sedge in wave 2")
  wait(each(0ms, 30ms, 55ms))
  tab.click("Juniper in wave 3")
  always(() => doings(tab)[1] != "Sees 14 in 7 steps", () => wait(1s))
  settled = doings(tab)
  tab.reload()
  expect settled == forecasts_shown(tab) and settled.all(text => text.starts_with("Sees"))
}

fn is_chalk(color: TestColor) -> Bool { color.r > 240 and color.g > 235 and color.b > 215 }

test "a later wave's stand is a ring and not a dot, and is drawn only while planting" {
  var game = sparse_game()
  _ = game.place(:clear, [spot_at(4, 10), spot_at(11, 10)])
  _ = game.place(:fern, [spot_at(14, 10)])
  (stand, wave) = (spot_at(10, 10), each(1, 2))
  tab = open_game(in_waves(game, [wave, 1, 1]))
  expect forecasts_shown(tab)[0] == "Sees 1 in 20 steps"
  expect is_chalk(color_over(tab, stand, height: -0.33))
  expect is_rust(color_over(tab, stand, height: -0.43)) == (wave == 2)

  for button in ["Call the herd", "Pause"] { tab.click(button) }
  expect is_chalk(color_over(tab, stand, height: -0.33)) == (wave == 1)
}
