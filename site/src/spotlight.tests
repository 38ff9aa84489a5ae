import json
import test_tabs { BrowserTab, TestColor, css, wait }
import ./driving {
  color_over, forecasts_shown, is_plum, is_rust, open_game, open_page, pixel_of, play_to_end,
  saved_game,
}
import ./rules/foresight { Forecast, first_beat, forecasts_for, foresee }
import ./rules/game { Game, first_valley }
import ./rules/hex { Spot, spot_at }
import ./rules/scenes { in_waves, season_of, second_season }
import ./rules/wilds { old_grove }

with test_tabs

fn names_pressed(tab: BrowserTab) -> List<Text> { tab.texts(css(`.who [aria-pressed="true"]`)) }

fn colors_at(tab: BrowserTab, spots: [Spot]) -> List<TestColor> {
  wait(300ms)
  spots.map(spot => {
    (x, y) = pixel_of(tab, spot)
    tab.color_at(css("#valley"), x, y)
  })
}

// The first is in a crescent of Pip's, the second in Juniper's and Sedge's, and the last in
// Willow's.
const in_crescents = [spot_at(6, 9), spot_at(18, 18), spot_at(4, 25)]

test "picking one out shows just its crescents and crosses, and changes nothing in the game" {
  set_time_limit(120s)
  planned = in_waves(second_season(), [1, 1, 1, 2])
  (tab, played) = (open_game(planned), season_of(planned))
  crushed = played.animals[3].trampled
  play_to_end(tab)
  wait(2s)
  (tinted, figures) = (colors_at(tab, in_crescents), tab.texts(css("aside section")))

  tab.click("Willow")
  tints = colors_at(tab, in_crescents)
  expect tints[0] != tinted[0] and tints[1] != tinted[1] and tints[2] == tinted[2]
  expect colors_at(tab, crushed).count(is_rust) == 34
  expect not is_plum(color_over(tab, old_grove, height: 1.5))

  tab.click("Juniper")
  expect names_pressed(tab) == ["Juniper"]
  switched = colors_at(tab, in_crescents)
  expect switched[0] == tints[0] and switched[2] != tinted[2]
  expect switched[1] != tints[1] and switched[1] != tinted[1]
  expect colors_at(tab, crushed).count(is_rust) == 0
  expect is_plum(color_over(tab, old_grove, height: 1.5))
  expect tab.texts(css("aside section")) == figures

  tab.click("Juniper")
  expect names_pressed(tab) == [] and colors_at(tab, in_crescents) == tinted

  // Bodies, tails and necks can now hide a cross again.
  in_the_open =
    crushed.filter(spot => played.browsing.bodies.all(it => it.at.distance_squared(spot) > 25))
  expect in_the_open.size > 5 and colors_at(tab, in_the_open).all(is_rust)
  tab.click("Replan")
  expect saved_game(tab) == planned and tab.is_disabled("Undo")
}

test "while planting, only the picked animal has lines, whichever wave it's in" {
  tab = open_game(in_waves(Game(first_valley), [1, 1, each(1, 2)]))
  expect forecasts_shown(tab)[2].starts_with("Sees")
  :sees(trip) = forecasts_of(saved_game(tab))[2] else panic("Juniper sees nothing")
  marked = color_over(tab, trip.choice.stand.at, height: -0.3)
  tab.click("Pip")
  expect color_over(tab, trip.choice.stand.at, height: -0.3) != marked
  tab.click("Juniper")
  expect color_over(tab, trip.choice.stand.at, height: -0.3) == marked
}

fn forecasts_of(planned: Game) -> List<Forecast> {
  forecasts_for(planned, first_beat(planned), foresee(planned))
}

test "the choice lasts through every phase and Undo, but not a reload or a new valley" {
  set_time_limit(120s)
  tab = open_page()
  for button in ["Pip in wave 2", "Sedge"] { tab.click(button) }
  for button in [
    "Undo", "Call the herd", "Skip", "Replan", "Call the herd", "Skip", "Next season",
  ] {
    tab.click(button)
    expect names_pressed(tab) == ["Sedge"]
  }

  tab.reload()
  expect names_pressed(tab) == []
  for button in ["Call the herd", "Pip", "New valley", "Cancel"] { tab.click(button) }
  expect names_pressed(tab) == ["Pip"]
  for button in ["New valley", "Start over"] { tab.click(button) }
  expect names_pressed(tab) == []
}

test "everyone is shown again if another tab takes away the animal that was picked out" {
  tab = open_game(second_season())
  tab.click("Willow")
  tab.store(:local, "valley", json.encode(Game(first_valley)))
  expect is_plum(color_over(tab, spot_at(2, 18), height: 1.5))
  tab.store(:local, "valley", json.encode(second_season()))
  expect names_pressed(tab) == []
}
