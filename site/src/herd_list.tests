import test_tabs { BrowserTab, becomes_true, css }
import ./driving { open_game, open_page, waste_shown }
import ./rules/game { Game }
import ./rules/scenes { bare_valley, land_of_plenty }

with test_tabs

fn goal_shown(tab: BrowserTab) -> Text { tab.texts(css(".goal"))[0] }

test "once all three are fed, the goal says that Willow joins, until the season is left" {
  tab = open_page()
  for button in ["Call the herd", "Skip"] { tab.click(button) }
  expect goal_shown(tab) == "Willow joins next season, wanting ferns and tree ferns."
  tab.click("Replan")
  expect goal_shown(tab) == "Feed them all, and Willow will join, wanting ferns and tree ferns."
  for button in ["Call the herd", "Skip", "Next season"] { tab.click(button) }
  expect goal_shown(tab) == "Feed them all, and Moss will join, wanting ferns."
}

const newcomers: List<(Text, Text)> = [
  ("Willow", "ferns and tree ferns"),
  ("Moss", "ferns"),
  ("Atlas", "tree ferns and conifers"),
  ("Bracken", "ferns and tree ferns"),
  ("Pebble", "ferns"),
  ("Sequoia", "tree ferns and conifers"),
]

// The goal for a herd of this size, and what it becomes once it's met.
fn goals_for(herd: Int) -> (Text, Text) {
  (name, food) = newcomers.get(herd - 3)
    else return (
      "The herd is complete. Feed all nine, in as few steps as you can.",
      "All nine are fed. Try it in fewer steps.",
    )

  (
    "Feed them all, and {name} will join, wanting {food}.",
    "{name} joins next season, wanting {food}.",
  )
}

test "for a herd of any size, the goal is met just while a season is over with everyone fed" {
  set_time_limit(180s)
  (herd, has_food) = (each(3..=9), each(true, false))
  (unmet, met) = goals_for(herd)
  tab = open_game(Game { valley: if has_food { land_of_plenty() } else { bare_valley() }, herd })
  for button in ["Call the herd", "Pause", "Skip"] {
    expect goal_shown(tab) == unmet
    tab.click(button)
  }

  expect tab.count(css(".verdict .success")) == if has_food { 1 } else { 0 }
  expect goal_shown(tab) == if has_food { met } else { unmet }
  tab.click("Replan")
  expect goal_shown(tab) == unmet
}

test "wasted steps show as soon as a pick is given up" {
  tab = open_page()
  tab.click("Call the herd")
  expect waste_shown(tab) == ["", "", ""]
  expect becomes_true(10s, () => waste_shown(tab) == ["", "14 wasted", ""])
  expect tab.is_visible("Pause")
}
