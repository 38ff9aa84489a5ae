import test_tabs { BrowserTab, becomes_true, css, wait }
import ./driving { open_game, open_page, play_to_end, waste_shown }
import ./rules/game { Game, first_valley }
import ./rules/scenes { bare_valley, in_waves, land_of_plenty }

with test_tabs

fn goal_shown(tab: BrowserTab) -> Text { tab.texts(css(".goal"))[0] }

test "once all three are fed, the goal says that Willow joins, until the season is left" {
  tab = open_page()
  play_to_end(tab)
  expect goal_shown(tab) == "Willow joins next season, wanting ferns and tree ferns."
  tab.click("Replan")
  expect goal_shown(tab) == "Feed them all, and Willow will join, wanting ferns and tree ferns."
  play_to_end(tab)
  tab.click("Next season")
  expect goal_shown(tab) == "Feed them all, and Moss will join, wanting ferns."
}

const newcomers: List<(Text, Text)> = [
  ("Willow", "ferns and tree ferns"),
  ("Moss", "ferns"),
  ("Atlas", "tree ferns and conifers"),
  ("Bracken", "ferns and tree ferns"),
  ("Pebble", "ferns"),
  ("Sequoia", "tree ferns and conifers"),
]

// The goal for a herd of this size, and what it becomes once it's met.
fn goals_for(herd: Int) -> (Text, Text) {
  (name, food) = newcomers.get(herd - 3)
    else return (
      "The herd is complete. Feed all nine, in as few steps as you can.",
      "All nine are fed. Try it in fewer steps.",
    )

  (
    "Feed them all, and {name} will join, wanting {food}.",
    "{name} joins next season, wanting {food}.",
  )
}

test "for a herd of any size, the goal is met just while a season is over with everyone fed" {
  set_time_limit(180s)
  (herd, has_food) = (each(3..=9), each(true, false))
  (unmet, met) = goals_for(herd)
  tab = open_game(Game { valley: if has_food { land_of_plenty() } else { bare_valley() }, herd })
  for button in ["Call the herd", "Pause", "Skip"] {
    expect goal_shown(tab) == unmet
    tab.click(button)
  }

  expect tab.count(css(".verdict .success")) == if has_food { 1 } else { 0 }
  expect goal_shown(tab) == if has_food { met } else { unmet }
  tab.click("Replan")
  expect goal_shown(tab) == unmet
}

test "wasted steps show as soon as a pick is given up" {
  tab = open_page()
  tab.click("Call the herd")
  expect waste_shown(tab) == ["", "", ""]
  expect becomes_true(10s, () => waste_shown(tab) == ["", "14 wasted", ""])
  expect tab.is_visible("Pause")
}

fn expect_tidy_rows(tab: BrowserTab) {
  expect not tab.overflows_horizontally(css("html, aside section, aside li"))
  parts = tab.bounding_boxes(css("aside li :is(button, small)"))
  for i, part in parts { expect not parts[..i].any(other => other.overlaps(part)) }

  // A row whose words had run on to another line would be taller.
  heights = tab.bounding_boxes(css("aside ul > li")).map(row => row.height)
  expect heights.size == 9 and heights.all(height => height.is_near(heights[0], 4.0))
}

test "all nine rows are tidy and within reach, on a laptop and on a phone" {
  set_time_limit(120s)
  tab = open_game(in_waves(Game { ..Game(first_valley), herd: 9 }, [1, 2, 1, 3, 1, 2, 2, 1, 1]))
  (width, height) = each((1366, 800), (390, 844))
  tab.resize(width, height)
  wait(300ms)
  expect_tidy_rows(tab)
  tab.click("Sequoia in wave 3")
  expect tab.attribute("Sequoia in wave 3", "aria-pressed") == "true"
  play_to_end(tab)
  expect_tidy_rows(tab)
  tab.click("Sequoia")
  expect tab.attribute("Sequoia", "aria-pressed") == "true"

  // The list or the page can be scrolled to the very end of the last row.
  tab.scroll_by("Sequoia", 0.0, 2000.0)
  wait(1s)
  last = tab.bounding_box(css("aside ul > li:last-child"))
  expect last.y >= 0.0 and last.y + last.height <= F64(height)
}
