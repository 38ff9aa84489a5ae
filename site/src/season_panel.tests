import json
import test_tabs { css, wait }
import ./driving {
  journal_rows, open_game, open_page, play_to_end, saved_game, seeds_shown, sparse_game,
}
import ./rules/game { Game }
import ./rules/scenes { bare_valley, land_of_plenty, starved_game }

with test_tabs

test "a season's figures add up, for the herd and for each animal" {
  tab = open_game(sparse_game())
  tab.click("Call the herd")
  wait(6s)
  expect tab.texts(css(".tally dd")) == ["5", "28", "0.18"]
  expect tab.texts(css(".figures small")) == [
    "2 of 30 mouthfuls", "18 of 80 steps",
    "0 of 60 mouthfuls", "0 of 100 steps",
    "3 of 70 mouthfuls", "10 of 110 steps",
  ]
  expect tab.texts(css(".verdict > *")) == [
    "Pip, Sedge and Juniper went hungry.",
    "You earn 60 seeds. A hungry animal counts as having walked its whole stamina, which makes 290 steps for the herd. The herd trampled 1 seedling.",
  ]
  (bar, filled) = (css("li:first-child .belly"), css("li:first-child .belly div"))
  expect (tab.bounding_box(filled).width / tab.bounding_box(bar).width).is_near(2.0 / 30.0, 0.01)

  tab.click("Next season")
  expect tab.texts(css("h2")) == ["Season 2", "The herd 3 of 9"]
  expect saved_game(tab).seeds == 160
}

test "the verdict on a herd that's all fed says nothing of hungry animals" {
  tab = open_page()
  play_to_end(tab)
  expect tab.texts(css(".tally dd")) == ["160", "139", "1.15"]
  expect tab.has_text(css(".verdict"), "You earn 106 seeds. The herd trampled")
  expect not tab.has_text(css(".verdict"), "hungry")
}

test "a hungry season is paid by its counted steps, but shows those that were really walked" {
  tab = open_game(starved_game())
  play_to_end(tab)
  expect tab.texts(css(".tally dd")) == ["95", "53", "1.79"]
  expect tab.texts(css(".figures small:last-child"))
    == ["0 of 80 steps", "38 of 100 steps", "15 of 110 steps"]
  expect tab.has_text(css(".verdict"), "You earn 79 seeds.")
  expect tab.has_text(css(".verdict"), "makes 195 steps")

  tab.click("Next season")
  expect seeds_shown(tab) == 179
  expect journal_rows(tab) == [["1", "1 of 3", "95", "53", "1.79", "0"]]
}

test "when all are fed, the animal that was promised joins, and is still there after a reload" {
  set_time_limit(120s)
  tab = open_game(Game { valley: land_of_plenty() })
  expect tab.is_visible("Feed them all, and Willow will join, wanting ferns and tree ferns.")
  play_to_end(tab)
  expect tab.texts(css(".doing")) == ["Full", "Full", "Full"]
  expect tab.is_visible("All fed! Willow the Diplodocus joins.")
  tab.click("Next season")
  tab.reload()
  expect tab.texts(css(".ends b")) == ["Pip", "Sedge", "Juniper", "Willow"]
}

test "feeding all nine is a triumph, and the game goes on" {
  set_time_limit(120s)
  tab = open_game(Game { valley: land_of_plenty(), herd: 9 })
  play_to_end(tab)
  expect tab.is_visible("All nine are fed. The valley is a triumph!")
  tab.click("Next season")
  expect tab.texts(css("h2")) == ["Season 2", "The herd 9 of 9"]
}

test "Pause holds the season, and Fast gets through it in a third of the time" {
  tab = open_game(sparse_game())
  tab.click("Call the herd")
  tab.click("Pause")
  wait(2s)
  expect tab.texts(css(".tally dd")) == ["0", "0", "0.00"]
  tab.click("Fast")
  tab.click("Resume")
  wait(2s)
  expect tab.is_visible("Next season")
}

test "Replan takes back the whole season" {
  tab = open_game(sparse_game())
  play_to_end(tab)
  tab.click("Replan")
  expect tab.is_visible("Season 1") and tab.is_visible("Call the herd")
  expect saved_game(tab) == sparse_game()
}

test "a season is dropped when another tab changes the game" {
  tab = open_game(sparse_game())
  play_to_end(tab)
  tab.store(:local, "valley", json.encode(Game { valley: bare_valley(), herd: 4 }))
  expect tab.is_visible("Call the herd") and tab.count(css(".ends b")) == 4
}
