import test_tabs { BrowserTab, becomes_true, css, wait }
import ./driving {
  doings, drag, forecasts_shown, give_waves, journal_rows, on_phone, open_game, open_old_save,
  open_page, play_to_end, saved_game, seeds_shown, steps_shown, waste_shown, waves_shown,
}
import ./rules/game { Game, first_valley }
import ./rules/scenes { east_of_middle, fenced_game, in_waves, middle, starved_game }

with test_tabs

fn wave_named(tab: BrowserTab) -> List<Text> { tab.texts(css(".verdict .wave")) }

test "with everyone in one wave the season is as it always was, and the panel names no wave" {
  (tab, wave) = (open_page(), each(1, 3))
  expect waves_shown(tab) == ["1", "1", "1"]
  give_waves(tab, [wave, wave, wave])
  expect doings(tab) == ["Sees 11 in 7 steps", "Sees 62 in 17 steps", "Sees 97 in 15 steps"]
  tab.click("Call the herd")
  expect wave_named(tab) == [] and doings(tab) == ["Walking", "Walking", "Walking"]
  tab.click("Skip")
  expect tab.texts(css(".tally dd")) == ["160", "139", "1.15"]
  expect tab.has_text(css(".verdict"), "You earn 106 seeds.")
  expect waste_shown(tab) == ["", "14 wasted", ""]
}

test "a change of wave is free, changes the forecast, and is undone and redone like a stroke" {
  tab = open_page()
  tab.click("Sedge in wave 1")
  expect tab.is_disabled("Undo")
  tab.click("Sedge in wave 2")
  expect seeds_shown(tab) == 100
  expect doings(tab) == ["Sees 11 in 7 steps", "Thinking", "Sees 97 in 15 steps"]
  expect forecasts_shown(tab) == ["Sees 11 in 7 steps", "Sees 14 in 7 steps", "Sees 97 in 15 steps"]
  tab.click("Undo")
  expect waves_shown(tab) == ["1", "1", "1"] and doings(tab)[1] == "Sees 62 in 17 steps"
  tab.click("Redo")
  expect waves_shown(tab) == ["1", "2", "1"] and forecasts_shown(tab)[1] == "Sees 14 in 7 steps"

  drag(tab, middle, east_of_middle(4))
  tab.click("Pip in wave 3")
  tab.click("Undo")
  expect waves_shown(tab) == ["1", "2", "1"] and seeds_shown(tab) != 100
  tab.click("Undo")
  expect waves_shown(tab) == ["1", "2", "1"] and seeds_shown(tab) == 100
}

test "a wave can be given by keyboard or by finger, but only while planting" {
  tab = on_phone(open_page())
  tab.press_in("Pip in wave 2", "enter")
  tab.press("tab")
  tab.press("space")
  tab.tap("Juniper in wave 2")
  expect waves_shown(tab) == ["3", "1", "2"] and saved_game(tab).waves[..3] == [3, 1, 2]
  tab.press("ctrl+z")
  expect waves_shown(tab) == ["3", "1", "1"]
  tab.click("Call the herd")
  expect tab.count(css(".waves button")) == 0
}

test "Sedge waits until the others are full, and the panel names each wave as it goes" {
  set_time_limit(120s)
  (tab, early) = (open_page(), each(1, 2))
  give_waves(tab, [early, early + 1, early])
  expect wave_named(tab) == []
  for button in ["Call the herd", "Fast"] { tab.click(button) }
  while doings(tab) != ["Full", "Waiting", "Full"] {
    expect wave_named(tab) == ["Wave {early} is out"]
    expect doings(tab)[1] == "Waiting" and steps_shown(tab)[1] == 0
    wait(250ms)
  }

  expect steps_shown(tab) == [53, 0, 15]
  expect becomes_true(1s, () => wave_named(tab) == ["Wave {early + 1} is out"])
  expect becomes_true(10s, () => tab.is_visible("Next season"))
  expect steps_shown(tab) == [53, 49, 15] and wave_named(tab) == []
  expect waste_shown(tab) == ["", "", ""]
  expect tab.texts(css(".tally dd")) == ["160", "117", "1.37"]
  expect tab.has_text(css(".verdict"), "You earn 114 seeds. The herd trampled 14 seedlings.")
}

test "Skip plays every wave, and the waves last until there's a new valley" {
  set_time_limit(120s)
  tab = open_page()
  give_waves(tab, [3, 2, 1])
  play_to_end(tab)
  expect steps_shown(tab) == [47, 49, 15] and doings(tab) == ["Full", "Full", "Full"]
  tab.click("Replan")
  expect waves_shown(tab) == ["3", "2", "1"]
  play_to_end(tab)
  tab.click("Next season")
  tab.reload()
  expect seeds_shown(tab) == 217 and waves_shown(tab) == ["3", "2", "1", "1"]
  for button in ["New valley", "Start over"] { tab.click(button) }
  expect waves_shown(tab) == ["1", "1", "1"]
}

test "the two who go hungry in the second season are fed once Willow is held back" {
  set_time_limit(120s)
  tab = open_page()
  play_to_end(tab)
  tab.click("Next season")
  play_to_end(tab)
  expect doings(tab) == ["Out of steps", "Full", "Full", "Out of steps"]
  expect tab.texts(css("li:first-child .figures small"))
    == ["29 of 30 mouthfuls", "33 wasted", "75 of 80 steps"]
  expect tab.texts(css("li:last-child .figures small"))
    == ["28 of 60 mouthfuls", "39 wasted", "99 of 100 steps"]
  expect tab.has_text(css(".verdict"), "You earn 87 seeds.")

  for button in ["Replan", "Willow in wave 2"] { tab.click(button) }
  expect forecasts_shown(tab)[3] == "Sees 5 in 10 steps"
  play_to_end(tab)
  expect doings(tab) == ["Full", "Full", "Full", "Full"] and steps_shown(tab) == [65, 60, 15, 99]
  expect tab.has_text(css(".verdict"), "You earn 96 seeds.")
  expect tab.is_visible("All fed! Moss the Europasaurus joins.")
}

test "an animal is just hungry while a later wave is out, and gets its reason at the end" {
  set_time_limit(120s)
  tab = open_game(in_waves(starved_game(), [2, 1, 3]))
  for button in ["Call the herd", "Fast"] { tab.click(button) }
  expect becomes_true(10s, () => wave_named(tab) == ["Wave 3 is out"])
  expect doings(tab)[..2] == ["Hungry", "Hungry"]
  tab.click("Skip")
  expect doings(tab) == ["No way to food", "No way to food", "No way to food"]
  expect steps_shown(tab) == [0, 17, 56] and tab.texts(css(".tally dd"))[0] == "97"
  expect tab.has_text(css(".verdict"), "You earn 73 seeds.")
  expect tab.has_text(css(".verdict"), "makes 290 steps")
}

test "Juniper follows Sedge out of a pen" {
  tab = open_game(in_waves(fenced_game(), [1, 2, 1]))
  play_to_end(tab)
  expect doings(tab) == ["Full", "Full", "Full"]
}

test "a game that was saved before there were waves opens with everyone in the first" {
  set_time_limit(120s)
  tab = open_old_save(Game(first_valley).valley, [
    `"seeds":231,"herd":9`,
    `"journal":[{"herd":8,"fed":8,"mouthfuls":410,"steps":400,"trampled":7}]`,
  ])

  expect seeds_shown(tab) == 231 and waves_shown(tab) == List.filled(9, Text("1"))
  play_to_end(tab)
  expect tab.texts(css(".tally dd")) == ["330", "711", "0.46"]
  expect waste_shown(tab)[1..3] == ["52 wasted", "36 wasted"]
  expect doings(tab)[..3] == ["Full", "Out of steps", "No way to food"]
  expect journal_rows(tab)
    == [["1", "8 of 8", "410", "400", "1.02", "7"], ["2", "4 of 9", "330", "711", "0.46", "87"]]
}
