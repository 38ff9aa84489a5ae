import test_tabs { BrowserTab, css }
import ./driving { journal_cells, open_game, open_page, play_to_end, seeds_shown }
import ./rules/game { Game }
import ./rules/scenes { land_of_plenty }

with test_tabs

fn rows_shown(tab: BrowserTab) -> List<Text> {
  cells = journal_cells(tab)
  tab.click("Close")
  cells.chunks(6).map(row => row.join(", "))
}

const first_row = "1, 3 of 3, 160, 139, 1.15, 12"

test "a season has its row once it's over, which Replan takes away and Next season keeps" {
  set_time_limit(120s)
  tab = open_page()
  play_to_end(tab)
  expect rows_shown(tab) == [first_row]
  tab.click("Replan")
  expect rows_shown(tab) == []

  tab.click("Sedge in wave 2")
  play_to_end(tab)
  expect rows_shown(tab) == ["1, 3 of 3, 160, 117, 1.37, 14"]
  tab.click("Next season")
  tab.reload()
  expect rows_shown(tab) == ["1, 3 of 3, 160, 117, 1.37, 14"] and seeds_shown(tab) == 214
}

test "a season that's under way has no row, and a reload takes back one that's over" {
  set_time_limit(120s)
  tab = open_page()
  play_to_end(tab)
  for button in ["Next season", "Call the herd", "Pause"] { tab.click(button) }
  expect rows_shown(tab) == [first_row]
  tab.click("Skip")
  expect rows_shown(tab) == [first_row, "2, 2 of 4, 187, 267, 0.70, 13"]
  expect tab.is_visible("Season 2") and tab.is_visible("Last season: 1.15")

  tab.reload()
  expect rows_shown(tab) == [first_row] and seeds_shown(tab) == 206
  expect tab.is_visible("Season 2") and tab.is_visible("Call the herd")
}

test "a first triumph counts as soon as its season is over, until it's taken back" {
  set_time_limit(120s)
  tab = open_game(Game { valley: land_of_plenty(), herd: 9 })
  play_to_end(tab)
  tab.click("Journal")
  expect tab.texts(css("dialog .success")) == ["You first fed all nine in season 1."]
  for button in ["Close", "Replan", "Journal"] { tab.click(button) }
  expect tab.count(css("dialog .success")) == 0
}
