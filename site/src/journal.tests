import random
import test_tabs { BrowserTab, becomes_true, css }
import ./driving { journal_cells, open_game, open_page, play_to_end, seeds_shown, sparse_game }
import ./rules/game { Game }
import ./rules/scenes { land_of_plenty }

with test_tabs

fn rows_shown(tab: BrowserTab) -> List<Text> {
  cells = journal_cells(tab)
  tab.click("Close")
  cells.chunks(6).map(row => row.join(", "))
}

const first_row = "1, 3 of 3, 160, 139, 1.15, 12"

test "a season has its row once it's over, which Replan takes away and Next season keeps" {
  set_time_limit(120s)
  tab = open_page()
  play_to_end(tab)
  expect rows_shown(tab) == [first_row]
  tab.click("Replan")
  expect rows_shown(tab) == []

  tab.click("Sedge in wave 2")
  play_to_end(tab)
  expect rows_shown(tab) == ["1, 3 of 3, 160, 117, 1.37, 14"]
  tab.click("Next season")
  tab.reload()
  expect rows_shown(tab) == ["1, 3 of 3, 160, 117, 1.37, 14"] and seeds_shown(tab) == 214
}

test "a season that's under way has no row, and a reload takes back one that's over" {
  set_time_limit(120s)
  tab = open_page()
  play_to_end(tab)
  for button in ["Next season", "Call the herd", "Pause"] { tab.click(button) }
  expect rows_shown(tab) == [first_row]
  tab.click("Skip")
  expect rows_shown(tab) == [first_row, "2, 2 of 4, 187, 267, 0.70, 13"]
  expect tab.is_visible("Season 2") and tab.is_visible("Last season: 1.15")

  tab.reload()
  expect rows_shown(tab) == [first_row] and seeds_shown(tab) == 206
  expect tab.is_visible("Season 2") and tab.is_visible("Call the herd")
}

test "a first triumph counts as soon as its season is over, until it's taken back" {
  set_time_limit(120s)
  tab = open_game(Game { valley: land_of_plenty(), herd: 9 })
  play_to_end(tab)
  tab.click("Journal")
  expect tab.texts(css("dialog .success")) == ["You first fed all nine in season 1."]
  for button in ["Close", "Replan", "Journal"] { tab.click(button) }
  expect tab.count(css("dialog .success")) == 0
}

test "a row comes while the journal is open, just when its season ends" {
  set_time_limit(120s)
  tab = open_game(sparse_game())
  for button in ["Call the herd", "Journal"] { tab.click(button) }
  is_empty = tab.is_visible("Each season is written here once it's over.")
  expect is_empty and becomes_true(20s, () => tab.has_text(css("tbody"), "0 of 3"))
  expect tab.has_text(css(".verdict"), "went hungry")
}

// The season's number, mouthfuls, steps and mouthfuls per step, as the panel gives them.
fn figures_in_panel(tab: BrowserTab) -> List<Text> {
  [tab.texts(css("aside h2"))[0].replace("Season ", "")] + tab.texts(css(".tally dd"))
}

fn figures_in_journal(tab: BrowserTab) -> List<List<Text>> {
  cells = journal_cells(tab)
  tab.click("Close")
  cells.chunks(6).map(row => [row[0], row[2], row[3], row[4]])
}

test "whatever is pressed, there's one row for each season that's over and hasn't been taken back" {
  set_time_limit(300s)
  var rng = random.new(each(0..3)), kept = List<List<Text>>(), ended = 0
  tab = open_page()
  for _ in 0..16 {
    // The season's own buttons are the likeliest.
    buttons = tab.texts(css(".controls button")).filter(button => button != "Fast")
    choices = buttons
      + buttons
      + buttons
      + ["Reload"]
      + if kept.size > 1 { ["New valley"] } else { [] }
    choice = choices[rng.below(choices.size)]
    if choice == "Next season" { kept.push(figures_in_panel(tab)) }
    if choice == "Reload" { tab.reload() } else { tab.click(choice) }
    if choice == "New valley" {
      tab.click("Start over")
      kept = []
    }

    if tab.is_visible("Replan") {
      expect figures_in_journal(tab) == kept + [figures_in_panel(tab)]
      ended += 1
    } else {
      expect figures_in_journal(tab) == kept
    }
  }

  expect ended >= 2
}
