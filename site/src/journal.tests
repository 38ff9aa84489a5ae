import random
import test_tabs { BrowserTab, becomes_true, css }
import ./driving {
  journal_rows, open_game, open_old_save, open_page, play_to_end, seeds_shown, sparse_game,
}
import ./rules/game { Game, Report }
import ./rules/scenes { land_of_plenty, starved_game }

with test_tabs

const first_row: List<Text> = ["1", "3 of 3", "160", "139", "1.15", "12"]

test "the journal starts empty, and then has each season's figures" {
  tab = open_game(sparse_game())
  tab.click("Journal")
  expect tab.is_visible("Each season is written here once it's over.")
  tab.click("Close")
  play_to_end(tab)
  tab.click("Next season")
  expect journal_rows(tab) == [["1", "0 of 3", "5", "28", "0.18", "1"]]
}

test "a game that was saved when starving paid keeps its seeds and its journal" {
  tab = open_old_save(starved_game().valley, [
    `"seeds":231,"herd":3`,
    `"journal":[{"herd":3,"fed":1,"mouthfuls":95,"steps":53,"trampled":0}]`,
  ])

  expect seeds_shown(tab) == 231
  expect journal_rows(tab) == [["1", "1 of 3", "95", "53", "1.79", "0"]]
}

test "the last season's score and the first triumph are remembered" {
  triumph = Report { herd: 9, fed: 9, mouthfuls: 480, steps: 200, trampled: 0 }
  journal: List<Report> = [Report { ..triumph, fed: 8 }, triumph, Report { ..triumph, steps: 300 }]
  tab = open_game(Game { ..sparse_game(), journal })
  expect tab.is_visible("Last season: 1.60")
  tab.click("Journal")
  expect not tab.overflows_horizontally(css("div:has(> table)"))
  expect tab.is_visible("You first fed all nine in season 2.")
}

test "a season has its row once it's over, which Replan takes away and Next season keeps" {
  set_time_limit(120s)
  tab = open_page()
  play_to_end(tab)
  expect journal_rows(tab) == [first_row]
  tab.click("Replan")
  expect journal_rows(tab) == []

  tab.click("Sedge in wave 2")
  play_to_end(tab)
  expect journal_rows(tab) == [["1", "3 of 3", "160", "117", "1.37", "14"]]
  tab.click("Next season")
  tab.reload()
  expect journal_rows(tab) == [["1", "3 of 3", "160", "117", "1.37", "14"]]
    and seeds_shown(tab) == 214
}

test "a season that's under way has no row, and a reload takes back one that's over" {
  set_time_limit(120s)
  tab = open_page()
  play_to_end(tab)
  for button in ["Next season", "Call the herd", "Pause"] { tab.click(button) }
  expect journal_rows(tab) == [first_row]
  tab.click("Skip")
  expect journal_rows(tab) == [first_row, ["2", "2 of 4", "187", "267", "0.70", "13"]]
  expect tab.is_visible("Season 2") and tab.is_visible("Last season: 1.15")

  tab.reload()
  expect journal_rows(tab) == [first_row] and seeds_shown(tab) == 206
  expect tab.is_visible("Season 2") and tab.is_visible("Call the herd")
}

test "a first triumph counts as soon as its season is over, until it's taken back" {
  set_time_limit(120s)
  tab = open_game(Game { valley: land_of_plenty(), herd: 9 })
  play_to_end(tab)
  tab.click("Journal")
  expect tab.texts(css("dialog .success")) == ["You first fed all nine in season 1."]
  for button in ["Close", "Replan", "Journal"] { tab.click(button) }
  expect tab.count(css("dialog .success")) == 0
}

test "a row comes while the journal is open, just when its season ends" {
  set_time_limit(120s)
  tab = open_game(sparse_game())
  for button in ["Call the herd", "Journal"] { tab.click(button) }
  is_empty = tab.is_visible("Each season is written here once it's over.")
  expect is_empty and becomes_true(20s, () => tab.has_text(css("tbody"), "0 of 3"))
  expect tab.has_text(css(".verdict"), "went hungry")
}

// The season's number, mouthfuls, steps and mouthfuls per step, as the panel gives them.
fn figures_in_panel(tab: BrowserTab) -> List<Text> {
  [tab.texts(css("aside h2"))[0].replace("Season ", "")] + tab.texts(css(".tally dd"))
}

fn figures_in_journal(tab: BrowserTab) -> List<List<Text>> {
  journal_rows(tab).map(row => [row[0], row[2], row[3], row[4]])
}

test "whatever is pressed, there's one row for each season that's over and hasn't been taken back" {
  set_time_limit(300s)
  var rng = random.new(each(0..3)), kept = List<List<Text>>(), ended = 0
  tab = open_page()
  for _ in 0..16 {
    // The season's own buttons are the likeliest.
    buttons = tab.texts(css(".controls button")).filter(button => button != "Fast")
    choices = buttons
      + buttons
      + buttons
      + ["Reload"]
      + if kept.size > 1 { ["New valley"] } else { [] }
    choice = choices[rng.below(choices.size)]
    if choice == "Next season" { kept.push(figures_in_panel(tab)) }
    if choice == "Reload" { tab.reload() } else { tab.click(choice) }
    if choice == "New valley" {
      tab.click("Start over")
      kept = []
    }

    if tab.is_visible("Replan") {
      expect figures_in_journal(tab) == kept + [figures_in_panel(tab)]
      ended += 1
    } else {
      expect figures_in_journal(tab) == kept
    }
  }

  expect ended >= 2
}
