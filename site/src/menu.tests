import json
import test_tabs { css }
import ./driving {
  journal_cells, open_game, open_page, play_to_end, saved_game, seeds_shown, sparse_game,
}
import ./rules/game { Game, Report }
import ./rules/scenes { starved_game }

with test_tabs

test "the journal starts empty, and then has each season's figures" {
  tab = open_game(sparse_game())
  tab.click("Journal")
  expect tab.is_visible("Each season is written here once it's over.")
  tab.click("Close")
  play_to_end(tab)
  tab.click("Next season")
  expect journal_cells(tab) == ["1", "0 of 3", "5", "28", "0.18", "1"]
}

test "a game that was saved when starving paid keeps its seeds and its journal" {
  valley = json.encode(starved_game().valley)
  journal = `[{"herd":3,"fed":1,"mouthfuls":95,"steps":53,"trampled":0}]`
  tab = open_page()
  tab.store(
    :local,
    "valley",
    "\{\"valley\":{valley},\"seeds\":231,\"herd\":3,\"journal\":{journal}}",
  )
  tab.reload()
  expect seeds_shown(tab) == 231
  expect journal_cells(tab) == ["1", "1 of 3", "95", "53", "1.79", "0"]
}

test "the last season's score and the first triumph are remembered" {
  triumph = Report { herd: 9, fed: 9, mouthfuls: 480, steps: 200, trampled: 0 }
  journal: List<Report> = [Report { ..triumph, fed: 8 }, triumph, Report { ..triumph, steps: 300 }]
  tab = open_game(Game { ..sparse_game(), journal })
  expect tab.is_visible("Last season: 1.60")
  tab.click("Journal")
  expect not tab.overflows_horizontally(css("div:has(> table)"))
  expect tab.is_visible("You first fed all nine in season 2.")
}

test "a new valley replaces the game only once that's confirmed, even in mid-season" {
  old_game = Game { ..sparse_game(), seeds: 7, herd: 4 }
  tab = open_game(old_game)
  for button in ["Call the herd", "New valley", "Cancel"] { tab.click(button) }
  expect saved_game(tab) == old_game
  for button in ["New valley", "Start over"] { tab.click(button) }
  expect saved_game(tab).seeds == 100 and saved_game(tab).valley.food() > 100
  expect tab.is_visible("Call the herd") and tab.count(css(".ends b")) == 3
}

test "the guide describes each species, and shortcuts don't reach past it" {
  tab = open_game(sparse_game())
  tab.click("How to play")
  expect tab.texts(css("figcaption"))[0]
    == "Europasaurus eats 30 mouthfuls of ferns. It's 1 m wide, reaches 2 to 4 m, and takes up to 80 steps."
  expect tab.has_text(css("dialog"), "hungry counts as having walked its whole stamina")
  expect tab.has_text(css("dialog"), "A full animal stays where it finished, even in a gap.")
  expect tab.has_text(css("dialog"), "Firm ground that's cleared becomes soil, even in the marsh.")
  expect tab.has_text(css("dialog"), "give each animal wave 1, 2 or 3 in the herd's list")
  expect tab.has_text(
    css("dialog"),
    "pick Move, press in the ring at an animal's feet or on its body",
  )
  expect tab.has_text(css("dialog"), "Undoing an arc puts the flag back where it was before")
  tab.press("h")
  tab.press("escape")
  expect tab.count(css("figcaption")) == 0 and tab.is_visible("Call the herd")
}
