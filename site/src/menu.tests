import test_tabs { css }
import ./driving { open_game, saved_game, sparse_game }
import ./rules/game { Game, Report }

with test_tabs

test "the journal starts empty, and then has each season's figures" {
  tab = open_game(sparse_game())
  tab.click("Journal")
  expect tab.is_visible("Each season is written here once it's over.")
  for button in ["Close", "Call the herd", "Skip", "Next season"] { tab.click(button) }
  tab.click("Journal")
  expect tab.texts(css("tbody td")).filter(text => not text.is_blank())
    == ["1", "0 of 3", "5", "28", "0.18", "1"]
}

test "the last season's score and the first triumph are remembered" {
  triumph = Report { herd: 9, fed: 9, mouthfuls: 480, steps: 200, trampled: 0 }
  journal: List<Report> = [Report { ..triumph, fed: 8 }, triumph, Report { ..triumph, steps: 300 }]
  tab = open_game(Game { ..sparse_game(), journal })
  expect tab.is_visible("Last season: 1.60")
  tab.click("Journal")
  expect not tab.overflows_horizontally(css("div:has(> table)"))
  expect tab.is_visible("You first fed all nine in season 2.")
}

test "a new valley replaces the game only once that's confirmed, even in mid-season" {
  old_game = Game { ..sparse_game(), seeds: 7, herd: 4 }
  tab = open_game(old_game)
  for button in ["Call the herd", "New valley", "Cancel"] { tab.click(button) }
  expect saved_game(tab) == old_game
  for button in ["New valley", "Start over"] { tab.click(button) }
  expect saved_game(tab).seeds == 100 and saved_game(tab).valley.food() > 100
  expect tab.is_visible("Call the herd") and tab.count(css(".ends b")) == 3
}

test "the guide describes each species, and shortcuts don't reach past it" {
  tab = open_game(sparse_game())
  tab.click("How to play")
  expect tab.texts(css("figcaption"))[0]
    == "Europasaurus eats 30 mouthfuls of ferns. It's 1 m wide, reaches 2 to 4 m, and takes up to 80 steps."
  tab.press("h")
  tab.press("escape")
  expect tab.count(css("figcaption")) == 0 and tab.is_visible("Call the herd")
}
