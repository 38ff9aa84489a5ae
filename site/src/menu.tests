import test_tabs { css }
import ./driving { open_game, saved_game, sparse_game }
import ./rules/game { Game }

with test_tabs

test "a new valley replaces the game only once that's confirmed, even in mid-season" {
  old_game = Game { ..sparse_game(), seeds: 7, herd: 4 }
  tab = open_game(old_game)
  for button in ["Call the herd", "New valley", "Cancel"] { tab.click(button) }
  expect saved_game(tab) == old_game
  for button in ["New valley", "Start over"] { tab.click(button) }
  expect saved_game(tab).seeds == 100 and saved_game(tab).valley.food() > 100
  expect tab.is_visible("Call the herd") and tab.count(css(".ends b")) == 3
}

test "the guide describes each species, and shortcuts don't reach past it" {
  tab = open_game(sparse_game())
  tab.click("How to play")
  expect tab.texts(css("figcaption"))[0]
    == "Europasaurus eats 30 mouthfuls of ferns. It's 1 m wide, reaches 2 to 4 m, and takes up to 80 steps."
  expect tab.has_text(css("dialog"), "hungry counts as having walked its whole stamina")
  expect tab.has_text(css("dialog"), "A full animal stays where it finished, even in a gap.")
  expect tab.has_text(css("dialog"), "Firm ground that's cleared becomes soil, even in the marsh.")
  expect tab.has_text(css("dialog"), "give each animal wave 1, 2 or 3 in the herd's list")
  expect tab.has_text(
    css("dialog"),
    "pick Move, press in the ring at an animal's feet or on its body",
  )
  expect tab.has_text(css("dialog"), "Undoing an arc puts the flag back where it was before")
  tab.press("h")
  tab.press("escape")
  expect tab.count(css("figcaption")) == 0 and tab.is_visible("Call the herd")
}
