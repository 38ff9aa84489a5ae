import json
import test_tabs { BrowserTab, css, wait }
import ./driving {
  begin_drag, color_over, doings, drag, forecasts_shown, has_no_message, is_plum, is_rust,
  is_untouched, journal_rows, on_phone, open_game, open_old_save, open_page, open_with_move, pinch,
  pixel_of, play_to_end, point_to, saved_game, seeds_shown, steps_shown, waste_shown, waves_shown,
  zoomed,
}
import ./rules/game { Game, first_valley }
import ./rules/hex { Spot, spot_at }
import ./rules/places { usual_places }
import ./rules/scenes { packed_shore }

with test_tabs

const pip = spot_at(2, 10)
const sedge = spot_at(2, 22)
const juniper = spot_at(2, 18)

fn is_pip_drawn(tab: BrowserTab, spot: Spot) -> Bool {
  hide = color_over(tab, spot, height: 0.6)
  hide.r > hide.g + 40 and hide.g > hide.b
}

test "a move is free, changes the forecast, is undone and redone, and lasts through Replan" {
  set_time_limit(120s)
  (tab, place) = (open_with_move(), spot_at(3, 28))
  expect is_pip_drawn(tab, pip) and doings(tab)[0] == "Sees 11 in 7 steps"
  drag(tab, pip, place)
  expect seeds_shown(tab) == 100 and doings(tab)[0] == "Sees 11 in 5 steps"
  expect is_pip_drawn(tab, place) and not is_pip_drawn(tab, pip)
  tab.click("Undo")
  expect is_untouched(tab) and is_pip_drawn(tab, pip) and doings(tab)[0] == "Sees 11 in 7 steps"
  tab.click("Redo")
  expect is_pip_drawn(tab, place) and doings(tab)[0] == "Sees 11 in 5 steps"

  play_to_end(tab)
  expect doings(tab) == ["Full", "Full", "Full"] and steps_shown(tab) == [30, 60, 15]
  expect tab.texts(css(".tally dd"))[..2] == ["160", "105"]
  expect tab.has_text(css(".verdict"), "You earn 120 seeds. The herd trampled 5 seedlings.")
  tab.click("Replan")
  expect is_pip_drawn(tab, place) and saved_game(tab).places[0] == place
}

test "with Move in hand, each animal has a ring at its feet" {
  tab = open_page()
  sand = color_over(tab, spot_at(2, 19))
  tab.click("Move")
  expect color_over(tab, spot_at(2, 19)).b > sand.b + 20
  tab.click("Fern")
  expect color_over(tab, spot_at(2, 19)) == sand
}

test "a drag shows where the animal would stand and whether it can, and moves nothing yet" {
  set_time_limit(120s)
  (tab, shore, soil) = (open_with_move(), spot_at(2, 30), spot_at(10, 12))
  begin_drag(tab, spot_at(3, 18), shore)
  expect tab.texts(css(".hint")) == ["Juniper would start here."]
  expect is_plum(color_over(tab, shore, height: 1.5))
  expect not is_rust(color_over(tab, shore, height: -1.2))

  point_to(tab, soil)
  expect tab.texts(css(".hint")) == ["An animal has to start on the shore."]
  expect not is_plum(color_over(tab, shore, height: 1.5))
  expect is_rust(color_over(tab, soil, height: -1.2))
  expect is_plum(color_over(tab, juniper, height: 1.5)) and is_untouched(tab)

  tab.press("escape")
  expect not is_rust(color_over(tab, soil, height: -1.2))
}

// Pip has been moved, and Willow has just joined.
fn open_second_season() -> BrowserTab {
  tab = open_with_move()
  drag(tab, pip, spot_at(3, 28))
  play_to_end(tab)
  tab.click("Next season")
  tab.reload()
  tab
}

test "a move lasts through Next season and a reload, but not into a new valley" {
  set_time_limit(120s)
  tab = open_second_season()
  expect seeds_shown(tab) == 220 and is_pip_drawn(tab, spot_at(3, 28))
  expect saved_game(tab).bodies()[3].at == spot_at(2, 14)
  play_to_end(tab)
  expect doings(tab) == ["Full", "Full", "Full", "Full"] and steps_shown(tab) == [31, 74, 15, 80]
  expect tab.has_text(css(".verdict"), "You earn 104 seeds.")
  for button in ["New valley", "Start over"] { tab.click(button) }
  expect saved_game(tab).places == usual_places and is_pip_drawn(tab, pip)
}

test "a newcomer can be moved too" {
  set_time_limit(120s)
  tab = open_second_season()
  expect doings(tab)[3] == "Sees 58 in 17 steps"
  tab.click("Move")
  drag(tab, spot_at(2, 14), spot_at(2, 4))
  expect doings(tab)[3] == "Sees 20 in 5 steps"
  play_to_end(tab)
  expect doings(tab) == ["Full", "Out of steps", "Full", "Full"] and steps_shown(tab)[3] == 87
  expect tab.is_visible("58 of 60 mouthfuls")
    and tab.has_text(css(".verdict"), "You earn 97 seeds.")
}

test "a newcomer whose place was taken joins beside it" {
  set_time_limit(120s)
  tab = open_with_move()
  drag(tab, pip, spot_at(2, 14))
  play_to_end(tab)
  tab.click("Next season")
  expect saved_game(tab).bodies().map(body => body.at)
    == [spot_at(2, 14), sedge, juniper, spot_at(2, 12)]
  play_to_end(tab)
  expect steps_shown(tab).size == 4 and tab.is_visible("Next season")
}

test "a later wave's forecast follows a move, and it waits at its new place" {
  set_time_limit(120s)
  tab = open_with_move()
  tab.click("Sedge in wave 2")
  expect forecasts_shown(tab)[1] == "Sees 14 in 7 steps"
  drag(tab, pip, spot_at(3, 4))
  drag(tab, sedge, spot_at(2, 28))
  expect doings(tab)[1] == "Thinking"
  expect forecasts_shown(tab)[..2] == ["Sees 14 in 5 steps", "Sees 12 in 4 steps"]

  tab.click("Call the herd")
  wait(2s)
  hide = color_over(tab, spot_at(2, 28), height: 1.0)
  expect doings(tab)[1] == "Waiting" and hide.b > hide.r + 40
  tab.click("Skip")
  expect doings(tab) == ["Full", "Full", "Full"] and steps_shown(tab) == [49, 51, 15]
  expect waste_shown(tab) == ["", "", ""]
  expect tab.has_text(css(".verdict"), "You earn 115 seeds. The herd trampled 2 seedlings.")
}

test "an arc, a move and a later wave all count in one season" {
  set_time_limit(120s)
  tab = open_page()
  drag(tab, spot_at(4, 24), spot_at(9, 24))
  expect seeds_shown(tab) == 89
  tab.click("Move")
  drag(tab, pip, spot_at(3, 4))
  tab.click("Sedge in wave 2")
  expect forecasts_shown(tab) == ["Sees 14 in 5 steps", "Sees 22 in 6 steps", "Sees 97 in 15 steps"]
  play_to_end(tab)
  expect doings(tab) == ["Full", "Full", "Full"] and steps_shown(tab) == [49, 40, 15]
  expect tab.has_text(css(".verdict"), "You earn 121 seeds. The herd trampled 5 seedlings.")
}

test "the keyboard moves an animal, unless Escape drops it" {
  set_time_limit(120s)
  (tab, last_key) = (open_game(Game(first_valley)), each("enter", "escape"))
  tab.focus(css("#valley"))
  tab.press("7")

  // The cursor begins in the old grove, at column 13 of row 18.
  for (key, times) in [("left", 11), ("up", 8), ("enter", 1), ("up", 6), (last_key, 1)] {
    for _ in 0..times { tab.press(key) }
  }

  if last_key == "escape" {
    expect is_untouched(tab) and has_no_message(tab)
    return
  }

  expect saved_game(tab).places[0] == spot_at(2, 4) and doings(tab)[0] == "Sees 14 in 6 steps"
  play_to_end(tab)
  expect doings(tab)[0] == "Full" and steps_shown(tab)[0] == 50
}

test "one finger moves an animal in a zoomed valley, unless a second finger lands" {
  set_time_limit(120s)
  (tab, is_pinch) = (on_phone(open_with_move()), each(false, true))
  pinch(tab, 60.0, (40.0, 80.0), (10.0, 110.0))
  start = zoomed(pixel_of(tab, pip), 2.5, (60.0, 60.0))
  end = zoomed(pixel_of(tab, spot_at(2, 4)), 2.5, (60.0, 60.0))
  tab.finger_down(css("#valley"), start.0, start.1)
  tab.finger_move(css("#valley"), end.0, end.1)
  if is_pinch {
    tab.finger_down(css("#valley"), 200.0, 200.0, finger: 2)
    tab.finger_up(finger: 2)
  }

  tab.finger_up()
  expect is_untouched(tab) == is_pinch and has_no_message(tab)
  expect saved_game(tab).places[0] == if is_pinch { pip } else { spot_at(2, 4) }
}

const refused: List<(Spot, Spot, Text)> = [
  (pip, spot_at(9, 10), "An animal has to start on the shore."),
  (
    spot_at(2, 28),
    spot_at(2, 30),
    "There's no animal there. Press on an animal's body or in its ring, and drag.",
  ),
  (pip, spot_at(3, 18), "Another animal is in the way."),
  (sedge, spot_at(4, 28), "That's too near the edge. Its whole body has to be on the shore."),
  (spot_at(3, 18), spot_at(3, 18), "Drag the animal to another patch of the shore."),
]

test "a move that can't be made says why, and leaves nothing to undo" {
  set_time_limit(120s)
  tab = open_with_move()
  for (from, to, message) in refused {
    drag(tab, from, to)
    expect tab.texts(css(".toast")).has("{message} ×") and is_untouched(tab)
  }
}

test "the last room for a newcomer can't be taken" {
  tab = open_with_move(game: packed_shore())
  drag(tab, spot_at(0, 0), spot_at(2, 2))
  expect tab.is_visible("That would leave no room on the shore for those who are yet to join.")
  expect saved_game(tab) == packed_shore()
}

test "another tool moves nobody, even from under an animal" {
  tab = open_page()
  drag(tab, pip, spot_at(6, 10))
  expect seeds_shown(tab) == 94 and saved_game(tab).places == usual_places
}

test "Move has no shapes, pays no heed to the flag, and leaves the other tools theirs" {
  set_time_limit(120s)
  tab = open_page()
  drag(tab, spot_at(3, 10), spot_at(7, 10))
  tab.press("7")
  for key in ["b", "a"] { tab.press(key) }
  expect ["Arc", "Line", "Brush"].all(shape => tab.is_disabled(shape))
  expect tab.count(css(`.options [aria-pressed="true"]`)) == 0
  drag(tab, pip, spot_at(2, 4))
  expect saved_game(tab).places[0] == spot_at(2, 4)
  tab.click("Fern")
  expect tab.attribute("Arc", "aria-pressed") == "true"
}

test "calling the herd drops a move that's under way, and nobody can be moved while it's out" {
  set_time_limit(120s)
  tab = open_with_move()
  begin_drag(tab, pip, spot_at(3, 28))
  tab.press("h")
  tab.pointer_up()
  tab.click("Pause")
  expect tab.is_disabled("Move")
  drag(tab, pip, spot_at(3, 28))
  tab.click("Skip")
  expect tab.texts(css(".tally dd"))[..2] == ["160", "139"] and has_no_message(tab)
  expect tab.has_text(css(".verdict"), "You earn 106 seeds.") and is_untouched(tab)
}

test "picking another tool drops a move that's under way, and lays nothing in its place" {
  tab = open_game(Game(first_valley))
  for button in ["Brush", "Move"] { tab.click(button) }
  begin_drag(tab, pip, spot_at(3, 28))
  expect tab.texts(css(".hint")) == ["Pip would start here."]
  tab.press("1")
  tab.pointer_up()
  expect is_untouched(tab) and has_no_message(tab)
  expect tab.attribute("Fern", "aria-pressed") == "true"
  expect tab.attribute("Brush", "aria-pressed") == "true"
}

test "a move is dropped when another tab saves a game that doesn't have that animal" {
  set_time_limit(120s)
  tab = open_page()
  play_to_end(tab)
  for button in ["Next season", "Move"] { tab.click(button) }
  begin_drag(tab, spot_at(2, 14), spot_at(2, 4))
  expect tab.texts(css(".hint")) == ["Willow would start here."]
  tab.store(:local, "valley", json.encode(Game(first_valley)))
  expect tab.texts(css("h2")) == ["Season 1", "The herd 3 of 9"]
  tab.pointer_up()
  expect is_untouched(tab) and has_no_message(tab)
}

test "a game that was saved before there was Move opens as it was, at the usual places" {
  set_time_limit(120s)
  tab = open_old_save(Game(first_valley).valley, [
    `"journal":[{"herd":8,"fed":8,"mouthfuls":410,"steps":400,"trampled":7}]`,
    `"seeds":231,"herd":9,"waves":[1,2,1,1,1,1,1,1,3]`,
  ])

  expect seeds_shown(tab) == 231 and waves_shown(tab).join("") == "121111113"
  expect is_pip_drawn(tab, pip)
  for button in ["Sedge in wave 1", "Sequoia in wave 1"] { tab.click(button) }
  expect saved_game(tab).places == usual_places
  play_to_end(tab)
  expect tab.texts(css(".tally dd"))[..2] == ["330", "711"]
  expect journal_rows(tab)
    == [["1", "8 of 8", "410", "400", "1.02", "7"], ["2", "4 of 9", "330", "711", "0.46", "87"]]
}
