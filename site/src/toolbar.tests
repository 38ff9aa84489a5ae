import test_tabs { css }
import ./driving {
  begin_drag, color_over, drag, open_bare_valley, open_page, play_to_end, saved_game, seeds_shown,
}
import ./rules/game { Game }
import ./rules/hex { spot_at }
import ./rules/scenes { bare_valley, east_of_middle, middle }
import ./rules/valley { whole }

with test_tabs

test "an arc is shown and priced while it's dragged, and planted when it's let go" {
  tab = open_bare_valley()
  begin_drag(tab, middle, east_of_middle(4))
  expect tab.texts(css(".hint")) == ["13 patches for 13 seeds, 4 m out."]
  expect color_over(tab, east_of_middle(4)).r == 255 and seeds_shown(tab) == 100

  tab.pointer_up()
  leaf = color_over(tab, east_of_middle(4))
  expect leaf.g > leaf.r + 40 and seeds_shown(tab) == 87
  expect saved_game(tab).valley.cover(east_of_middle(4)) == whole(:fern)
}

test "a second arc snaps to the center of the first" {
  tab = open_bare_valley()
  drag(tab, middle, east_of_middle(4))
  tab.click("Conifer")
  drag(tab, east_of_middle(1), east_of_middle(7))
  expect seeds_shown(tab) == 100 - 13 - 21 * 3
}

test "walls and trails are lines, and the brush clears them" {
  tab = open_bare_valley()
  tab.click("Boulder")
  drag(tab, middle, east_of_middle(2))
  tab.click("Firm ground")
  drag(tab, middle, east_of_middle(6))
  expect seeds_shown(tab) == 93 and saved_game(tab).valley.cover(middle) == :boulder
  expect color_over(tab, east_of_middle(4)).r > 220

  tab.click("Clear")
  drag(tab, middle, east_of_middle(6))
  expect saved_game(tab) == Game { valley: bare_valley(), seeds: 93 }
}

test "marsh takes a fern once firm ground has been laid on it and cleared" {
  set_time_limit(120s)
  (tab, marsh) = (open_page(), spot_at(25, 18))
  tab.click("Line")
  drag(tab, marsh, marsh)
  expect tab.is_visible("Plants need open soil.")
  for tool in ["Firm ground", "Clear", "Fern"] {
    for button in [tool, "Line"] { tab.click(button) }
    drag(tab, marsh, marsh)
  }

  valley = saved_game(tab).valley
  expect valley.ground(marsh) == :soil and valley.cover(marsh) == whole(:fern)
  expect seeds_shown(tab) == 98
}

test "Undo gives the seeds back, but can't reach into a season that's gone" {
  tab = open_bare_valley()
  tab.click("Brush")
  drag(tab, middle, middle)
  tab.click("Undo")
  expect seeds_shown(tab) == 100
    and saved_game(tab).valley == bare_valley()
    and tab.is_disabled("Undo")
  tab.click("Redo")
  expect seeds_shown(tab) == 93
  play_to_end(tab)
  tab.click("Next season")
  expect tab.is_disabled("Undo")
}

test "a stroke that does nothing says why" {
  tab = open_bare_valley(seeds: 5)
  drag(tab, middle, middle)
  expect tab.is_visible("Press where an animal should stand, and drag outward.")
  drag(tab, spot_at(-1, 10), spot_at(-3, 10))
  expect tab.is_visible("Plants need open soil.") and tab.is_disabled("Undo")
  for _ in 0..2 { drag(tab, middle, east_of_middle(4)) }
  expect tab.is_visible("You need more seeds. Call the herd to earn some.")
  expect saved_game(tab).valley.food() == 5
}

test "nothing can be planted while the herd is out" {
  tab = open_bare_valley()
  tab.click("Call the herd")
  drag(tab, middle, east_of_middle(4))
  expect seeds_shown(tab) == 100 and tab.is_disabled("Fern")
}

test "the seven tools keep their names and fill their rows, on a laptop and on a phone" {
  tab = open_bare_valley()
  (width, height, rows) = each((1366, 800, 1), (390, 844, 3), (320, 640, 3))
  tab.resize(width, height)
  expect tab.texts(css(".tools small"))
    == ["1 seed", "2 seeds", "3 seeds", "1 seed", "1 seed", "free", "free"]
  expect not tab.overflows_horizontally(css("html, fieldset, fieldset button"))
  buttons = tab.bounding_boxes(css("fieldset button"))
  for i, button in buttons { expect not buttons[..i].any(other => other.overlaps(button)) }

  expect Set.of(buttons.map(button => button.y.to_fixed(0))).size == rows

  // A name that had run on to another line would be taller.
  names = tab.bounding_boxes(css(".tools span"))
  expect names.size == 7 and names.all(name => name.height.is_near(names[0].height, 1.0))
}
