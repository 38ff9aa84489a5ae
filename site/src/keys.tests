import test_tabs { css }
import ./driving { begin_drag, drag, has_no_message, open_bare_valley, saved_game, seeds_shown }
import ./rules/scenes { east_of_middle, middle }

with test_tabs

test "an arc can be planted and undone with the keyboard alone" {
  tab = open_bare_valley()
  tab.focus(css("#valley"))
  for key in ["2", "up", "enter", "right", "right", "right", "enter"] { tab.press(key) }
  expect seeds_shown(tab) == 100 - 9 * 2
  expect saved_game(tab).valley.cover(spot_at(16, 17)) == :seedling(:tree_fern)
  tab.press("ctrl+z")
  expect seeds_shown(tab) == 100
}

test "Escape, another tool, another shape or calling the herd drops a drag" {
  tab = open_bare_valley()
  for key in ["escape", "3", "b", "h"] {
    begin_drag(tab, middle, east_of_middle(4))
    expect tab.has_text(css(".hint"), "patches for")
    tab.press(key)
    tab.pointer_up()
    expect seeds_shown(tab) == 100 and has_no_message(tab)
  }
}

test "the pointer takes over from a drag that the keyboard began" {
  tab = open_bare_valley()
  tab.press_in(css("#valley"), "enter")
  drag(tab, middle, east_of_middle(4))
  expect seeds_shown(tab) == 87
}

test "Undo's shortcut does nothing while the herd is out" {
  tab = open_bare_valley()
  drag(tab, middle, east_of_middle(4))
  tab.press("h")
  tab.press("ctrl+z")
  expect seeds_shown(tab) == 87
}
