// The red flag that arcs snap to.
import test_tabs { BrowserTab }
import ./driving { color_over, drag, open_page, saved_game, seeds_shown }
import ./rules/game { Game, first_valley }
import ./rules/hex { Spot, spot_at }
import ./rules/planting { Stroke, Tool }
import ./rules/valley { whole }

with test_tabs

fn is_flag_at(tab: BrowserTab, spot: Spot) -> Bool {
  cloth = color_over(tab, spot, east: 0.2, height: 0.86)
  (cloth.r, cloth.g, cloth.b) == (226, 80, 60)
}

fn drag_east(tab: BrowserTab, column: Int, row: Int) {
  drag(tab, spot_at(column, row), spot_at(column + 4, row))
}

fn with_arc(take game: Game, tool: Tool, center: Spot, to: Spot) -> Game {
  var arc = Stroke(:arc, center)
  arc.drag_to(to)
  _ = game.place(tool, arc.spots)
  game
}

test "an arc doesn't snap to one that's been undone" {
  set_time_limit(120s)
  tab = open_page()
  drag_east(tab, 8, 8)
  expect is_flag_at(tab, spot_at(8, 8))
  tab.click("Undo")
  expect not is_flag_at(tab, spot_at(8, 8))

  drag_east(tab, 9, 8)
  game = saved_game(tab)
  expect seeds_shown(tab) == 88
  expect game == with_arc(Game(first_valley), :fern, spot_at(9, 8), spot_at(13, 8))
  expect game.valley.cover(spot_at(11, 5)) == whole(:fern)
  expect game.valley.cover(spot_at(12, 4)) == :nothing
}

test "the flag goes back to the arc before, or to the one that's redone" {
  set_time_limit(120s)
  (tab, is_redone) = (open_page(), each(false, true))
  drag_east(tab, 8, 8)
  ferns = saved_game(tab)
  if not is_redone { drag_east(tab, 8, 24) }
  tab.click("Undo")
  if is_redone { tab.click("Redo") }
  expect is_flag_at(tab, spot_at(8, 8)) and not is_flag_at(tab, spot_at(8, 24))

  tab.click("Tree fern")
  drag_east(tab, 9, 8)
  expect seeds_shown(tab) == 58
  expect saved_game(tab) == with_arc(ferns, :tree_fern, spot_at(8, 8), spot_at(13, 8))
}
