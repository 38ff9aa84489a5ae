// The red flag that arcs snap to.
import random
import test_tabs { BrowserTab }
import ./driving {
  color_over, drag, open_bare_valley, open_page, play_to_end, saved_game, seeds_shown, waves_shown,
}
import ./rules/game { Game, first_valley }
import ./rules/hex { Spot, spot_at }
import ./rules/planting { Stroke, Tool }
import ./rules/valley { whole }

with test_tabs

fn is_flag_at(tab: BrowserTab, spot: Spot) -> Bool {
  cloth = color_over(tab, spot, east: 0.2, height: 0.86)
  (cloth.r, cloth.g, cloth.b) == (226, 80, 60)
}

fn drag_east(tab: BrowserTab, column: Int, row: Int) {
  drag(tab, spot_at(column, row), spot_at(column + 4, row))
}

fn with_arc(take game: Game, tool: Tool, center: Spot, to: Spot) -> Game {
  var arc = Stroke(:arc, center)
  arc.drag_to(to)
  _ = game.place(tool, arc.spots)
  game
}

test "an arc doesn't snap to one that's been undone" {
  set_time_limit(120s)
  tab = open_page()
  drag_east(tab, 8, 8)
  expect is_flag_at(tab, spot_at(8, 8))
  tab.click("Undo")
  expect not is_flag_at(tab, spot_at(8, 8))

  drag_east(tab, 9, 8)
  game = saved_game(tab)
  expect seeds_shown(tab) == 88
  expect game == with_arc(Game(first_valley), :fern, spot_at(9, 8), spot_at(13, 8))
  expect game.valley.cover(spot_at(11, 5)) == whole(:fern)
  expect game.valley.cover(spot_at(12, 4)) == :nothing
}

test "the flag goes back to the arc before, or to the one that's redone" {
  set_time_limit(120s)
  (tab, is_redone) = (open_page(), each(false, true))
  drag_east(tab, 8, 8)
  ferns = saved_game(tab)
  if not is_redone { drag_east(tab, 8, 24) }
  tab.click("Undo")
  if is_redone { tab.click("Redo") }
  expect is_flag_at(tab, spot_at(8, 8)) and not is_flag_at(tab, spot_at(8, 24))

  tab.click("Tree fern")
  drag_east(tab, 9, 8)
  expect seeds_shown(tab) == 58
  expect saved_game(tab) == with_arc(ferns, :tree_fern, spot_at(8, 8), spot_at(13, 8))
}

test "the flag outlasts an arc that plants nothing, is hidden by Move, and is gone after a reload" {
  set_time_limit(120s)
  tab = open_page()
  drag_east(tab, 8, 8)
  drag(tab, spot_at(3, 28), spot_at(0, 28))
  expect tab.is_visible("Plants need open soil.")
  expect is_flag_at(tab, spot_at(8, 8)) and not is_flag_at(tab, spot_at(3, 28))
  tab.click("Move")
  expect not is_flag_at(tab, spot_at(8, 8))
  tab.click("Fern")
  expect is_flag_at(tab, spot_at(8, 8))
  tab.reload()
  expect not is_flag_at(tab, spot_at(8, 8)) and seeds_shown(tab) == 88
}

test "Undo goes back 200 changes, and an arc from before those keeps its flag" {
  set_time_limit(600s)
  tab = open_page()
  drag_east(tab, 8, 8)
  ferns = saved_game(tab)
  for _ in 0..100 {
    for wave in [2, 1] { tab.click("Pip in wave {wave}") }
  }

  for _ in 0..200 {
    expect tab.is_enabled("Undo")
    tab.click("Undo")
  }

  expect tab.is_disabled("Undo") and waves_shown(tab)[0] == "1"
  expect saved_game(tab) == ferns and is_flag_at(tab, spot_at(8, 8)) and seeds_shown(tab) == 88
}

type Step = arc | line | wave | move | undo | redo | replan | next_season | new_valley

const centers = [spot_at(14, 8), spot_at(14, 18), spot_at(14, 28)]

// Each kind is here, and the commoner ones several times.
const steps: List<Step> =
  Step.all + [:arc, :arc, :arc, :arc, :undo, :undo, :undo, :undo, :redo, :redo]

// The flag is at the last arc that hasn't been undone. A change that isn't an arc is none here.
data Model { for_good: Spot? = none, done: List<Spot?> = [], undone: List<Spot?> = [] }

fn Model.flag(self) -> Spot? { @done.filter_map(center => center).last() else @for_good }

fn take_step(tab: BrowserTab, step: Step, center: Spot) {
  game = saved_game(tab)
  match step {
    :arc => drag_east(tab, center.column(), center.r)
    :line => {
      tab.press("4")
      drag(tab, center.next(:west), center.next(:west).next(:west))
      tab.press("1")
    }
    :wave => tab.click("Pip in wave {game.waves[0] % 3 + 1}")
    :move => {
      tab.press("7")
      drag(tab, game.places[0], spot_at(2, 14 - game.places[0].r))
      tab.press("1")
    }
    :undo => tab.press("ctrl+z")
    :redo => tab.press("ctrl+shift+z")
    :replan => {
      play_to_end(tab)
      tab.click("Replan")
    }
    :next_season => {
      play_to_end(tab)
      tab.click("Next season")
    }
    :new_valley => for button in ["New valley", "Start over"] { tab.click(button) }
  }
}

test "whatever is done and undone, the flag is at the last arc that stands" {
  set_time_limit(300s)
  var rng = random.new(each(0..3)), shuffled = steps, model = Model {}
  rng.shuffle(edit shuffled)
  tab = open_bare_valley()
  for step in shuffled {
    (center, before) = (centers[rng.below(3)], saved_game(tab))
    take_step(tab, step, center)
    match step {
      :arc | :line | :wave | :move => if saved_game(tab) != before {
        model.done.push(if step is :arc { center } else { none })
        model.undone = []
      }
      :undo => if model.done.pop() is some(change) { model.undone.push(change) }
      :redo => if model.undone.pop() is some(change) { model.done.push(change) }
      :replan => {}
      :next_season => model = Model { for_good: model.flag() }
      :new_valley => model = Model {}
    }

    expect centers.all(spot => is_flag_at(tab, spot) == (spot == model.flag()))
  }
}
