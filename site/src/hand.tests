import test_tabs { BrowserTab, css }
import ./driving { on_phone, open_game, open_page, pinch, pixel_of, seeds_shown }
import ./rules/game { Game }
import ./rules/scenes { bare_valley, east_of_middle, middle }

with test_tabs

fn is_untouched(tab: BrowserTab) -> Bool {
  seeds_shown(tab) == 100 and tab.is_disabled("Undo") and tab.count(css(".toast")) == 0
}

// The finger is left down, at the end of an arc of 13 ferns.
fn drag_out_arc(tab: BrowserTab) {
  (start, end) = (pixel_of(tab, middle), pixel_of(tab, east_of_middle(4)))
  tab.finger_down(css("#valley"), start.0, start.1)
  tab.finger_move(css("#valley"), end.0, end.1)
}

test "a pinch plants nothing" {
  tab = on_phone(open_page())
  pinch(tab, 60.0, (150.0, 190.0), (120.0, 220.0))
  expect is_untouched(tab)
}

test "a second finger drops the first one's drag, and the next drag plants as usual" {
  tab = on_phone(open_game(Game { valley: bare_valley() }))
  drag_out_arc(tab)
  expect tab.has_text(css(".hint"), "13 patches for 13 seeds")
  tab.finger_down(css("#valley"), 60.0, 60.0, finger: 2)
  tab.finger_up(finger: 2)
  tab.finger_move(css("#valley"), 210.0, 130.0)
  expect not tab.has_text(css(".hint"), "patches for")
  tab.finger_up()
  expect is_untouched(tab)

  drag_out_arc(tab)
  tab.finger_up()
  expect seeds_shown(tab) == 87
}
