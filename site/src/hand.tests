import random { Rng }
import test_tabs { BrowserTab, css }
import ./driving {
  has_no_message, is_untouched, on_phone, open_bare_valley, open_game, pinch, pixel_of, seeds_shown,
}
import ./mode { modes }
import ./rules/game { Game, first_valley }
import ./rules/scenes { bare_game, east_of_middle, middle }
import ./words { mode_name }

with test_tabs

// The finger is left down, at the end of an arc of 13 ferns.
fn drag_out_arc(tab: BrowserTab) {
  (start, end) = (pixel_of(tab, middle), pixel_of(tab, east_of_middle(4)))
  tab.finger_down(css("#valley"), start.0, start.1)
  tab.finger_move(css("#valley"), end.0, end.1)
}

test "a pinch plants nothing" {
  tab = on_phone(open_game(Game(first_valley)))
  pinch(tab, 60.0, (150.0, 190.0), (120.0, 220.0))
  expect is_untouched(tab) and has_no_message(tab)
}

test "a second finger drops the first one's drag, and the next drag plants as usual" {
  tab = on_phone(open_bare_valley())
  drag_out_arc(tab)
  expect tab.has_text(css(".hint"), "13 patches for 13 seeds")
  tab.finger_down(css("#valley"), 60.0, 60.0, finger: 2)
  tab.finger_up(finger: 2)
  tab.finger_move(css("#valley"), 210.0, 130.0)
  expect not tab.has_text(css(".hint"), "patches for")
  tab.finger_up()
  expect is_untouched(tab, game: bare_game()) and has_no_message(tab)

  drag_out_arc(tab)
  tab.finger_up()
  expect seeds_shown(tab) == 87
}

test "a finger that lands beside the valley drops a drag too" {
  tab = on_phone(open_bare_valley())
  drag_out_arc(tab)
  beside = tab.bounding_box(each(css("h1"), "Undo"))
  tab.finger_down(css(".page"), beside.x + 5.0, beside.y + 5.0, finger: 2)
  tab.finger_up(finger: 2)
  tab.finger_up()
  expect is_untouched(tab, game: bare_game()) and has_no_message(tab)
}

test "the keyboard can't plant during a pinch, but can once that's interrupted" {
  tab = on_phone(open_bare_valley())
  tab.click("Brush")
  tab.focus(css("#valley"))
  for finger in 1..=2 {
    tab.finger_down(css("#valley"), 50.0 * F64(finger), 60.0, finger: finger)
  }

  for _ in 0..2 { tab.press("enter") }
  expect is_untouched(tab, game: bare_game()) and has_no_message(tab)
  tab.cancel_touch()
  for _ in 0..2 { tab.press("enter") }
  expect seeds_shown(tab) == 93
}

// These are pixels from the top left corner of a phone's page.
const places_on_valley = [(150.0, 190.0), (170.0, 190.0), (190.0, 120.0), (340.0, 260.0)]
const above_valley = (100.0, 40.0)

// Two fingers land, one of them at least on the valley. Up to three then move, lift and land again.
fn touch_at_random(tab: BrowserTab, edit rng: Rng) {
  places = places_on_valley[..] + [above_valley]
  var landings = [places_on_valley[rng.below(4)], places[rng.below(5)]], down: List<Int> = [1, 2]
  rng.shuffle(edit landings)
  for i, (x, y) in landings { tab.finger_down(css(".page"), x + F64(i), y, finger: i + 1) }

  for _ in 0..rng.below(7) {
    (finger, (x, y)) = (1 + rng.below(3), places[rng.below(5)])
    if not down.has(finger) {
      tab.finger_down(css(".page"), x, y, finger: finger)
      down.push(finger)
    } else if down.size > 1 and rng.chance(0.5) {
      tab.finger_up(finger: finger)
      down.retain(other => other != finger)
    } else {
      tab.finger_move(css(".page"), x, y, finger: finger)
    }
  }

  rng.shuffle(edit down)
  for finger in down { tab.finger_up(finger: finger) }
}

test "no touch with two fingers changes the game or gets a complaint, whatever they do" {
  set_time_limit(180s)
  (tab, chosen) = (on_phone(open_game(Game(first_valley))), each(0..modes.size))
  tab.click(mode_name(modes[chosen]))
  var rng = random.new(chosen)
  for _ in 0..8 {
    touch_at_random(tab, edit rng)
    expect is_untouched(tab) and has_no_message(tab)
  }
}
