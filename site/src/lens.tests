import test_tabs { BrowserTab, css, wait }
import ./driving {
  on_phone, open_bare_valley, open_game, open_page, pinch, pixel_of, saved_game, seeds_shown,
  zoomed,
}
import ./rules/game { Game }
import ./rules/hex { spot_at }
import ./rules/scenes { bare_valley }

with test_tabs

// On a phone the valley is 374 pixels by 247, and the views here are zoomed about this one.
const pinched_pixel = (170.0, 60.0)

fn tap(tab: BrowserTab, pixel: (F64, F64)) {
  tab.finger_down(css("#valley"), pixel.0, pixel.1)
  tab.finger_up()
}

fn is_boulder_drawn(tab: BrowserTab, pixel: (F64, F64)) -> Bool {
  wait(300ms)
  color = tab.color_at(css("#valley"), pixel.0, pixel.1)
  (color.r - color.b).abs() < 20 and (color.g - color.b).abs() < 20
}

// Two patches fix a view. One is near 170, 60 in the whole valley, and one is 30 pixels from it.
const landmarks = [spot_at(21, 6), spot_at(24, 9)]

fn open_marked_valley() -> BrowserTab {
  var valley = bare_valley()
  for spot in landmarks { valley.set_cover(spot, :boulder) }

  on_phone(open_game(Game { valley }))
}

fn is_view(tab: BrowserTab, scale: F64) -> Bool {
  landmarks.all(spot => is_boulder_drawn(tab, zoomed(pixel_of(tab, spot), scale, pinched_pixel)))
}

test "a pinch zooms about the place between the fingers, and Whole valley brings it all back" {
  tab = open_marked_valley()
  frame = tab.bounding_box(css("#valley"))
  expect frame.width == 374.0
  expect is_view(tab, 1.0) and not tab.is_visible("Whole valley")
  pinch(tab, 60.0, (150.0, 190.0), (120.0, 220.0))
  expect is_view(tab, 2.5) and not is_view(tab, 1.0)
  expect tab.bounding_box(css("#valley")) == frame
  expect not tab.bounding_box("Whole valley").overlaps(frame)
  tab.click("Whole valley")
  expect is_view(tab, 1.0) and not tab.is_visible("Whole valley")
}

test "a tap near any corner of a zoomed valley plants the patch that's there, and Undo keeps the view" {
  set_time_limit(120s)
  tab = on_phone(open_bare_valley())
  pinch(tab, 60.0, (150.0, 190.0), (120.0, 220.0))
  tab.click("Boulder")
  for spot in [spot_at(11, 3), spot_at(31, 3), spot_at(12, 18), spot_at(31, 18)] {
    pixel = zoomed(pixel_of(tab, spot), 2.5, pinched_pixel)
    tap(tab, pixel)
    expect saved_game(tab).valley.cover(spot) == :boulder and seeds_shown(tab) == 99
    expect is_boulder_drawn(tab, pixel)
    tab.click("Undo")
    expect seeds_shown(tab) == 100 and not is_boulder_drawn(tab, pixel)
  }
}

test "two fingers that only slide leave the whole valley as it is" {
  tab = open_marked_valley()
  pinch(tab, 60.0, (100.0, 200.0), (150.0, 250.0))
  expect is_view(tab, 1.0) and not tab.is_visible("Whole valley")
}

test "a finger that lifts or lands in mid-pinch moves nothing, and the pinch goes on from there" {
  set_time_limit(120s)
  tab = open_marked_valley()
  for finger, x in [150.0, 190.0] { tab.finger_down(css("#valley"), x, 60.0, finger: finger + 1) }
  for finger, x in [130.0, 210.0] { tab.finger_move(css("#valley"), x, 60.0, finger: finger + 1) }
  tab.finger_down(css("#valley"), 230.0, 60.0, finger: 3)
  tab.finger_up(finger: 2)
  tab.finger_up(finger: 3)
  tab.finger_move(css("#valley"), 140.0, 60.0)
  expect is_view(tab, 2.0)

  tab.finger_down(css("#valley"), 200.0, 60.0, finger: 2)
  for finger, x in [125.0, 215.0] { tab.finger_move(css("#valley"), x, 60.0, finger: finger + 1) }
  expect is_view(tab, 3.0)
}

test "zooming works in every phase, up to four times, and the view is kept until a reload" {
  set_time_limit(120s)
  tab = open_marked_valley()
  for button in ["Call the herd", each("Pause", "Skip")] { tab.click(button) }
  pinch(tab, 60.0, (160.0, 180.0), (70.0, 270.0))
  expect is_view(tab, 4.0)
  if tab.is_visible("Skip") { tab.click("Skip") }
  tab.click("Next season")
  expect is_view(tab, 4.0) and tab.is_visible("Whole valley")
  tab.reload()
  expect is_view(tab, 1.0) and not tab.is_visible("Whole valley")
}

test "while the herd feeds, the valley slides as far as its edge, and the season is the same" {
  set_time_limit(120s)
  tab = on_phone(open_page())
  tab.click("Call the herd")
  pinch(tab, 60.0, (160.0, 180.0), (70.0, 270.0))
  for _ in 0..3 { pinch(tab, 60.0, (60.0, 20.0), (360.0, 320.0)) }

  // The lake is a meter wide at least, which is 28 pixels now.
  wait(300ms)
  expect [1.0, 25.0].all(x => {
    water = tab.color_at(css("#valley"), x, 120.0)
    water.b > water.r + 50
  })

  expect tab.is_visible("Pause")
  tab.click("Skip")
  expect tab.texts(css(".tally dd")) == ["160", "139", "1.15"]
}

test "while the herd is out, one finger on the valley scrolls the page, and two don't" {
  tab = open_marked_valley()
  tab.click("Call the herd")
  top = tab.bounding_box(css("#valley")).y
  for finger in 1..=2 {
    tab.finger_down(css("#valley"), 170.0, 100.0 + 20.0 * F64(finger), finger: finger)
  }

  tab.finger_move(css("#valley"), 170.0, 20.0)
  for finger in 1..=2 { tab.finger_up(finger: finger) }
  expect tab.bounding_box(css("#valley")).y == top and tab.is_visible("Whole valley")

  tab.finger_down(css("#valley"), 170.0, 200.0)
  tab.finger_move(css("#valley"), 170.0, 100.0)
  tab.finger_up()
  wait(1s)
  expect tab.bounding_box(css("#valley")).y < top
}

test "a new valley is shown whole, but only once that's confirmed" {
  tab = open_marked_valley()
  pinch(tab, 60.0, (150.0, 190.0), (120.0, 220.0))
  for button in ["New valley", "Cancel"] { tab.click(button) }
  expect tab.is_visible("Whole valley")
  for button in ["New valley", "Start over"] { tab.click(button) }
  expect not tab.is_visible("Whole valley")
}

test "the view follows the keyboard's cursor out of sight" {
  tab = on_phone(open_bare_valley())
  pinch(tab, 60.0, (150.0, 190.0), (120.0, 220.0))
  tab.focus(css("#valley"))
  tab.press("4")
  for key in ["left", "left", "left", "left", "down", "down", "enter", "enter"] { tab.press(key) }
  expect saved_game(tab).valley.cover(spot_at(9, 20)) == :boulder

  // That's half a meter from the left and the bottom. An arrow that stays in sight moves nothing.
  for key in ["right", "up", "right", "up"] { tab.press(key) }
  expect is_boulder_drawn(tab, (8.8, 238.2))
}

test "a line that's dragged off a zoomed valley stops at the frame, but an arc goes on growing" {
  tab = on_phone(open_bare_valley())
  pinch(tab, 60.0, (150.0, 190.0), (120.0, 220.0))
  (x, y) = zoomed(pixel_of(tab, spot_at(20, 16)), 2.5, pinched_pixel)
  tab.finger_down(css("#valley"), x, y)
  tab.finger_move(css("#valley"), x + 100.0, 400.0)
  expect tab.has_text(css(".hint"), "7 m out")
  tab.cancel_touch()

  // The frame ends nearest to row 19.
  tab.click("Boulder")
  tab.finger_down(css("#valley"), x, y)
  tab.finger_move(css("#valley"), x + 26.0, 400.0)
  tab.finger_up()
  expect seeds_shown(tab) == 96 and saved_game(tab).valley.cover(spot_at(21, 19)) == :boulder
}

test "the mouse plants on the patch under it when the valley is zoomed" {
  tab = on_phone(open_bare_valley())
  pinch(tab, 60.0, (160.0, 180.0), (70.0, 270.0))
  tab.click("Boulder")
  (x, y) = zoomed(pixel_of(tab, spot_at(26, 12)), 4.0, pinched_pixel)
  tab.point_at(css("#valley"), x, y)
  tab.pointer_down()
  tab.pointer_up()
  expect seeds_shown(tab) == 99 and saved_game(tab).valley.cover(spot_at(26, 12)) == :boulder
}
