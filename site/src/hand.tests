import test_tabs { BrowserTab, css }
import ./driving { on_phone, open_game, open_page, pinch, pixel_of, seeds_shown }
import ./rules/game { Game }
import ./rules/scenes { bare_valley, east_of_middle, middle }
import ./words { tool_name }

with test_tabs

fn is_untouched(tab: BrowserTab) -> Bool {
  seeds_shown(tab) == 100 and tab.is_disabled("Undo") and tab.count(css(".toast")) == 0
}

// The finger is left down, at the end of an arc of 13 ferns.
fn drag_out_arc(tab: BrowserTab) {
  (start, end) = (pixel_of(tab, middle), pixel_of(tab, east_of_middle(4)))
  tab.finger_down(css("#valley"), start.0, start.1)
  tab.finger_move(css("#valley"), end.0, end.1)
}

test "a pinch plants nothing" {
  tab = on_phone(open_page())
  pinch(tab, 60.0, (150.0, 190.0), (120.0, 220.0))
  expect is_untouched(tab)
}

test "a second finger drops the first one's drag, and the next drag plants as usual" {
  tab = on_phone(open_game(Game { valley: bare_valley() }))
  drag_out_arc(tab)
  expect tab.has_text(css(".hint"), "13 patches for 13 seeds")
  tab.finger_down(css("#valley"), 60.0, 60.0, finger: 2)
  tab.finger_up(finger: 2)
  tab.finger_move(css("#valley"), 210.0, 130.0)
  expect not tab.has_text(css(".hint"), "patches for")
  tab.finger_up()
  expect is_untouched(tab)

  drag_out_arc(tab)
  tab.finger_up()
  expect seeds_shown(tab) == 87
}

// These are pixels from the valley's top left corner, on a phone.
table Place | x: F64 | y: F64 {
  old_grove | 150.0  | 130.0
  meadow    | 190.0  | 60.0
  woods     | 340.0  | 200.0
  beside    | 100.0  | -12.0
}

type Finger = Int where 1 <= it <= 3

// A finger that's down moves to a place, and one that isn't lands there.
type Move = reach(Finger, Place) | lift(Finger)
type Moves = List<Move> where it.size <= 6

test "once two fingers are down, nothing that any finger does changes the game, or is complained of" (
  tool: Tool,
  first: Place,
  second: Place,
  moves: Moves,
) {
  set_time_limit(180s)
  tab = on_phone(open_page())
  tab.click(tool_name(tool))
  tab.finger_down(css("#valley"), first.x, first.y)
  tab.finger_down(css("#valley"), second.x + 20.0, second.y, finger: 2)
  var down: List<Int> = [1, 2]
  for move in moves {
    match move {
      :reach(finger, place) if down.has(finger) =>
        tab.finger_move(css("#valley"), place.x, place.y, finger: finger)
      :reach(finger, place) => {
        tab.finger_down(css("#valley"), place.x, place.y, finger: finger)
        down.push(finger)
      }
      :lift(finger) => if down.has(finger) and down.size > 1 {
        tab.finger_up(finger: finger)
        down.retain(other => other != finger)
      }
    }
  }

  for finger in down { tab.finger_up(finger: finger) }
  expect is_untouched(tab)
}
