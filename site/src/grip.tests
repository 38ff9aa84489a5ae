// Which animal a press with Move takes.
import test_tabs { BrowserTab, css }
import ./driving { on_phone, open_game, pinch, pixel_of, point_to, saved_game }
import ./rules/game { Game, first_valley }
import ./rules/herd { Member }
import ./rules/hex { spot_at }
import ./rules/scenes { with_move }

with test_tabs

const far_shore = spot_at(2, 30)

fn open_with_move(game: Game = Game(first_valley)) -> BrowserTab {
  tab = open_game(game)
  tab.click("Move")
  tab
}

// A press that's so many meters east and up, on the picture, from the middle of an animal's patch.
data Press { member: Member, east: F64 = 0.0, up: F64 = 0.0 }

fn Press.pixel(self, tab: BrowserTab) -> (F64, F64) {
  (x, y) = pixel_of(tab, @member.body().at, height: @up)
  (x + @east * tab.bounding_box(css("#valley")).width / 53.0, y)
}

fn Press.begin(self, tab: BrowserTab) {
  (x, y) = @pixel(tab)
  tab.point_at(css("#valley"), x, y)
  tab.pointer_down()
}

fn Press.drag_to_far_shore(self, tab: BrowserTab) {
  @begin(tab)
  point_to(tab, far_shore)
  tab.pointer_up()
}

fn is_only_one_moved(tab: BrowserTab, member: Member) -> Bool {
  saved_game(tab) == with_move(Game(first_valley), member, far_shore)
}

fn is_untouched(tab: BrowserTab) -> Bool {
  saved_game(tab) == Game(first_valley) and tab.is_disabled("Undo")
}

// The second is inside Juniper's ring too.
const on_backs = [
  Press { member: :sedge, up: 1.4 },
  Press { member: :sedge, up: 1.6 },
  Press { member: :pip, up: 0.8 },
]

const in_rings = [
  Press { member: :juniper, east: 1.6 },
  Press { member: :juniper, east: 1.8 },
  Press { member: :juniper, east: -1.7 },
  Press { member: :juniper, up: -1.3 },
  Press { member: :sedge, up: -1.2 },
  Press { member: :pip, east: 0.55 },
]

test "an animal is dragged by its back, or from anywhere in its ring" {
  set_time_limit(120s)
  tab = open_with_move()
  for press in each(on_backs[..], in_rings[..]) {
    press.drag_to_far_shore(tab)
    expect is_only_one_moved(tab, press.member)
    tab.click("Undo")
  }
}

// The pinch below zooms in one and a half times, about a place that's 60 pixels across and 180
// down.
fn zoomed(pixel: (F64, F64)) -> (F64, F64) {
  (60.0 + (pixel.0 - 60.0) * 1.5, 180.0 + (pixel.1 - 180.0) * 1.5)
}

test "a finger drags an animal by its back or its ring, on a phone that's zoomed in" {
  set_time_limit(120s)
  tab = on_phone(open_with_move())
  pinch(tab, 180.0, (40.0, 80.0), (30.0, 90.0))
  for press in each(on_backs[..], in_rings[..]) {
    (start, end) = (zoomed(press.pixel(tab)), zoomed(pixel_of(tab, far_shore)))
    tab.finger_down(css("#valley"), start.0, start.1)
    tab.finger_move(css("#valley"), end.0, end.1)
    tab.finger_up()
    expect is_only_one_moved(tab, press.member)
    tab.click("Undo")
  }
}

test "a drag from just outside a ring moves nobody, and says why" {
  tab = open_with_move()
  Press { member: :juniper, east: 2.2 }.drag_to_far_shore(tab)
  expect is_untouched(tab) and tab.has_text(css(".toast"), "There's no animal there.")
}

test "a press on an animal's back, with no drag, moves nobody" {
  tab = open_with_move()
  Press { member: :pip, up: 0.8 }.begin(tab)
  tab.pointer_up()
  expect is_untouched(tab) and tab.is_visible("Drag the animal to another patch of the shore.")
}
