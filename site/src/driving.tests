// Steps and questions that the page's tests share.
import json
import test_tabs { BrowserTab, TestColor, css, open_tab, wait }
import ./rules/game { Game, first_valley }
import ./rules/herd { Member }
import ./rules/hex { Spot, offsets_within, spot_at }
import ./rules/point { center_of }
import ./rules/scenes { bare_game, bare_valley, old_save }
import ./rules/valley { Valley, whole }

// Pip eats one fern from where it starts, in 4 steps, and walks 5 meters over its stubble to reach
// another, in 14. Sedge is penned in by boulders. Juniper needs to be 3 meters further east to
// reach a conifer, which is 2 meters of shore and 2 of soil round the pen, and so takes 10.
pub fn sparse_game() -> Game {
  var valley = bare_valley()
  valley.set_cover(spot_at(4, 10), whole(:fern))
  valley.set_cover(spot_at(11, 10), whole(:fern))
  valley.set_cover(spot_at(12, 18), whole(:conifer))
  for offset in offsets_within(2).filter(offset => offset.length_squared() == 4) {
    valley.set_cover(spot_at(2, 22).plus(offset), :boulder)
  }

  Game { valley }
}

pub fn open_page() -> BrowserTab {
  tab = open_tab("/")
  tab.set_frame_rate(4)
  wait(300ms)
  tab
}

pub fn open_game(game: Game) -> BrowserTab {
  tab = open_page()
  tab.store(:local, "valley", json.encode(game))
  tab
}

pub fn open_bare_valley(seeds: Size = 100) -> BrowserTab {
  open_game(Game { ..bare_game(), seeds })
}

pub fn open_with_move(game: Game = Game(first_valley)) -> BrowserTab {
  tab = open_game(game)
  tab.click("Move")
  tab
}

pub fn open_old_save(valley: Valley, fields: [Str]) -> BrowserTab {
  tab = open_page()
  tab.store(:local, "valley", old_save(valley, fields))
  tab.reload()
  tab
}

pub fn saved_game(tab: BrowserTab) -> Game {
  json.try_decode<Game>(tab.stored(:local, "valley") else "") else panic("no game has been saved")
}

// The game is still the one that was opened, with all its seeds shown and nothing to undo.
pub fn is_untouched(tab: BrowserTab, game: Game = Game(first_valley)) -> Bool {
  saved_game(tab) == game and seeds_shown(tab) == game.seeds and tab.is_disabled("Undo")
}

pub fn has_no_message(tab: BrowserTab) -> Bool { tab.count(css(".toast")) == 0 }

// The picture is 53 meters wide, and the first patch is 3.5 from its left and 3 from its top.
pub fn pixel_of(tab: BrowserTab, spot: Spot, east: F64 = 0.0, height: F64 = 0.0) -> (F64, F64) {
  scale = tab.bounding_box(css("#valley")).width / 53.0
  ((center_of(spot).x + 3.5 + east) * scale, (center_of(spot).y + 3.0 - height) * scale)
}

// Where a pixel of the whole valley should be, after a pinch that keeps `about` where it was.
pub fn zoomed(pixel: (F64, F64), scale: F64, about: (F64, F64)) -> (F64, F64) {
  (about.0 + (pixel.0 - about.0) * scale, about.1 + (pixel.1 - about.1) * scale)
}

pub fn color_over(tab: BrowserTab, spot: Spot, east: F64 = 0.0, height: F64 = 0.0) -> TestColor {
  wait(300ms)
  (x, y) = pixel_of(tab, spot, east: east, height: height)
  tab.color_at(css("#valley"), x, y)
}

pub fn is_plum(color: TestColor) -> Bool { color.r > color.b > color.g + 10 }

pub fn is_rust(color: TestColor) -> Bool { color.r > color.g + 60 and color.g > color.b }

pub fn point_to(tab: BrowserTab, spot: Spot) {
  (x, y) = pixel_of(tab, spot)
  tab.point_at(css("#valley"), x, y)
}

pub fn begin_drag(tab: BrowserTab, from: Spot, to: Spot) {
  point_to(tab, from)
  tab.pointer_down()
  point_to(tab, to)
}

pub fn drag(tab: BrowserTab, from: Spot, to: Spot) {
  begin_drag(tab, from, to)
  tab.pointer_up()
}

pub fn seeds_shown(tab: BrowserTab) -> Int? { tab.texts(css(".seeds b"))[0].to_int() }

// Opens the journal, reads each row's cells, and closes it again.
pub fn journal_rows(tab: BrowserTab) -> List<List<Text>> {
  tab.click("Journal")
  cells = tab.texts(css("tbody td")).filter(text => not text.is_blank())
  tab.click("Close")
  cells.chunks(6).map(row => row.list())
}

pub fn on_phone(tab: BrowserTab) -> BrowserTab {
  tab.resize(390, 844)
  tab
}

// Two fingers land at the same height, move to two other places along it, and lift.
pub fn pinch(tab: BrowserTab, y: F64, from: (F64, F64), to: (F64, F64)) {
  tab.finger_down(css("#valley"), from.0, y)
  tab.finger_down(css("#valley"), from.1, y, finger: 2)
  tab.finger_move(css("#valley"), to.0, y)
  tab.finger_move(css("#valley"), to.1, y, finger: 2)
  tab.finger_up()
  tab.finger_up(finger: 2)
}

pub fn doings(tab: BrowserTab) -> List<Text> { tab.texts(css(".doing")) }

// In a test, a later wave's forecast takes 60 ms.
pub fn forecasts_shown(tab: BrowserTab) -> List<Text> {
  wait(100ms)
  doings(tab)
}

pub fn waves_shown(tab: BrowserTab) -> List<Text> { tab.texts(css(`.waves [aria-pressed="true"]`)) }

pub fn give_waves(tab: BrowserTab, waves: [Int]) {
  for who, wave in waves { tab.click("{Member.all[who].label} in wave {wave}") }
}

pub fn play_to_end(tab: BrowserTab) {
  for button in ["Call the herd", "Skip"] { tab.click(button) }
}

pub fn steps_shown(tab: BrowserTab) -> List<Int?> {
  tab.texts(css(".figures small:last-child")).map(text => text.cut(' ').0.to_int())
}

// Each row's word on waste, which is empty if it has none.
pub fn waste_shown(tab: BrowserTab) -> List<Text> {
  List.filled_by(
    tab.count(css(".doing")),
    who => tab.texts(css("li:nth-child({who + 1}) .wasted")).join(""),
  )
}
