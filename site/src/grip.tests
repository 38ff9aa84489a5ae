// Which animal a press with Move takes.
import random
import test_tabs { BrowserTab, TestColor, css, wait }
import ./art/grip { animal_for_pointer }
import ./art/pose { Pose }
import ./driving {
  drag, is_untouched, on_phone, open_with_move, pinch, pixel_of, play_to_end, point_to, saved_game,
  zoomed,
}
import ./rules/game { Game, first_valley }
import ./rules/herd { Member }
import ./rules/hex { spot_at }
import ./rules/point { Point, center_of }
import ./rules/species { Species }
import ./rules/scenes { with_move }

with test_tabs

const far_shore = spot_at(2, 30)

// A press that's so many meters east and up, on the picture, from the middle of an animal's patch.
data Press { member: Member, east: F64 = 0.0, up: F64 = 0.0 }

fn Press.pixel(self, tab: BrowserTab) -> (F64, F64) {
  pixel_of(tab, @member.usual_body().at, east: @east, height: @up)
}

fn Press.begin(self, tab: BrowserTab) {
  (x, y) = @pixel(tab)
  tab.point_at(css("#valley"), x, y)
  tab.pointer_down()
}

fn Press.drag_to_far_shore(self, tab: BrowserTab) {
  @begin(tab)
  point_to(tab, far_shore)
  tab.pointer_up()
}

fn is_only_one_moved(tab: BrowserTab, member: Member) -> Bool {
  saved_game(tab) == with_move(Game(first_valley), member, far_shore)
}

// The second is inside Juniper's ring too.
const on_backs = [
  Press { member: :sedge, up: 1.4 },
  Press { member: :sedge, up: 1.6 },
  Press { member: :pip, up: 0.8 },
]

const in_rings = [
  Press { member: :juniper, east: 1.6 },
  Press { member: :juniper, east: 1.8 },
  Press { member: :juniper, east: -1.7 },
  Press { member: :juniper, up: -1.3 },
  Press { member: :sedge, up: -1.2 },
  Press { member: :pip, east: 0.55 },
]

test "an animal is dragged by its back, or from anywhere in its ring" {
  set_time_limit(120s)
  tab = open_with_move()
  for press in each(on_backs[..], in_rings[..]) {
    press.drag_to_far_shore(tab)
    expect is_only_one_moved(tab, press.member)
    tab.click("Undo")
  }
}

test "a finger drags an animal by its back or its ring, on a phone that's zoomed in" {
  set_time_limit(120s)
  tab = on_phone(open_with_move())
  pinch(tab, 180.0, (40.0, 80.0), (30.0, 90.0))
  for press in each(on_backs[..], in_rings[..]) {
    start = zoomed(press.pixel(tab), 1.5, (60.0, 180.0))
    end = zoomed(pixel_of(tab, far_shore), 1.5, (60.0, 180.0))
    tab.finger_down(css("#valley"), start.0, start.1)
    tab.finger_move(css("#valley"), end.0, end.1)
    tab.finger_up()
    expect is_only_one_moved(tab, press.member)
    tab.click("Undo")
  }
}

test "a drag from just outside a ring moves nobody, and says why" {
  tab = open_with_move()
  Press { member: :juniper, east: 2.2 }.drag_to_far_shore(tab)
  expect is_untouched(tab) and tab.has_text(css(".toast"), "There's no animal there.")
}

test "a press on an animal's back, with no drag, moves nobody" {
  tab = open_with_move()
  Press { member: :pip, up: 0.8 }.begin(tab)
  tab.pointer_up()
  expect is_untouched(tab) and tab.is_visible("Drag the animal to another patch of the shore.")
}

test "on one patch, the mouse takes whose back is drawn there, and the keyboard whose body is over it" {
  set_time_limit(120s)
  tab = open_with_move()
  drag(tab, spot_at(2, 20), far_shore)
  expect is_only_one_moved(tab, :sedge)
  tab.click("Undo")

  point_to(tab, spot_at(2, 20))
  tab.press_in(css("#valley"), "enter")
  for _ in 0..10 { tab.press("down") }
  tab.press("enter")
  expect is_only_one_moved(tab, :juniper)
}

test "a faded animal's back comes before the ring of the one that's picked out" {
  tab = open_with_move()
  tab.click("Juniper")
  Press { member: :sedge, up: 1.6 }.drag_to_far_shore(tab)
  expect is_only_one_moved(tab, :sedge) and tab.attribute("Juniper", "aria-pressed") == "true"
}

// Pip's torso is partly behind Juniper's. Sedge's and Willow's are side by side, and overlap too.
fn huddle() -> Game {
  var game = Game { ..Game(first_valley), herd: 4 }
  for (member, column, row) in [(Member.pip, 3, 16), (:sedge, 1, 21), (:willow, 3, 21)] {
    game = with_move(game, member, spot_at(column, row))
  }

  game
}

// These were measured for the test. A torso is all that's within `radius` of a backbone, which runs
// from `length` west of the animal's middle to as far east, and from one height to another.
data Measures { length: F64, west: F64, east: F64, radius: F64, ring: F64 }

table measures_of(species: Species) -> Measures {
  :europasaurus  => Measures { length: 0.22, west: 0.72, east: 0.78, radius: 0.47, ring: 0.65 }
  :diplodocus    => Measures { length: 0.37, west: 1.18, east: 1.12, radius: 0.76, ring: 1.3 }
  :brachiosaurus => Measures { length: 0.53, west: 1.53, east: 1.87, radius: 1.06, ring: 1.95 }
}

// How far a point is from an animal's middle, and how far outside its torso and its ring.
data Sighting { who: Int, row: Int, from_middle: F64, off_torso: F64, off_ring: F64 }

fn sighting_of(game: Game, who: Int, at: Point) -> Sighting {
  (middle, it) = (center_of(game.places[who]), measures_of(Member.all[who].species))
  west = Point { x: middle.x - it.length, y: middle.y - it.west }
  east = Point { x: middle.x + it.length, y: middle.y - it.east }
  along = List.filled_by(21, i => west.toward(east, F64(i) / 20.0).distance_to(at))
  Sighting {
    who,
    row: game.places[who].r,
    from_middle: middle.distance_to(at),
    off_torso: (along.min() else panic("it has 21 points")) - it.radius,
    off_ring: middle.distance_to(at) - it.ring,
  }
}

fn sightings(game: Game, at: Point) -> List<Sighting> {
  List.filled_by(game.herd, who => sighting_of(game, who, at))
}

// A pixel either way could change the answer here.
fn is_borderline(herd: [Sighting]) -> Bool {
  in_rings_of = herd.filter(it => it.off_ring < 0.0).map(it => it.from_middle).sorted()
  herd.any(it => it.off_torso.abs() < 0.08 or it.off_ring.abs() < 0.08)
    or (in_rings_of is [nearest, next, ..] and next - nearest < 0.1)
}

// The one that's picked out is drawn in front, and after that the further south the nearer.
fn should_take(herd: [Sighting], picked: Int?) -> Int? {
  on_torsos = herd.filter(it => it.off_torso < 0.0)
  if on_torsos.any(it => it.who == picked) { return picked }
  if on_torsos.min_by(it => -it.row) is some(front) { return front.who }
  herd.filter(it => it.off_ring < 0.0).min_by(it => it.from_middle)?.who
}

// This is none for the ground, an outline, a name tag or an animal that's faded.
fn whose_hide(color: TestColor) -> Species? {
  match (color.r, color.g, color.b) {
    (154, 98, 76) | (203, 139, 114) => :europasaurus
    (76, 117, 154) | (114, 161, 203) => :diplodocus
    (154, 76, 138) | (203, 114, 185) => :brachiosaurus
    else => none
  }
}

// There's no drag, so nobody moves.
fn taken_at(tab: BrowserTab, pixel: (F64, F64)) -> Int? {
  tab.point_at(css("#valley"), pixel.0, pixel.1)
  tab.pointer_down()
  hint = tab.texts(css(".hint"))[0]
  tab.pointer_up()
  Member.all.find_where(member => hint == "{member.label} would start here.")
}

// Half of them are near the two places where torsos overlap.
fn points_in_huddle(count: Int) -> List<Point> {
  areas = [(2.5, 16.0, 4.0), (2.8, 13.2, 0.7), (2.5, 16.0, 4.0), (2.5, 17.0, 0.3)]
  var rng = random.new(1)
  List.filled_by(count, i => {
    (x, y, spread) = areas[i % 4]
    Point { x, y }.moved(6.3 * rng.float(), spread * rng.float().sqrt())
  })
}

test "wherever a press lands in a huddle, it takes the animal that's seen there" {
  set_time_limit(300s)
  (game, picked) = (huddle(), each(none, some(Int(Member.pip))))
  tab = open_with_move(game: game)
  if picked is some(who) { tab.click(Member.all[who].label) }
  wait(300ms)
  scale = tab.bounding_box(css("#valley")).width / 53.0
  points = points_in_huddle(120).filter(at => not is_borderline(sightings(game, at)))
  pixels = points.map(at => ((at.x + 3.5) * scale, (at.y + 3.0) * scale))

  // These are read first, since the cursor would cover them.
  hides = pixels.map(((x, y)) => whose_hide(tab.color_at(css("#valley"), x, y)))
  var overlaps = 0, hides_seen = 0, answers = Set<Int?>()
  for i, at in points {
    (herd, taken) = (sightings(game, at), taken_at(tab, pixels[i]))
    expect taken == should_take(herd, picked)

    // The picture has to agree, unless it shows someone else's neck or tail.
    torsos = herd.filter(it => it.off_torso < 0.0)
    if torsos.any(it => Member.all[it.who].species == hides[i]) {
      expect taken.map(who => Member.all[who].species) == hides[i]
      hides_seen += 1
    }

    if torsos.size > 1 { overlaps += 1 }
    answers.add(taken)
  }

  expect overlaps >= 5 and hides_seen >= 5 and answers.size == game.herd + 1
}

test "the rule agrees with the measurements at many more points, whoever is picked out" {
  (game, picked) = (huddle(), each(none, some(0), some(1), some(2), some(3)))
  poses = game.bodies().map(body => Pose(body))
  for at in points_in_huddle(4000) {
    herd = sightings(game, at)
    expect is_borderline(herd) or animal_for_pointer(poses, picked, at) == should_take(herd, picked)
  }
}

test "a torso that's still turning back after Replan is taken where it's drawn" {
  set_time_limit(120s)
  tab = open_with_move()
  play_to_end(tab)
  wait(2s)

  // Sedge ends the season facing southwest, which raises its rump over Juniper's ring.
  rump = Press { member: :sedge, east: 0.2, up: 2.1 }.pixel(tab)
  tab.set_frame_rate(120)
  tab.click("Replan")
  expect taken_at(tab, rump) == Int(Member.sedge)
  tab.set_frame_rate(4)
  wait(2s)
  expect taken_at(tab, rump) == Int(Member.juniper)
}
