// The fingers that are on the valley.
import extra/gestures { Motion }
import ./rules/point { Point }

// `from` is where it was when a finger last landed or lifted.
data Finger { from: Point, at: Point }

// A touch is a pinch from when its second finger lands until its last one lifts.
pub type Touch { fingers: Map<Int, Finger> = Map(), pub readonly is_pinch: Bool = false }
  claim if @fingers.size >= 2 { @is_pinch }
  claim if @fingers.size == 0 { not @is_pinch }

pub fn Touch.new() -> Touch { Touch {} }

pub fn Touch.land(edit self, finger: Int, at: Point) {
  claim every id: Int { @fingers.has(id) == (id == finger or (old @fingers).has(id)) }
  claim @is_pinch == (old @is_pinch or @fingers.size >= 2)

  @fingers[finger] = Finger { from: at, at }
  for _, edit other in @fingers { other.from = other.at }
  if @fingers.size >= 2 { @is_pinch = true }
}

pub fn Touch.lift(edit self, finger: Int) {
  claim every id: Int {
    @fingers.has(id) == (id != finger and (old @fingers).has(id))
  }

  claim @is_pinch == (old @is_pinch and @fingers.size > 0)

  _ = @fingers.swap_remove(finger)
  for _, edit other in @fingers { other.from = other.at }
  if @fingers.size == 0 { @is_pinch = false }
}

pub fn Touch.move(edit self, finger: Int, to: Point) {
  claim every id: Int { @fingers.has(id) == (old @fingers).has(id) }
  claim @is_pinch == old @is_pinch

  if edit @fingers.get(finger) is some(moved) { moved.at = to }
}

// All that two fingers have done since one last landed or lifted. They're reported one at a time,
// so a slide is a string of small pinches, and a view that followed each would creep at its limits.
pub fn Touch.motion(self) -> Motion? {
  [a, b, ..] = @fingers.values() else return none
  (from, to) = (a.from.toward(b.from, 0.5), a.at.toward(b.at, 0.5))
  scale = a.at.distance_to(b.at) / a.from.distance_to(b.from)
  Motion { x: to.x, y: to.y, dx: to.x - from.x, dy: to.y - from.y, scale, pointer_count: 2 }
}
