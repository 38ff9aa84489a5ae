// The player's hand: the tool that's in it, where it's pointing, and the drag that's under way.
import browser
import widgets/toasts
import ./lens
import ./play
import ./rules/game { Game }
import ./rules/hex { Spot }
import ./rules/moving { Refusal, refusal_of }
import ./rules/planting { Shape, Stroke, Tool }
import ./rules/point { Point }
import ./touch { Touch }
import ./words { why_not_moved }

pub var tool = Tool.fern
pub var cursor: Spot? = none
pub var stroke: Stroke? = none
var touch = Touch()

// The animal that the last press was on, which is the one that Move drags.
var held: Int? = none

// Each tool remembers its own shape, apart from Move, which has none.
var shapes = Tool.all.map(usual_shape)
pub live shape = @shapes[Int(@tool)]

// The patches that would change if the drag ended now.
pub live pending = would_change(play.game, @tool, @stroke)

// The animal that's being moved, where it would stand if the drag ended now, and why it couldn't.
pub data Carried { who: Int, at: Spot, refusal: Refusal? }

pub live carried = if @tool is :move { would_move(play.game, @held, @stroke) } else { none }

table usual_shape(chosen: Tool) -> Shape? {
  :fern or :tree_fern or :conifer => :arc
  :boulder or :firm_ground        => :line
  :clear                          => :brush
  :move                           => none
}

fn would_change(take game: Game, chosen: Tool, drag: Stroke?) -> List<Spot> {
  if drag is some(it) { game.place(chosen, it.spots) } else { [] }
}

fn would_move(game: Game, animal: Int?, drag: Stroke?) -> Carried? {
  Stroke { from, to, .. } = try drag
  who = try animal
  refusal = refusal_of(game, who, from, to)
  if refusal == :no_animal { return none }

  // An animal that's been taken hold of, but not yet dragged, is fine where it is.
  if refusal == :same_place { return Carried { who, at: game.places[who], refusal: none } }
  Carried { who, at: to, refusal }
}

task drop_interrupted_stroke {
  restart on play.phase, play.game, @tool, @shape

  cancel()
}

// One finger of a pinch can easily miss the valley, so a second one counts wherever it lands.
task drop_stroke_at_second_finger {
  window.on_touchstart(event => if event.touches.size > 1 { withdraw() }, capture: true)
  await until false
}

pub fn land_finger(finger: Int, place: Point) {
  @touch.land(finger, place)
  lens.grip()
  if @touch.is_pinch { withdraw() }
}

pub fn move_finger(finger: Int, place: Point) {
  @touch.move(finger, place)
  if @touch.motion() is some(motion) { lens.follow(motion) }
}

pub fn lift_finger(finger: Int) {
  @touch.lift(finger)
  lens.grip()
}

pub fn pick_tool(chosen: Tool) { @tool = chosen }

pub fn pick_shape(chosen: Shape) {
  if @shape is not none { @shapes[Int(@tool)] = chosen }
}

pub fn point_at(spot: Spot) {
  if @cursor == spot or @touch.is_pinch { return }
  @cursor = spot
  if edit @stroke is some(stroke) { stroke.drag_to(spot) }
}

pub fn press(spot: Spot, animal: Int?) {
  if play.phase is not :planting or @touch.is_pinch { return }
  @cursor = spot
  @held = animal
  if @shape != :arc {
    // A move goes straight from one end of its drag to the other.
    @stroke = Stroke(@shape else :line, spot)
    return
  }

  center = if play.peg is some(peg) and peg.distance_squared(spot) <= 1 { peg } else { spot }
  @stroke = Stroke(:arc, center)
}

pub fn release() {
  finished = @stroke.take() else return
  if @tool is :move {
    _ = play.move(@held, finished.from, finished.to) catch refusal {
      toasts.show(why_not_moved(refusal), duration: 3s)
    }
  } else if not play.place(@tool, finished) {
    toasts.show(why_nothing_changed(finished), duration: 3s)
  }
}

pub fn cancel() { @stroke = none }

pub fn withdraw() {
  cancel()
  @cursor = none
}

fn why_nothing_changed(finished: Stroke) -> Str {
  if finished.spots.is_empty() {
    return "Press where an animal should stand, and drag outward."
  }

  if play.game.seeds < @tool.cost { return "You need more seeds. Call the herd to earn some." }
  match @tool {
    :clear => "There's nothing there to clear."
    :boulder | :firm_ground => "That needs open ground, off the shore."
    :fern | :tree_fern | :conifer => "Plants need open soil."
    :move => panic("a move has reasons of its own")
  }
}
