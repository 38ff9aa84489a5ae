// The player's hand: what's been picked in the toolbar, where it's pointing, and the drag that's
// under way.
import browser
import widgets/toasts
import ./lens
import ./mode { Mode }
import ./play
import ./rules/game { Game }
import ./rules/hex { Spot }
import ./rules/moving { Refusal, refusal_of }
import ./rules/planting { Shape, Stroke, Tool }
import ./rules/point { Point }
import ./touch { Touch }
import ./words { why_not_moved }

// A drag either lays something, or carries an animal. `who` is none if its press took nobody.
pub type Drag = laying(tool: Tool, stroke: Stroke) | carrying(who: Int?, from: Spot, to: Spot)

pub var mode = Mode.lay(:fern)
pub var cursor: Spot? = none
pub var drag: Drag? = none
var touch = Touch()

// Each tool remembers its own shape.
var shapes = Tool.all.map(usual_shape)
pub live shape: Shape? = if @mode is :lay(tool) { @shapes[Int(tool)] } else { none }

// If the drag ended now, it would change these patches, or else put an animal down here.
pub data Landing { who: Int, at: Spot, refusal: Refusal? }

pub live pending = would_change(play.game, @drag)
pub live landing = would_land(play.game, @drag)

table usual_shape(tool: Tool) -> Shape {
  :fern or :tree_fern or :conifer => :arc
  :boulder or :firm_ground        => :line
  :clear                          => :brush
}

fn would_change(take game: Game, under_way: Drag?) -> List<Spot> {
  if under_way is some(:laying(tool, stroke)) { game.place(tool, stroke.spots) } else { [] }
}

fn would_land(game: Game, under_way: Drag?) -> Landing? {
  some(:carrying(some(who), from, to)) = under_way else return none
  refusal = refusal_of(game, who, from, to)
  if refusal == :no_animal { return none }

  // An animal that's been taken hold of, but not yet dragged, is fine where it is.
  if refusal == :same_place { return Landing { who, at: game.places[who], refusal: none } }
  Landing { who, at: to, refusal }
}

task drop_interrupted_drag {
  restart on play.phase, play.game, @mode, @shape

  cancel()
}

// One finger of a pinch can easily miss the valley, so a second one counts wherever it lands.
task drop_drag_at_second_finger {
  window.on_touchstart(event => if event.touches.size > 1 { withdraw() }, capture: true)
  await until false
}

pub fn land_finger(finger: Int, place: Point) {
  @touch.land(finger, place)
  lens.restart_pinch()
  if @touch.is_pinch { withdraw() }
}

pub fn move_finger(finger: Int, place: Point) {
  @touch.move(finger, place)
  if @touch.motion() is some(motion) { lens.follow(motion) }
}

pub fn lift_finger(finger: Int) {
  @touch.lift(finger)
  lens.restart_pinch()
}

pub fn pick_mode(chosen: Mode) { @mode = chosen }

pub fn pick_shape(chosen: Shape) {
  if @mode is :lay(tool) { @shapes[Int(tool)] = chosen }
}

pub fn point_at(spot: Spot) {
  if @cursor == spot or @touch.is_pinch { return }
  @cursor = spot
  match edit @drag {
    some(:laying(_, stroke)) => stroke.drag_to(spot)
    some(:carrying(_, _, to)) => to = spot
    none => {}
  }
}

// `animal` is the one that Move would take there.
pub fn press(spot: Spot, animal: Int?) {
  if play.phase is not :planting or @touch.is_pinch { return }
  @cursor = spot
  @drag = match @mode {
    :lay(tool) => :laying(tool, begin_stroke(@shapes[Int(tool)], spot))
    :move => :carrying(animal, spot, spot)
  }
}

fn begin_stroke(chosen: Shape, spot: Spot) -> Stroke {
  if chosen is :arc and play.flag is some(flag) and flag.distance_squared(spot) <= 1 {
    return Stroke(:arc, flag)
  }

  Stroke(chosen, spot)
}

pub fn release() {
  match @drag.take() {
    some(:laying(tool, stroke)) => if not play.place(tool, stroke) {
      toasts.show(why_nothing_changed(tool, stroke), duration: 3s)
    }
    some(:carrying(who, from, to)) => _ = play.move(who, from, to) catch refusal {
      toasts.show(why_not_moved(refusal), duration: 3s)
    }
    none => {}
  }
}

pub fn cancel() { @drag = none }

pub fn withdraw() {
  cancel()
  @cursor = none
}

fn why_nothing_changed(tool: Tool, stroke: Stroke) -> Str {
  if stroke.spots.is_empty() {
    return "Press where an animal should stand, and drag outward."
  }

  if play.game.seeds < tool.cost { return "You need more seeds. Call the herd to earn some." }
  match tool {
    :clear => "There's nothing there to clear."
    :boulder | :firm_ground => "That needs open ground, off the shore."
    :fern | :tree_fern | :conifer => "Plants need open soil."
  }
}
