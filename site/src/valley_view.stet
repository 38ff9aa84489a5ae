// The canvas that shows the valley, and takes the player's drags.
import browser
import icons { Icon }
import ./art/camera { seen_at, within_frame }
import ./art/grip { animal_under }
import ./art/guides { draw_cursor, draw_peg, draw_ring, draw_stroke }
import ./art/paint { Pen, meters_across, meters_down, pixels_per_meter }
import ./art/picture { Picture, picture_on }
import ./art/pose { Pose }
import ./art/tags { draw_name_tags }
import ./art/traces { draw_crosses, draw_traces }
import ./hand
import ./keys
import ./lens
import ./play
import ./rules/body { Body }
import ./rules/foresight { Forecast }
import ./rules/hex { Spot }
import ./rules/point { Point }
import ./rules/season { Season }
import ./spotlight

// The way that each animal faced in the last frame. After Replan, it takes a moment to turn back.
var headings: List<F64> = []

pub view ValleyView() {
  // Only the pointer that began a drag can steer it or end it.
  var dragger: Int? = none

  fn is_in_charge(pointer: PointerEvent) -> Bool { @dragger is none or @dragger == pointer.id }

  <canvas
    id="valley"
    width={meters_across * pixels_per_meter}
    height={meters_down * pixels_per_meter}
    role="application"
    aria-label="The valley. The arrow keys move the cursor, and Enter begins and ends a drag."
    tabindex="0"
    class.planting={play.phase is :planting}
    on.mount={
      keep_pinches(element)
      await animate(element)
    }
    on.pointerdown={
      if event.touch { hand.land_finger(event.id, place_of(event)) }
      if event.button != 0 or not is_in_charge(event) { return }
      @dragger = event.id
      hand.press(spot_under(event), animal_pressed(event))
    }
    on.pointermove={
      if event.touch { hand.move_finger(event.id, place_of(event)) }
      if is_in_charge(event) { hand.point_at(spot_under(event)) }
    }
    on.pointerup={
      hand.lift_finger(event.id)
      if @dragger != event.id { return }
      @dragger = none
      hand.release()
    }
    on.pointercancel={
      hand.lift_finger(event.id)
      @dragger = none
      hand.withdraw()
    }
    on.keydown={keys.press_on_valley(event)}
    on.blur={
      @dragger = none
      hand.cancel()
    }
    on.pointerleave={if hand.drag is none { hand.withdraw() }}
  ></canvas>

  // It's outside the frame, where it covers no patch.
  if lens.is_zoomed {
    <button class="whole-valley" on.click={lens.show_whole_valley()}>
      <Icon name={icons.zoom_out}/>"Whole valley"
    </button>
  }
}

fn place_of(event: PointerEvent) -> Point {
  scale = meters_across / event.width
  Point { x: event.x * scale, y: event.y * scale }
}

// Zooming hides patches beyond the frame, so a line, a brush or a move stops at its edge. An arc's
// drag only sets a radius, and may need the room.
fn spot_under(event: PointerEvent) -> Spot {
  stops_at_edge = lens.is_zoomed and hand.shape != :arc
  place = if stops_at_edge { within_frame(place_of(event)) } else { place_of(event) }
  seen_at(lens.shot, place).nearest_spot()
}

fn animal_pressed(event: PointerEvent) -> Int? {
  var poses = play.game.bodies().map(body => Pose(body))
  for who in 0..min(poses.size, @headings.size) { poses[who].heading = @headings[who] }

  animal_under(poses, spotlight.picked, seen_at(lens.shot, place_of(event)))
}

// Where one finger may scroll the page, a browser may let two scroll it as well.
fn keep_pinches(canvas: HTMLCanvasElement) {
  canvas.on_touchmove(
    event => if event.target_touches.size > 1 and event.cancelable { event.prevent_default() },
    passive: false,
  )
}

fn animate(canvas: HTMLCanvasElement) {
  var picture = picture_on(canvas) else return
  is_calm = Window.matches_media("(prefers-reduced-motion: reduce)")
  var last_frame = await Window.next_frame(), seconds = 0.0
  loop {
    if not is_calm { picture.sway(seconds) }
    draw_season(edit picture, play.shown, seconds)
    @headings = picture.poses.map(pose => pose.heading)
    now = await Window.next_frame()
    seconds = (now - last_frame) / 1000.0
    last_frame = now
  }
}

fn draw_season(edit picture: Picture, season: Season, seconds: F64) {
  picture.frame(lens.shot)
  picture.follow(season, play.beat_share, seconds * play.tempo)
  picture.draw_floor(season.browsing.valley)

  picked = spotlight.picked
  forecasts: [Forecast] = if play.phase is :planting { play.forecasts } else { [] }
  if play.phase is :planting and hand.mode is :move {
    for body in season.browsing.bodies { draw_ring(picture.pen, body) }
  }

  draw_traces(picture.pen, season, forecasts, picked)
  if picked is none { draw_crosses(picture.pen, season, picked) }
  picture.draw_faded(season, picked, lens.shot)
  picture.draw_standing(season, picked)

  // When one animal is picked out, nothing hides its crosses, so that they can be counted.
  if picked is not none { draw_crosses(picture.pen, season, picked) }
  draw_name_tags(picture.pen, picture.poses, picked)
  if play.phase is :planting { draw_hand(picture, season) }
}

fn draw_hand(picture: Picture, season: Season) {
  pen = picture.pen
  if hand.landing is some(landing) {
    body = Body { ..season.browsing.bodies[landing.who], at: landing.at }
    draw_ring(pen, body, is_refused: landing.refusal is not none)
    picture.draw_copy(body, lens.shot)
  } else if hand.drag is some(:laying(_, stroke)) {
    draw_stroke(pen, stroke, hand.pending)
  } else if hand.shape == :arc and play.peg is some(peg) {
    draw_peg(pen, peg)
  }

  if hand.cursor is some(spot) {
    draw_cursor(pen, spot, if hand.shape == :brush { 1.5 } else { 0.5 })
  }
}
