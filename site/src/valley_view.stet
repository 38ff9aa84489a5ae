// The canvas that shows the valley, and takes the player's drags.
import browser
import icons { Icon }
import ./art/camera { seen_at, within_frame }
import ./art/paint { meters_across, meters_down, pixels_per_meter }
import ./hand
import ./keys
import ./lens
import ./play
import ./rules/hex { Spot }
import ./rules/point { Point }
import ./stage

pub view ValleyView() {
  // Only the pointer that began a drag can steer it or end it.
  var dragger: Int? = none

  fn is_in_charge(pointer: PointerEvent) -> Bool { @dragger is none or @dragger == pointer.id }

  <canvas
    id="valley"
    width={meters_across * pixels_per_meter}
    height={meters_down * pixels_per_meter}
    role="application"
    aria-label="The valley. The arrow keys move the cursor, and Enter begins and ends a drag."
    tabindex="0"
    class.planting={play.phase is :planting}
    on.mount={
      keep_pinches(element)
      await stage.animate(element)
    }
    on.pointerdown={
      if event.touch { hand.land_finger(event.id, place_of(event)) }
      if event.button != 0 or not is_in_charge(event) { return }
      @dragger = event.id
      hand.press(spot_under(event), stage.animal_pressed(seen_at(lens.shot, place_of(event))))
    }
    on.pointermove={
      if event.touch { hand.move_finger(event.id, place_of(event)) }
      if is_in_charge(event) { hand.point_at(spot_under(event)) }
    }
    on.pointerup={
      hand.lift_finger(event.id)
      if @dragger != event.id { return }
      @dragger = none
      hand.release()
    }
    on.pointercancel={
      hand.lift_finger(event.id)
      @dragger = none
      hand.withdraw()
    }
    on.keydown={keys.press_on_valley(event)}
    on.blur={
      @dragger = none
      hand.cancel()
    }
    on.pointerleave={if hand.drag is none { hand.withdraw() }}
  ></canvas>

  // It's outside the frame, where it covers no patch.
  if lens.is_zoomed {
    <button class="whole-valley" on.click={lens.show_whole_valley()}>
      <Icon name={icons.zoom_out}/>"Whole valley"
    </button>
  }
}

fn place_of(event: PointerEvent) -> Point {
  scale = meters_across / event.width
  Point { x: event.x * scale, y: event.y * scale }
}

// Zooming hides patches beyond the frame, so a line, a brush or a move stops at its edge. An arc's
// drag only sets a radius, and may need the room.
fn spot_under(event: PointerEvent) -> Spot {
  stops_at_edge = lens.is_zoomed and hand.shape != :arc
  place = if stops_at_edge { within_frame(place_of(event)) } else { place_of(event) }
  seen_at(lens.shot, place).nearest_spot()
}

// Where one finger may scroll the page, a browser may let two scroll it as well.
fn keep_pinches(canvas: HTMLCanvasElement) {
  canvas.on_touchmove(
    event => if event.target_touches.size > 1 and event.cancelable { event.prevent_default() },
    passive: false,
  )
}
