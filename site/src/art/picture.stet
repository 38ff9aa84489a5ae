// Puts the whole picture together.
import browser
import extra/zoomable/zoom { Zoom }
import ../rules/point { center_of }
import ../rules/valley { Ground, Valley, spot_of }
import ./camera { corner_of }
import ./flora { Stamps }
import ./guides { draw_cursor, draw_flag, draw_ring, draw_stroke }
import ./land { draw_land }
import ./paint { Pen, aim, meters_across, meters_down, pen_for, spare_canvas, top_left }
import ./pose { Pose, back_to_front, is_faded }
import ./sauropod { draw_sauropod }
import ./scene { Scene }
import ./tags { draw_name_tags }
import ./traces { draw_crosses, draw_traces }

// The land is slow to draw, so it's kept on a canvas of its own. This is the ground that's drawn
// there, and is empty while that canvas is new, or has been wiped by a reset of the graphics.
// It can't be a field of Picture, because the listener that hears of a reset runs after
// `picture_on` has returned. By then it can reach a page's var, but not the caller's Picture.
var drawn_grounds: List<Ground> = []

pub type Picture { pen: Pen, land: HTMLCanvasElement, veil: HTMLCanvasElement, stamps: Stamps }

pub fn picture_on(canvas: HTMLCanvasElement) -> Picture? {
  pen = try pen_for(canvas, top_left)
  (land, veil) =
    (spare_canvas(meters_across, meters_down), spare_canvas(meters_across, meters_down))
  @drawn_grounds = []
  land.on_contextrestored(_ => @drawn_grounds = [])
  Picture { pen, land, veil, stamps: Stamps() }
}

// These are the layers, from the ground up.
pub fn Picture.draw(edit self, scene: Scene) {
  (season, picked) = (scene.season, scene.picked)
  aim(@pen, corner_of(scene.shot), scene.shot.scale)
  @draw_floor(season.browsing.valley)
  if scene.guides.has_rings {
    for body in season.browsing.bodies { draw_ring(@pen, body) }
  }

  draw_traces(@pen, season, scene.guides.forecasts, picked)
  if picked is none { draw_crosses(@pen, season, picked) }
  @draw_faded(scene)
  @draw_standing(scene)

  // When one animal is picked out, nothing hides its crosses, so that they can be counted.
  if picked is not none { draw_crosses(@pen, season, picked) }
  draw_name_tags(@pen, scene.poses, picked)
  @draw_preview(scene)
  if scene.guides.cursor is some(spot) {
    draw_cursor(@pen, spot, if scene.guides.has_brush { 1.5 } else { 0.5 })
  }
}

fn update_land(land: HTMLCanvasElement, valley: Valley) {
  grounds = valley.patches.map(patch => patch.ground)
  if grounds != @drawn_grounds and pen_for(land, top_left) is some(pen) {
    draw_land(pen, valley)
    @drawn_grounds = grounds
  }
}

// Draws the ground, and whatever is low enough to walk over.
fn Picture.draw_floor(edit self, valley: Valley) {
  update_land(@land, valley)
  @pen.draw_image(@land, top_left.x, top_left.y, meters_across, meters_down)
  for index, patch in valley.patches {
    if not patch.cover.is_solid() { @stamps.stamp(@pen, spot_of(index), patch.cover) }
  }
}

fn Picture.draw_faded(self, scene: Scene) {
  if scene.picked is none { return }
  @draw_veiled(scene.shot, 0.35, pen => {
    for who in back_to_front(scene.poses, scene.picked) {
      if is_faded(who, scene.picked) { draw_animal(pen, scene, who) }
    }
  })
}

// Draws trees, boulders and animals from north to south, so that the nearer hide the further.
fn Picture.draw_standing(edit self, scene: Scene) {
  (poses, picked) = (scene.poses, scene.picked)
  var waiting = back_to_front(poses, picked).filter(who => not is_faded(who, picked)).reversed()
  for index, patch in scene.season.browsing.valley.patches {
    while waiting.last() is some(who) and poses[who].at.y <= center_of(spot_of(index)).y + 0.01 {
      draw_animal(@pen, scene, who)
      _ = waiting.pop()
    }

    if patch.cover.is_solid() { @stamps.stamp(@pen, spot_of(index), patch.cover) }
  }
}

fn Picture.draw_preview(self, scene: Scene) {
  match scene.guides.preview {
    some(:laying(stroke, pending)) => draw_stroke(@pen, stroke, pending)
    some(:landing(body, is_refused)) => {
      draw_ring(@pen, body, is_refused: is_refused)
      @draw_veiled(
        scene.shot,
        0.65,
        pen => draw_sauropod(pen, body.species, Pose(body), scene.clock),
      )
    }
    some(:flag(spot)) => draw_flag(@pen, spot)
    none => {}
  }
}

// An animal is many strokes that overlap. So to fade evenly, it's first drawn whole on the veil.
fn Picture.draw_veiled(self, shot: Zoom, strength: F64, draw: fn(Pen)) {
  pen = pen_for(@veil, top_left) else return
  pen.clear_rect(top_left.x, top_left.y, meters_across, meters_down)
  aim(pen, corner_of(shot), shot.scale)
  draw(pen)

  @pen.save()
  @pen.reset_transform()
  @pen.global_alpha = strength
  @pen.draw_image(@veil, 0, 0)
  @pen.restore()
}

fn draw_animal(pen: Pen, scene: Scene, who: Int) {
  species = scene.season.browsing.bodies[who].species
  draw_sauropod(pen, species, scene.poses[who], scene.clock + F64(who))
}
