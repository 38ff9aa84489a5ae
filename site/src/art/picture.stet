// Puts the whole picture together.
import browser
import extra/zoomable/zoom { Zoom }
import ../rules/body { Body }
import ../rules/point { center_of }
import ../rules/season { Season }
import ../rules/valley { Ground, Valley, spot_of }
import ./camera { corner_of }
import ./flora { Stamps }
import ./land { draw_land }
import ./paint { Pen, aim, meters_across, meters_down, pen_for, spare_canvas, top_left }
import ./pose { Pose, back_to_front, is_faded, position, wanted_neck }
import ./sauropod { draw_sauropod }

// The land is slow to draw, so it's kept on a canvas of its own. This is the ground that's drawn
// there, and is empty while that canvas is new, or has been wiped by a reset of the graphics.
var drawn_grounds: List<Ground> = []

pub type Picture {
  pub readonly pen: Pen,
  pub readonly poses: List<Pose> = [],
  land: HTMLCanvasElement,
  veil: HTMLCanvasElement,
  stamps: Stamps,
  clock: F64 = 0.0,
}

pub fn picture_on(canvas: HTMLCanvasElement) -> Picture? {
  pen = try pen_for(canvas, top_left)
  (land, veil) =
    (spare_canvas(meters_across, meters_down), spare_canvas(meters_across, meters_down))
  @drawn_grounds = []
  land.on_contextrestored(_ => @drawn_grounds = [])
  Picture { pen, land, veil, stamps: Stamps() }
}

pub fn Picture.frame(self, shot: Zoom) { aim(@pen, corner_of(shot), shot.scale) }

// Keeps tails and idle necks swaying.
pub fn Picture.sway(edit self, seconds: F64) { @clock += seconds }

// `beat_share` is how far the season is through its beat, and `beats` is the time since last frame.
pub fn Picture.follow(edit self, season: Season, beat_share: F64, beats: F64) {
  valley = season.browsing.valley
  @poses.truncate(season.animals.size)
  for who, animal in season.animals {
    body = season.browsing.bodies[who]
    if who == @poses.size { @poses.push(Pose(body)) }
    neck = wanted_neck(valley, body, animal, @clock + 2.0 * F64(who))
    @poses[who].follow(position(season, who, beat_share), animal.facing, neck, beats)
  }
}

fn update_land(land: HTMLCanvasElement, valley: Valley) {
  grounds = valley.patches.map(patch => patch.ground)
  if grounds != @drawn_grounds and pen_for(land, top_left) is some(pen) {
    draw_land(pen, valley)
    @drawn_grounds = grounds
  }
}

// Draws the ground, and whatever is low enough to walk over.
pub fn Picture.draw_floor(edit self, valley: Valley) {
  update_land(@land, valley)
  @pen.draw_image(@land, top_left.x, top_left.y, meters_across, meters_down)
  for index, patch in valley.patches {
    if not patch.cover.is_solid() { @stamps.stamp(@pen, spot_of(index), patch.cover) }
  }
}

pub fn Picture.draw_faded(self, season: Season, picked: Int?, shot: Zoom) {
  if picked is none { return }
  @draw_veiled(shot, 0.35, pen => {
    for who in back_to_front(@poses, picked) {
      if is_faded(who, picked) { @draw_animal(pen, season, who) }
    }
  })
}

// A faint copy of an animal, where it would stand if it were moved.
pub fn Picture.draw_copy(self, body: Body, shot: Zoom) {
  @draw_veiled(shot, 0.65, pen => draw_sauropod(pen, body.species, Pose(body), @clock))
}

// An animal is many strokes that overlap. So to fade evenly, it's first drawn whole on the veil.
fn Picture.draw_veiled(self, shot: Zoom, strength: F64, draw: fn(Pen)) {
  pen = pen_for(@veil, top_left) else return
  pen.clear_rect(top_left.x, top_left.y, meters_across, meters_down)
  aim(pen, corner_of(shot), shot.scale)
  draw(pen)

  @pen.save()
  @pen.reset_transform()
  @pen.global_alpha = strength
  @pen.draw_image(@veil, 0, 0)
  @pen.restore()
}

fn Picture.draw_animal(self, pen: Pen, season: Season, who: Int) {
  draw_sauropod(pen, season.browsing.bodies[who].species, @poses[who], @clock + F64(who))
}

// Draws trees, boulders and animals from north to south, so that the nearer hide the further.
pub fn Picture.draw_standing(edit self, season: Season, picked: Int?) {
  var waiting = back_to_front(@poses, picked).filter(who => not is_faded(who, picked)).reversed()
  for index, patch in season.browsing.valley.patches {
    while waiting.last() is some(who) and @poses[who].at.y <= center_of(spot_of(index)).y + 0.01 {
      @draw_animal(@pen, season, who)
      _ = waiting.pop()
    }

    if patch.cover.is_solid() { @stamps.stamp(@pen, spot_of(index), patch.cover) }
  }
}
