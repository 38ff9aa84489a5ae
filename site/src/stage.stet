// The valley as it's on the screen. Each frame, this poses the herd and hands the picture a scene.
import browser
import ./art/grip { animal_for_pointer }
import ./art/picture { picture_on }
import ./art/pose { Pose, following }
import ./art/scene { Guides, Preview, Scene }
import ./hand
import ./lens
import ./play
import ./rules/places { body_at }
import ./rules/point { Point }
import ./spotlight

// How each animal was drawn in the last frame. After Replan, it takes a moment to turn back.
var poses: List<Pose> = []

live guides = if play.phase is :planting { planting_guides() } else { Guides {} }

pub fn animate(canvas: HTMLCanvasElement) {
  var picture = picture_on(canvas) else return
  is_calm = Window.matches_media("(prefers-reduced-motion: reduce)")
  var last_frame = await Window.next_frame(), seconds = 0.0, clock = 0.0
  loop {
    if not is_calm { clock += seconds }
    @poses = following(@poses, play.shown, play.beat_share, seconds * play.tempo, clock)
    picture.draw(Scene {
      season: play.shown,
      poses: @poses,
      clock,
      shot: lens.shot,
      picked: spotlight.picked,
      guides: @guides,
    })

    now = await Window.next_frame()
    seconds = (now - last_frame) / 1000.0
    last_frame = now
  }
}

// The game can have changed since the last frame, so the poses catch up, with no time to turn.
pub fn animal_pressed(at: Point) -> Int? {
  animal_for_pointer(following(@poses, play.shown, play.beat_share, 0.0, 0.0), spotlight.picked, at)
}

fn planting_guides() -> Guides {
  Guides {
    forecasts: play.forecasts,
    has_rings: hand.mode is :move,
    preview: preview(),
    cursor: hand.cursor,
    has_brush: hand.shape == :brush,
  }
}

fn preview() -> Preview? {
  match hand.drag {
    some(:laying(_, stroke)) => :laying(stroke, hand.pending)
    some(:carrying(_, _, _)) => {
      landing = try hand.landing
      :landing(body_at(landing.who, landing.at), landing.refusal is not none)
    }
    none => if hand.shape == :arc { :flag(try play.flag) } else { none }
  }
}
