// The canvas that shows the valley.
import browser
import ./art/paint { meters_across, meters_down, pixels_per_meter }
import ./art/picture { Picture, picture_on }
import ./play
import ./rules/season { Season }

pub view ValleyView() {
  <canvas
    width={meters_across * pixels_per_meter}
    height={meters_down * pixels_per_meter}
    role="img"
    aria-label="The valley"
    on.mount={await animate(element)}
  ></canvas>
}

fn animate(canvas: HTMLCanvasElement) {
  var picture = picture_on(canvas) else return
  is_calm = Window.matches_media("(prefers-reduced-motion: reduce)")
  var last_frame = await Window.next_frame(), seconds = 0.0
  loop {
    if not is_calm { picture.sway(seconds) }
    draw_season(edit picture, play.shown, seconds)
    now = await Window.next_frame()
    seconds = (now - last_frame) / 1000.0
    last_frame = now
  }
}

fn draw_season(edit picture: Picture, season: Season, seconds: F64) {
  picture.follow(season, play.beat_share, seconds * play.tempo)
  picture.draw_floor(season.browsing.valley)
  picture.draw_standing(season.browsing.valley, season)
}
