import browser
import ./art/paint { meters_across, meters_down, pixels_per_meter }
import ./art/picture { picture_on }
import ./rules/game { Game }

var game = Game(2)

fn show(canvas: HTMLCanvasElement) {
  var picture = picture_on(canvas) else return
  picture.draw(@game.valley)
}

view Page() {
  <canvas
    width={meters_across * pixels_per_meter}
    height={meters_down * pixels_per_meter}
    style.width="1060px"
    role="img"
    aria-label="The valley"
    on.mount={show(element)}
  ></canvas>
}
