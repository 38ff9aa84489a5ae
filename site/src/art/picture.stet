// Puts the whole picture together.
import browser
import ../rules/valley { Ground, Valley, spot_of }
import ./flora { Stamps }
import ./land { draw_land }
import ./paint { Pen, meters_across, meters_down, pen_for, spare_canvas, top_left }

// The land is slow to draw, so it's kept on a canvas of its own until the ground changes.
pub type Picture { pen: Pen, land: HTMLCanvasElement, grounds: List<Ground> = [], stamps: Stamps }

pub fn picture_on(canvas: HTMLCanvasElement) -> Picture? {
  pen = try pen_for(canvas, top_left)
  Picture { pen, land: spare_canvas(meters_across, meters_down), stamps: Stamps() }
}

pub fn Picture.draw(edit self, valley: Valley) {
  @draw_floor(valley)
  for index, patch in valley.patches {
    if patch.cover.is_solid() { @stamps.stamp(@pen, spot_of(index), patch.cover) }
  }
}

fn Picture.draw_floor(edit self, valley: Valley) {
  grounds = valley.patches.map(patch => patch.ground)
  if grounds != @grounds and pen_for(@land, top_left) is some(pen) {
    draw_land(pen, valley)
    @grounds = grounds
  }

  @pen.draw_image(@land, top_left.x, top_left.y, meters_across, meters_down)
  for index, patch in valley.patches {
    if not patch.cover.is_solid() { @stamps.stamp(@pen, spot_of(index), patch.cover) }
  }
}
