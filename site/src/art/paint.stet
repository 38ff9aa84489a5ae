// The picture's frame, and the few strokes that everything is drawn with. Lengths are in meters.
// The view is from above and a little to the south, so whatever is higher is drawn further up.
import browser
import math { tau }
import ../rules/hex { Spot }
import ../rules/point { Point }

pub type Pen = CanvasRenderingContext2D

pub const top_left = Point { x: -3.5, y: -3.0 }
pub const meters_across = 53.0
pub const meters_down = 35.0
pub const pixels_per_meter = 32.0

// The color of the marks and the writing that lie over the valley.
pub const chalk = "#fffbe9"

// Returns a pen that draws in meters, with `corner` at the canvas's top left.
pub fn pen_for(canvas: HTMLCanvasElement, corner: Point) -> Pen? {
  pen = try canvas.get_context("2d")
  aim(pen, corner, 1.0)
  pen
}

// This is for a picture that never changes. A browser wipes every canvas when its graphics are
// reset, so the picture is then drawn again.
pub fn keep_drawn(canvas: HTMLCanvasElement, corner: Point, draw: later nonblocking fn(Pen)) {
  if pen_for(canvas, corner) is some(pen) { draw(pen) }
  canvas.on_contextrestored(_ => if pen_for(canvas, corner) is some(pen) { draw(pen) })
}

// A reset of the graphics resets the pen too, so this sets all that the strokes rely on.
pub fn aim(pen: Pen, corner: Point, scale: F64) {
  pen.line_cap = :round
  pen.line_join = :round
  pen.reset_transform()
  pen.scale(scale * pixels_per_meter, scale * pixels_per_meter)
  pen.translate(-corner.x, -corner.y)
}

pub fn spare_canvas(across: F64, down: F64) -> HTMLCanvasElement {
  canvas = document.create_element("canvas")
  canvas.width = across * pixels_per_meter
  canvas.height = down * pixels_per_meter
  canvas
}

pub fn raised(at: Point, height: F64) -> Point { Point { x: at.x, y: at.y - height } }

pub fn oval(pen: Pen, at: Point, across: F64, down: F64, color: Str, tilt: F64 = 0.0) {
  pen.fill_style = color
  pen.begin_path()
  pen.ellipse(at.x, at.y, across, down, tilt, 0, tau)
  pen.fill()
}

pub fn disc(pen: Pen, at: Point, radius: F64, color: Str) { oval(pen, at, radius, radius, color) }

pub fn line(pen: Pen, from: Point, to: Point, width: F64, color: Str) {
  pen.begin_path()
  pen.move_to(from.x, from.y)
  pen.line_to(to.x, to.y)
  outline(pen, width, color)
}

pub fn trace_path(pen: Pen, points: [Point]) {
  pen.begin_path()
  for point in points { pen.line_to(point.x, point.y) }
}

pub fn polygon(pen: Pen, corners: [Point], color: Str) {
  trace_path(pen, corners)
  pen.fill_style = color
  pen.fill()
}

pub fn outline(pen: Pen, width: F64, color: Str) {
  pen.line_width = width
  pen.stroke_style = color
  pen.stroke()
}

// Browsers won't set very small type, so text is drawn in twentieths of a meter.
const font = "600 12px system-ui, sans-serif"
const font_scale = 0.05

pub fn write(pen: Pen, text: Str, center: Point, color: Str) {
  pen.save()
  pen.translate(center.x, center.y)
  pen.scale(font_scale, font_scale)
  pen.font = font
  pen.text_align = :center
  pen.fill_style = color
  pen.fill_text(text, 0, 4)
  pen.restore()
}

pub fn text_width(pen: Pen, text: Str) -> F64 {
  pen.font = font
  pen.measure_text(text).width * font_scale
}

// A number from 0 to 1 that looks random, but is always the same for a patch.
pub fn grain(spot: Spot, salt: Int) -> F64 {
  (F64(spot.q * 127 + spot.r * 311 + salt * 74).sin() * 43758.5453).floor_mod(1.0)
}
