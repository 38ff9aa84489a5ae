// Plants and boulders. Each kind is drawn once, on a small canvas, and then stamped where it grows.
import browser
import math { tau }
import ../mode { Mode }
import ../rules/hex { Spot }
import ../rules/planting { Tool }
import ../rules/point { Point, center_of }
import ../rules/valley { Cover, Plant, whole }
import ./land { draw_slab }
import ./paint { Pen, disc, grain, keep_drawn, line, oval, polygon, raised, spare_canvas }

const root = Point { x: 0.0, y: 0.0 }

// A stamp is this wide and tall, with its root at the middle of a square at the bottom.
const stamp_width = 2.0

fn stamp_height(cover: Cover) -> F64 {
  if cover.is_solid() { 4.0 } else { 2.0 }
}

pub type Stamps { made: Map<Cover, HTMLCanvasElement> = Map() }

pub fn Stamps.new() -> Stamps { Stamps {} }

pub fn Stamps.stamp(edit self, pen: Pen, spot: Spot, cover: Cover) {
  if cover is :nothing { return }
  if not @made.has(cover) { @made[cover] = make_stamp(cover) }
  image = @made.get(cover) else return

  // Ferns stray from their rows, but whatever is in a body's way is drawn just where it is.
  at = center_of(spot).moved(tau * grain(spot, 8), if cover.is_solid() { 0.0 } else { 0.13 })
  scale = 0.88 + 0.22 * grain(spot, 5)
  (width, height) = (stamp_width * scale, stamp_height(cover) * scale)
  pen.draw_image(image, at.x - width / 2.0, at.y + width / 2.0 - height, width, height)
}

fn make_stamp(cover: Cover) -> HTMLCanvasElement {
  canvas = spare_canvas(stamp_width, stamp_height(cover))
  corner = Point { x: -stamp_width / 2.0, y: stamp_width / 2.0 - stamp_height(cover) }
  keep_drawn(canvas, corner, pen => draw_cover(pen, cover))
  canvas
}

// Draws what a tool places, or Move's arrows, for a button. The canvas is 2 meters by 3.
pub fn draw_sample(canvas: HTMLCanvasElement, mode: Mode) {
  (scale, depth) = match mode {
    :lay(:conifer) => (0.85, 2.7)
    :lay(:tree_fern) => (1.05, 2.45)
    else => (1.5, 1.65)
  }

  keep_drawn(canvas, Point { x: -1.0, y: -depth }, pen => {
    pen.scale(scale, scale)
    match mode {
      :lay(tool) => draw_tool(pen, tool)
      :move => for quarter in 0..4 { draw_arrow(pen, F64(quarter) * tau / 4.0) }
    }
  })
}

fn draw_tool(pen: Pen, tool: Tool) {
  match tool {
    :fern => draw_fern(pen)
    :tree_fern => draw_cover(pen, whole(:tree_fern))
    :conifer => draw_cover(pen, whole(:conifer))
    :boulder => draw_boulder(pen)
    :firm_ground => for along in [-0.6, 0.0, 0.6] { draw_slab(pen, root.moved(2.0, along)) }
    :clear => for angle in [0.8, -0.8] {
      line(pen, root.moved(angle, -0.5), root.moved(angle, 0.5), 0.18, "#6b4a2e")
    }
  }
}

fn draw_arrow(pen: Pen, angle: F64) {
  line(pen, root, root.moved(angle, 0.4), 0.12, "#6b4a2e")
  corners = [root.moved(angle - 0.55, 0.4), root.moved(angle, 0.62), root.moved(angle + 0.55, 0.4)]
  polygon(pen, corners, "#6b4a2e")
}

fn draw_cover(pen: Pen, cover: Cover) {
  match cover {
    :nothing => {}
    :boulder => draw_boulder(pen)
    :seedling(plant) => draw_seedling(pen, plant)
    :grown(:fern, _) => draw_fern(pen)
    :grown(:tree_fern, left) => draw_tree_fern(pen, left)
    :grown(:conifer, left) => draw_conifer(pen, left)
  }
}

fn draw_shadow(pen: Pen, radius: F64) {
  oval(pen, Point { x: radius / 4.0, y: 0.08 }, radius, radius / 2.0, "rgb(30 45 20 / 0.22)")
}

// A ring of pointed fronds, seen at a slant.
fn draw_rosette(pen: Pen, at: Point, fronds: Int, length: F64, turn: F64, color: Str) {
  for i in 0..fronds {
    angle = turn + tau * F64(i) / F64(fronds)
    blade = [(0.0, 0.0), (-0.33, 0.55), (0.0, 1.0), (0.33, 0.55)].map(((aside, out)) => {
      flat = root.moved(angle + aside, out * length)
      Point { x: at.x + flat.x, y: at.y + 0.7 * flat.y - aside.abs() * 0.4 * length }
    })

    polygon(pen, blade, color)
  }
}

fn draw_fern(pen: Pen) {
  oval(pen, root, 0.7, 0.58, "rgb(50 110 45 / 0.3)")
  draw_rosette(pen, root, 8, 0.64, 0.2, "#2f7d3b")
  draw_rosette(pen, raised(root, 0.08), 6, 0.46, 0.6, "#55ab47")
  draw_rosette(pen, raised(root, 0.14), 4, 0.24, 0.1, "#8ed062")
}

fn draw_trunk(pen: Pen, height: F64, width: F64) {
  oval(pen, root, 0.3, 0.17, "#4d3524")
  line(pen, raised(root, 0.05), raised(root, height), width, "#5b3f2a")
  line(pen, Point { x: -0.05, y: -0.05 }, Point { x: -0.05, y: -height }, width / 3.0, "#86603c")
}

fn draw_tree_fern(pen: Pen, left: Int) {
  draw_shadow(pen, 0.3 + 0.2 * F64(left))
  draw_trunk(pen, 1.05, 0.24)
  crown = raised(root, 1.1)
  if left >= 2 { draw_rosette(pen, crown, 9, 0.92, 0.0, "#6c9420") }
  if left >= 1 {
    draw_rosette(pen, raised(crown, 0.08), 7, 0.68, 0.4, "#b5d640")
  }

  disc(pen, raised(crown, 0.08), 0.11, "#a9712c")
}

// A conifer loses a skirt of branches with each mouthful, from the top down.
fn draw_conifer(pen: Pen, left: Int) {
  draw_shadow(pen, 0.3 + 0.15 * F64(left))
  draw_trunk(pen, 2.2, 0.2)
  for skirt in 0..3 {
    hem = raised(root, 0.9 + 0.55 * F64(skirt))
    spread = 0.78 - 0.16 * F64(skirt)
    (west, east) = (hem.moved(0.0, -spread), hem.moved(0.0, spread))
    if skirt < left {
      polygon(pen, [west, raised(hem, 1.0), east, raised(hem, -0.22)], "#17493f")
      polygon(pen, [west, raised(hem, 1.0), raised(hem, -0.22)], "#2a7058")
    } else {
      for tip in [west, east] {
        line(pen, hem, raised(hem.toward(tip, 0.6), 0.2), 0.07, "#5b3f2a")
      }
    }
  }
}

// A cropped fern leaves pale stubble, and that's what shows as a crescent.
fn draw_seedling(pen: Pen, plant: Plant) {
  if plant == :fern {
    oval(pen, root, 0.68, 0.6, "#e3d595")
    draw_rosette(pen, root, 3, 0.22, 0.5, "#7cab4a")
    return
  }

  oval(pen, root, 0.36, 0.24, "#7a5a38")
  line(pen, root, raised(root, 0.35), 0.08, "#4d3524")
  if plant == :tree_fern {
    draw_rosette(pen, raised(root, 0.36), 5, 0.36, 0.3, "#c8e650")
  } else {
    polygon(
      pen,
      [Point { x: -0.25, y: -0.2 }, raised(root, 0.8), Point { x: 0.25, y: -0.2 }],
      "#2a7058",
    )
  }
}

fn draw_boulder(pen: Pen) {
  draw_shadow(pen, 0.55)
  corners = [
    (-0.48, 0.1), (-0.38, -0.35), (0.0, -0.55), (0.38, -0.36), (0.5, 0.1), (0.08, 0.3),
  ].map(((x, y)) => Point { x, y })
  polygon(pen, corners, "#6f6b6c")
  polygon(pen, [corners[0], corners[1], corners[2], corners[3], raised(root, 0.05)], "#a8a39d")
}
