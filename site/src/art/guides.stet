// What's drawn to help with planting: the cursor, the flag, and the drag that's under way.
import browser
import math { tau }
import ../rules/body { Body }
import ../rules/hex { Spot }
import ../rules/planting { Stroke }
import ../rules/point { center_of }
import ../rules/species { Species }
import ../rules/sweep { widest_swing }
import ./paint { Pen, chalk, disc, line, outline, polygon, raised }
import ./pose { heading_of }
import ./sauropod { hue_of }

const ink = "rgb(25 35 25 / 0.6)"

pub fn draw_cursor(pen: Pen, spot: Spot, radius: F64) {
  at = center_of(spot)
  pen.begin_path()
  pen.arc(at.x, at.y, radius, 0, tau)
  outline(pen, 0.2, ink)
  outline(pen, 0.1, chalk)
}

pub fn ring_radius(species: Species) -> F64 { 0.65 * F64(species.width) }

// Rings the patches that are under a body.
pub fn draw_ring(pen: Pen, body: Body, is_refused: Bool = false) {
  wash = if is_refused { "rgb(226 60 50 / 0.55)" } else { "rgb(255 251 233 / 0.45)" }
  disc(pen, center_of(body.at), ring_radius(body.species), wash)
  outline(pen, 0.2, ink)
  outline(pen, 0.1, if is_refused { "#e23c32" } else { chalk })
}

pub fn draw_flag(pen: Pen, spot: Spot) {
  top = raised(center_of(spot), 1.1)
  disc(pen, center_of(spot), 0.16, ink)
  line(pen, center_of(spot), top, 0.09, "#4d3524")
  polygon(pen, [top, top.moved(0.35, 0.7), raised(top, -0.48)], "#e2503c")
}

// Each patch of the drag gets a bright dot if it will change, and a dim one if it won't.
pub fn draw_stroke(pen: Pen, stroke: Stroke, pending: [Spot]) {
  if stroke.shape is :arc {
    draw_reaches(pen, stroke)
    draw_flag(pen, stroke.from)
  }

  for spot in stroke.spots { disc(pen, center_of(spot), 0.14, ink) }

  for spot in pending {
    disc(pen, center_of(spot), 0.38, ink)
    disc(pen, center_of(spot), 0.31, chalk)
  }
}

// Shows how far each species could reach from the middle of an arc.
fn draw_reaches(pen: Pen, stroke: Stroke) {
  (at, heading) = (center_of(stroke.from), heading_of(stroke.facing()))
  for species in Species.all {
    pen.begin_path()
    pen.arc(at.x, at.y, F64(species.far) + 0.5, heading - widest_swing, heading + widest_swing)
    outline(pen, 0.24, "rgb(255 251 233 / 0.7)")
    outline(pen, 0.13, "hsl({hue_of(species)} 60% 48%)")
  }
}
