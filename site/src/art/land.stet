// The ground: soil, marsh, trails, the lake and the valley's walls.
import browser
import ../rules/hex { Facing, Spot, spot_at }
import ../rules/point { Point, center_of }
import ../rules/valley { Ground, Valley, columns, index_of, rows, spot_of }
import ../rules/wilds { swell }
import ./paint { Pen, disc, grain, line, outline, oval, polygon, raised, top_left }

// A cliff reaches this far from the middle of the patches that it stands on.
const cliff_foot = 0.62

pub fn draw_land(pen: Pen, valley: Valley) {
  draw_soil(pen)
  draw_ground(pen, valley, :marsh, "#7f9a62", "#5f998c")
  draw_ground(pen, valley, :firm, "#93834f", "#d6bd93")
  draw_ground(pen, valley, :shore, "#d2c388", "#ecdba8")
  for index, patch in valley.patches { draw_texture(pen, spot_of(index), patch.ground) }

  draw_walls(pen)
  draw_lake(pen)
}

// The valley's patches, and enough beyond them to fill the picture.
fn spots_in_view() -> List<Spot> {
  var spots = List<Spot>()
  for row in -4..rows + 3 {
    for column in -4..columns + 3 { spots.push(spot_at(column, row)) }
  }

  spots
}

fn draw_soil(pen: Pen) {
  for spot in spots_in_view() {
    at = center_of(spot)
    damp = at.x / 48.0 + 0.3 * swell(at, 4.0) + 0.05 * grain(spot, 0)
    disc(pen, at, 0.9, "hsl({54.0 + 22.0 * damp} 34% {59.0 - 9.0 * damp}%)")
  }
}

// Patches of one kind are joined by fat lines, which hides the honeycomb.
fn draw_ground(pen: Pen, valley: Valley, ground: Ground, edge: Str, fill: Str) {
  pen.begin_path()
  for index, patch in valley.patches {
    if patch.ground != ground { continue }
    from = center_of(spot_of(index))
    for facing in Facing.all[..3] {
      next = spot_of(index).next(facing)
      to = from.toward(center_of(next), if valley.ground(next) == ground { 1.0 } else { 0.01 })
      pen.move_to(from.x, from.y)
      pen.line_to(to.x, to.y)
    }
  }

  outline(pen, 1.35, edge)
  outline(pen, 1.05, fill)
}

fn draw_texture(pen: Pen, spot: Spot, ground: Ground) {
  at = center_of(spot).moved(7.0 * grain(spot, 1), 0.25)
  luck = grain(spot, 2)
  match ground {
    :firm => draw_slab(pen, center_of(spot), tilt: luck - 0.5)
    :shore if luck < 0.4 => oval(pen, at, 0.09, 0.05, "#d6c28c")
    :marsh if luck < 0.2 => draw_tuft(pen, at, 0.55, "#3d6f55")
    :marsh if luck < 0.6 => line(pen, at, at.moved(0.0, 0.35), 0.05, "#8dbdae")
    :soil if luck < 0.2 => oval(pen, at, 0.12, 0.05, "rgb(80 80 30 / 0.16)")
    else => {}
  }
}

pub fn draw_slab(pen: Pen, at: Point, tilt: F64 = 0.0) {
  oval(pen, at, 0.38, 0.28, "#a88d66", tilt: tilt)
  oval(pen, raised(at, 0.05), 0.36, 0.25, "#e6d3ae", tilt: tilt)
}

fn draw_tuft(pen: Pen, at: Point, height: F64, color: Str) {
  for angle in [-1.9, -1.55, -1.2] { line(pen, at, at.moved(angle, height), 0.05, color) }
}

fn draw_walls(pen: Pen) {
  rock = spots_in_view().filter(spot => index_of(spot) is none and spot.column() >= 0)
  for spot in rock { disc(pen, center_of(spot), cliff_foot, "#5d5541") }

  for spot in rock {
    is_rim = -1 <= spot.r <= rows and spot.column() <= columns
    if is_rim or grain(spot, 6) < 0.45 {
      size = (0.5 + 0.3 * grain(spot, 3)) * if is_rim { 1.0 } else { 1.9 }
      draw_crag(pen, spot, size)
    }
  }
}

// Until the pen is restored, it draws nothing on the cliffs. A plain box is the quickest to clip
// to.
pub fn clip_to_floor(pen: Pen) {
  north = center_of(spot_at(0, -1)).y + cliff_foot
  south = center_of(spot_at(0, rows)).y - cliff_foot
  east = center_of(spot_at(columns, 0)).x - cliff_foot
  pen.begin_path()
  pen.rect(top_left.x, north, east - top_left.x, south - north)
  pen.clip()
}

fn draw_crag(pen: Pen, spot: Spot, size: F64) {
  at = center_of(spot)
  corners = List.filled_by(6, i => at.moved(F64(i) + 2.4 + 0.7 * grain(spot, i), size))
  (hue, light) = (22.0 + 16.0 * grain(spot, 7), 36.0 + 8.0 * grain(spot, 4))
  polygon(pen, corners, "hsl({hue} 18% {light}%)")
  polygon(pen, corners[..4], "hsl({hue} 24% {light + 13.0}%)")
}

fn draw_lake(pen: Pen) {
  bands = [
    (-0.3, "#ecdba8"), (-0.8, "#f8f3dc"), (-1.0, "#93cfc4"), (-1.7, "#66b5b4"), (-2.7, "#4d9fa8"),
  ]
  for (edge, color) in bands {
    var corners = List.filled_by(80, i => {
      y = F64(i) / 2.0 - 4.0
      Point { x: edge + 0.2 * (y * 0.8 + edge).sin(), y }
    })

    corners.extend([Point { x: -5.0, y: 36.0 }, Point { x: -5.0, y: -4.0 }])
    polygon(pen, corners, color)
  }
}
