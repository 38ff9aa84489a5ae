// Which part of the picture is in its frame. A place in the frame is measured from its top left
// corner, in the meters of the whole picture, so it means the same on a screen of any size.
import extra/gestures { Motion }
import extra/zoomable/zoom { Extent, Zoom, point_at }
import ../rules/hex { Spot }
import ../rules/point { Point, center_of }
import ./paint { meters_across, meters_down, top_left }

const closest = 4.0

const across = Extent(meters_across, meters_across)
const down = Extent(meters_down, meters_down)

// The point of the valley that's at a place in the frame. Drawing and planting both go by this.
pub fn seen_at(shot: Zoom, place: Point) -> Point {
  Point {
    x: top_left.x + point_at(place.x, shot.x, shot.scale, across) * meters_across,
    y: top_left.y + point_at(place.y, shot.y, shot.scale, down) * meters_down,
  }
}

pub fn corner_of(shot: Zoom) -> Point { seen_at(shot, Point { x: 0.0, y: 0.0 }) }

// Where a pen that's aimed at the corner draws a point of the valley.
fn drawn_at(shot: Zoom, at: Point) -> Point {
  corner = corner_of(shot)
  Point { x: (at.x - corner.x) * shot.scale, y: (at.y - corner.y) * shot.scale }
}

// At any zoom, the point that a finger picks is the one that's drawn under it.
pub proof fn picks_what_is_drawn(shot: Zoom, place: Point) {
  require shot.scale <= closest
  require 0.0 <= place.x <= meters_across and 0.0 <= place.y <= meters_down
  claim (drawn_at(shot, seen_at(shot, place)).x - place.x).abs() <= 1e-6
  claim (drawn_at(shot, seen_at(shot, place)).y - place.y).abs() <= 1e-6
}

pub fn pinched(take shot: Zoom, motion: Motion) -> Zoom {
  claim 1.0 <= result.scale <= 4.0

  shot.follow(motion, across, down, closest)
  shot
}

// The nearest place that's at least `margin` inside the frame.
pub fn within_frame(place: Point, margin: F64 = 0.0) -> Point {
  Point {
    x: place.x.clamp(margin, meters_across - margin),
    y: place.y.clamp(margin, meters_down - margin),
  }
}

// Slides the picture just far enough to show the whole of a patch.
pub fn showing(shot: Zoom, spot: Spot) -> Zoom {
  from = drawn_at(shot, center_of(spot))
  to = within_frame(from, margin: 0.5 * shot.scale)
  pinched(shot, Motion { x: to.x, y: to.y, dx: to.x - from.x, dy: to.y - from.y })
}
