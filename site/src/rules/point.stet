// Places between the patches, for drawing and for the pointer.
import ./hex { Spot, offsets_within, spot_at }

pub const row_spacing = 3.0.sqrt() / 2.0

// Meters east and south of the valley's first patch.
pub data Point { x: F64, y: F64 }

pub fn center_of(spot: Spot) -> Point {
  Point { x: F64(spot.q) + F64(spot.r) / 2.0, y: F64(spot.r) * row_spacing }
}

pub fn Point.nearest_spot(self) -> Spot {
  // A pointer can be dragged any distance, but a coordinate has its limits.
  column = @x.round().to_int_clamped(-300, 300)
  guess = spot_at(column, (@y / row_spacing).round().to_int_clamped(-300, 300))
  nearby = offsets_within(1).map(offset => guess.plus(offset))
  nearby.min_by(spot => @distance_to(center_of(spot))) else guess
}

pub fn Point.distance_to(self, other: Point) -> F64 { (other.x - @x).hypot(other.y - @y) }

pub fn Point.distance_to_line(self, from: Point, to: Point) -> F64 {
  angle = from.angle_to(to)
  along = (@x - from.x) * angle.cos() + (@y - from.y) * angle.sin()
  @distance_to(from.moved(angle, along.clamp(0.0, from.distance_to(to))))
}

// Angles are in radians, clockwise from east.
pub fn Point.angle_to(self, other: Point) -> F64 { (other.y - @y).atan2(other.x - @x) }

pub fn Point.moved(self, angle: F64, distance: F64) -> Point {
  Point { x: @x + angle.cos() * distance, y: @y + angle.sin() * distance }
}

pub fn Point.toward(self, other: Point, share: F64) -> Point {
  Point { x: @x + (other.x - @x) * share, y: @y + (other.y - @y) * share }
}
