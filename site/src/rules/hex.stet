// The valley is a honeycomb of patches, a meter apart. Every step is then the same length, and the
// rules can measure distances and angles exactly, in whole numbers.

// This is far more than the valley needs. With a limit, no distance can overflow.
pub type Coordinate = Int where -1000 <= it <= 1000

// A patch's place, or the offset from one patch to another. `q` counts east, and `r` southeast.
pub data Spot { q: Coordinate, r: Coordinate }

// These go clockwise, a sixth of a turn at a time.
pub table Facing | q: Int | r: Int {
  east           | 1      | 0
  southeast      | 0      | 1
  southwest      | -1     | 1
  west           | -1     | 0
  northwest      | 0      | -1
  northeast      | 1      | -1
}

pub fn Facing.offset(self) -> Spot { Spot { q: @q, r: @r } }

// Odd rows sit half a meter east of even ones.
pub fn spot_at(column: Int, row: Int) -> Spot { Spot { q: column - row.floor_div(2), r: row } }

pub fn Spot.column(self) -> Int { @q + @r.floor_div(2) }

pub fn Spot.plus(self, offset: Spot) -> Spot { Spot { q: @q + offset.q, r: @r + offset.r } }

pub fn Spot.minus(self, other: Spot) -> Spot { Spot { q: @q - other.q, r: @r - other.r } }

pub fn Spot.next(self, facing: Facing) -> Spot { @plus(facing.offset()) }

// The square of an offset's length in meters.
pub fn Spot.length_squared(self) -> Int { @q * @q + @q * @r + @r * @r }

pub fn Spot.distance_squared(self, other: Spot) -> Int {
  (q, r) = (other.q - @q, other.r - @r)
  q * q + q * r + r * r
}

// Doubling the dot product keeps it whole.
pub fn twice_dot(a: Spot, b: Spot) -> Int { 2 * a.q * b.q + a.q * b.r + a.r * b.q + 2 * a.r * b.r }

// This is positive if `b` is clockwise of `a`. It's the cross product, divided by √3 / 2.
pub fn cross(a: Spot, b: Spot) -> Int { a.q * b.r - a.r * b.q }

// The facing that's nearest to an offset's direction.
pub fn facing_along(offset: Spot) -> Facing {
  Facing.all.max_by(facing => twice_dot(facing.offset(), offset)) else :east
}

// The way to face a patch that's beside this one.
pub fn Spot.facing_to(self, beside: Spot) -> Facing {
  require @distance_squared(beside) == 1
  claim never panics
  claim @q + result.q == beside.q and @r + result.r == beside.r

  match (beside.q - @q, beside.r - @r) {
    (1, 0) => :east
    (0, 1) => :southeast
    (-1, 1) => :southwest
    (-1, 0) => :west
    (0, -1) => :northwest
    else => :northeast
  }
}

// Whether an offset's length, to the nearest meter, is from `near` to `far`.
pub fn Spot.is_in_band(self, near: Int, far: Int) -> Bool {
  near * near - near < @length_squared() <= far * far + far
}

pub spec fn has_no_repeats(spots: [Spot]) -> Bool {
  every spot: Spot { spots.count_of(spot) <= 1 }
}

// Every offset whose length, to the nearest meter, is at most `radius`.
pub fn offsets_within(radius: Int) -> List<Spot> {
  require 0 <= radius <= 500
  claim has_no_repeats(result)
  claim every offset: Spot {
    result.has(offset) == (offset.length_squared() <= radius * radius + radius)
  }

  var offsets = List<Spot>()
  for r in -2 * radius..2 * radius + 1 {
    invariant has_no_repeats(offsets)

    for q in -2 * radius..2 * radius + 1 {
      invariant every it: Spot {
        offsets.has(it)
          == (it.length_squared() <= radius * radius + radius
            and (it.r < r or (it.r == r and it.q < q)))
      }

      offset = Spot { q, r }
      if offset.length_squared() <= radius * radius + radius { offsets.push(offset) }
    }
  }

  offsets
}
