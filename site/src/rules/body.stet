// Where a body fits. A body is a disc as wide as its species, and so is each trunk and boulder.
import ./hex { Spot, offsets_within }
import ./species { Species }
import ./valley { Valley, index_of }

pub const obstacle_decimeters = 7

// No body touches a patch that's further than this from its own, along either axis.
const widest_footprint = 2

pub data Body { species: Species, at: Spot }

// Whether two discs overlap, given their centers and the sum of their widths.
fn discs_overlap(a: Spot, b: Spot, decimeters: Int) -> Bool {
  400 * a.distance_squared(b) < decimeters * decimeters
}

// Whether the body would touch whatever stands on a patch.
pub fn Body.covers(self, spot: Spot) -> Bool {
  discs_overlap(@at, spot, 10 * @species.width + obstacle_decimeters)
}

pub fn Body.footprint(self) -> List<Spot> {
  claim every spot: Spot { result.has(spot) == @covers(spot) }

  nearby = offsets_within(@species.width)
  spots = nearby.map(offset => @at.plus(offset))
  prove every spot: Spot {
    if @covers(spot) { spots.has(spot) }
  } by {
    prove nearby.has(spot.minus(@at))
  }

  spots.filter(spot => @covers(spot))
}

pub fn Body.overlaps(self, other: Body) -> Bool {
  discs_overlap(@at, other.at, 10 * (@species.width + other.species.width))
}

pub fn Body.hits(self, valley: Valley, spot: Spot) -> Bool {
  @covers(spot) and valley.cover(spot).is_solid()
}

// The body is in the valley, and touches no trunk, boulder or wall.
pub spec fn Body.is_clear(self, valley: Valley) -> Bool {
  index_of(@at) is not none and every spot: Spot { not @hits(valley, spot) }
}

pub fn Body.fits(self, valley: Valley) -> Bool {
  claim result == @is_clear(valley)

  if index_of(@at) is none { return false }
  prove every spot: Spot {
    if @covers(spot) { is_close(@at, spot) }
  } by {
    covers_little(self, spot)
  }

  for r in @at.r - widest_footprint..@at.r + widest_footprint + 1 {
    invariant every spot: Spot {
      if spot.r < r { not @hits(valley, spot) }
    }

    for q in @at.q - widest_footprint..@at.q + widest_footprint + 1 {
      invariant every spot: Spot {
        if spot.r == r and spot.q < q { not @hits(valley, spot) }
      }

      if @hits(valley, Spot { q, r }) { return false }
    }
  }

  true
}

spec fn is_close(a: Spot, b: Spot) -> Bool {
  (a.q - b.q).abs() <= widest_footprint and (a.r - b.r).abs() <= widest_footprint
}

proof fn covers_little(body: Body, spot: Spot) {
  claim if body.covers(spot) { is_close(body.at, spot) }

  (q, r) = (spot.q - body.at.q, spot.r - body.at.r)

  // Four times the squared length is (2q + r)² + 3r², which limits r, and likewise q.
  prove (2 * q + r) * (2 * q + r) >= 0 and (2 * r + q) * (2 * r + q) >= 0
}
