// The proof that a body never crosses a gap narrower than itself. The game only ever asks whether a
// body fits at each end of a step, and this file shows that asking that is enough.
import ./body { Body, obstacle_decimeters }
import ./hex { Facing, Spot }
import ./species { Species }
import ./valley { Valley }

// If a body that's clear of everything takes a step between two obstacles, and is still clear, then
// the gap between them is at least as wide as it is.
pub proof fn no_narrow_gap_is_crossed(
  valley: Valley,
  from: Body,
  to: Body,
  facing: Facing,
  a: Spot,
  b: Spot,
) {
  require from.species == to.species and from.is_clear(valley) and to.is_clear(valley)
  require to.at.q == from.at.q + facing.q and to.at.r == from.at.r + facing.r
  require valley.cover(a).is_solid() and valley.cover(b).is_solid()
  require crosses(from.at.q - a.q, from.at.r - a.r, facing, b.q - a.q, b.r - a.r)
  claim not is_too_narrow(b.q - a.q, b.r - a.r, from.species)

  footprint_is_covered(from, a)
  footprint_is_covered(from, b)
  footprint_is_covered(to, a)
  footprint_is_covered(to, b)
  if is_too_narrow(b.q - a.q, b.r - a.r, from.species) {
    narrow_gaps_are_short(b.q - a.q, b.r - a.r, from.species)
    crossing_touches_a_side(
      from.species,
      from.at.q - a.q,
      from.at.r - a.r,
      facing,
      b.q - a.q,
      b.r - a.r,
    )
  }
}

// One obstacle is at the origin, and the other at (gap_q, gap_r). The gap is between their edges.
spec fn is_too_narrow(gap_q: Int, gap_r: Int, species: Species) -> Bool {
  needed = 10 * species.width + obstacle_decimeters
  100 * (gap_q * gap_q + gap_q * gap_r + gap_r * gap_r) < needed * needed
}

// A step from (q, r) crosses the gap if each of the two has its ends on both sides of the other.
spec fn crosses(q: Int, r: Int, facing: Facing, gap_q: Int, gap_r: Int) -> Bool {
  straddles(gap_q * r - gap_r * q, gap_q * (r + facing.r) - gap_r * (q + facing.q))
    and straddles(facing.q * r - facing.r * q, facing.q * (r - gap_r) - facing.r * (q - gap_q))
}

spec fn straddles(a: Int, b: Int) -> Bool { a != b and min(a, b) <= 0 <= max(a, b) }

// The patches under a body, described without squares, which the prover finds hard.
spec fn is_in_footprint(species: Species, q: Int, r: Int) -> Bool {
  match species {
    :europasaurus => q == 0 and r == 0
    :diplodocus => q.abs() <= 1 and r.abs() <= 1 and (q + r).abs() <= 1
    :brachiosaurus => (2 * q + r).abs() <= 3 and (q + 2 * r).abs() <= 3 and (q - r).abs() <= 3
  }
}

proof fn footprint_is_covered(body: Body, spot: Spot) {
  claim if is_in_footprint(body.species, body.at.q - spot.q, body.at.r - spot.r) {
    body.covers(spot)
  }

  (q, r) = (spot.q - body.at.q, spot.r - body.at.r)
  if is_in_footprint(body.species, -q, -r) { prove -2 <= q <= 2 and -2 <= r <= 2 }
}

proof fn narrow_gaps_are_short(q: Int, r: Int, species: Species) {
  require is_too_narrow(q, r, species)
  claim -4 <= q <= 4 and -4 <= r <= 4
}

proof fn crossing_touches_a_side(
  species: Species,
  q: Int,
  r: Int,
  facing: Facing,
  gap_q: Int,
  gap_r: Int,
) {
  require -4 <= gap_q <= 4 and -4 <= gap_r <= 4
  require is_too_narrow(gap_q, gap_r, species) and crosses(q, r, facing, gap_q, gap_r)
  claim is_in_footprint(species, q, r)
    or is_in_footprint(species, q + facing.q, r + facing.r)
    or is_in_footprint(species, q - gap_q, r - gap_r)
    or is_in_footprint(species, q + facing.q - gap_q, r + facing.r - gap_r)
}
