// What a neck can reach while the feet stay still.
import ./hex { Facing, Spot, cross, has_no_repeats, offsets_within, twice_dot }
import ./species { Species, eats }
import ./valley { Cover, Mouthfuls, Plant, Valley }

// A place to stand, and the way to face there.
pub data Stand { at: Spot, facing: Facing }

// A neck swings this many radians to each side, which is about 75 degrees.
pub const widest_swing = 0.25.acos()

pub fn is_within_swing(facing: Facing, offset: Spot) -> Bool {
  ahead = twice_dot(facing.offset(), offset)
  ahead > 0 and 4 * ahead * ahead >= offset.length_squared()
}

// The offsets from `near` to `far` meters that a neck swings over, from its left to its right.
pub fn arc(facing: Facing, near: Int, far: Int) -> List<Spot> {
  claim every offset: Spot {
    result.has(offset) == (offset.is_in_band(near, far) and is_within_swing(facing, offset))
  }

  claim has_no_repeats(result)

  var offsets = offsets_within(far)
  offsets.retain(offset => offset.is_in_band(near, far) and is_within_swing(facing, offset))
  offsets.sort_with((a, b) => cross(a, b) > 0)
  offsets
}

const crescents: List<List<List<Spot>>> = Species.all.map(species => {
  Facing.all.map(facing => arc(facing, species.near, species.far))
})

pub fn crescent(species: Species, facing: Facing) -> [Spot] { crescents[Int(species)][Int(facing)] }

// Whether the plant at `offset` is one that the species eats, with no trunk as tall in the way.
pub spec fn is_on_offer(valley: Valley, species: Species, from: Spot, offset: Spot) -> Bool {
  valley.cover(from.plus(offset)) is :grown(plant, _)
    and eats(species, plant)
    and not is_behind_trunk(valley, from, offset, plant)
}

spec fn is_behind_trunk(valley: Valley, from: Spot, target: Spot, plant: Plant) -> Bool {
  any offset: Spot {
    is_in_line(offset, target) and screens(valley.cover(from.plus(offset)), plant)
  }
}

// A neck passes over a trunk only to reach a taller plant. It passes over any boulder.
fn screens(cover: Cover, behind: Plant) -> Bool {
  cover is :grown(plant, _) and plant.has_trunk and plant.tier >= behind.tier
}

// Whether a neck that's stretched out to `target` passes within half a meter of `offset`.
fn is_in_line(offset: Spot, target: Spot) -> Bool {
  aside = cross(target, offset)
  3 * aside * aside <= target.length_squared()
    and 0 < twice_dot(target, offset) < 2 * target.length_squared()
}

fn is_screened(valley: Valley, from: Spot, target: Spot, plant: Plant) -> Bool {
  claim result == is_behind_trunk(valley, from, target, plant)

  prove every offset: Spot {
    if is_in_line(offset, target) {
      is_between(offset.q, target.q) and is_between(offset.r, target.r)
    }
  } by {
    line_stays_in_box(offset.q, offset.r, target.q, target.r)
    line_stays_in_box(offset.r, offset.q, target.r, target.q)
  }

  for r in min(0, target.r)..max(0, target.r) + 1 {
    invariant every it: Spot {
      if it.r < r and is_in_line(it, target) { not screens(valley.cover(from.plus(it)), plant) }
    }

    for q in min(0, target.q)..max(0, target.q) + 1 {
      invariant every it: Spot {
        if it.r == r and it.q < q and is_in_line(it, target) {
          not screens(valley.cover(from.plus(it)), plant)
        }
      }

      offset = Spot { q, r }
      if is_in_line(offset, target) and screens(valley.cover(from.plus(offset)), plant) {
        return true
      }
    }
  }

  false
}

spec fn is_between(value: Int, end: Int) -> Bool { min(0, end) <= value <= max(0, end) }

// Rows are 0.87 m apart, so a patch within half a meter of a line is in a row that the line meets.
proof fn line_stays_in_box(q: Int, r: Int, to_q: Int, to_r: Int) {
  spec length = to_q * to_q + to_q * to_r + to_r * to_r
  spec ahead = 2 * to_q * q + to_q * r + to_r * q + 2 * to_r * r
  spec aside = to_q * r - to_r * q

  require 3 * aside * aside <= length and 0 < ahead < 2 * length

  claim is_between(q, to_q)

  slant = to_q + 2 * to_r
  prove slant * slant <= 4 * length
  product_grows(3 * aside * aside, slant * slant, length, 4 * length)
  stays_between(q, to_q, length, ahead, aside * slant)
}

proof fn stays_between(q: Int, to_q: Int, length: Int, ahead: Int, drift: Int) {
  require 2 * length * q == ahead * to_q - drift and 0 < ahead < 2 * length
  require 3 * drift * drift <= 4 * length * length
  claim is_between(q, to_q)

  prove -2 * length < drift < 2 * length
}

// The mouthfuls that an animal standing at `from` can take at one offset in its crescent.
pub fn food_at(valley: Valley, species: Species, from: Spot, offset: Spot) -> Mouthfuls {
  claim result
    == if is_on_offer(valley, species, from, offset) {
      valley.cover(from.plus(offset)).food()
    } else {
      0
    }

  :grown(plant, left) = valley.cover(from.plus(offset)) else return 0
  if eats(species, plant) and not is_screened(valley, from, offset, plant) { left } else { 0 }
}

// The plant is in the sweep, has a mouthful for this species, and isn't behind a trunk.
pub fn can_bite(valley: Valley, species: Species, stand: Stand, offset: Spot) -> Bool {
  offset.is_in_band(species.near, species.far)
    and is_within_swing(stand.facing, offset)
    and food_at(valley, species, stand.at, offset) > 0
}

pub fn reachable_food(valley: Valley, species: Species, stand: Stand) -> Int {
  crescent(species, stand.facing).sum(offset => Int(food_at(valley, species, stand.at, offset)))
}
