// What a neck can reach while the feet stay still.
import ./hex { Facing, Spot, cross, offsets_within, twice_dot }
import ./species { Species, eats }
import ./valley { Cover, Mouthfuls, Plant, Valley }

// A place to stand, and the way to face there.
pub data Stand { at: Spot, facing: Facing }

// A neck swings this many radians to each side, which is about 75 degrees.
pub const widest_swing = 0.25.acos()

pub fn is_within_swing(facing: Facing, offset: Spot) -> Bool {
  ahead = twice_dot(facing.offset(), offset)
  ahead > 0 and 4 * ahead * ahead >= offset.length_squared()
}

// The offsets from `near` to `far` meters that a neck swings over, from its left to its right.
pub fn arc(facing: Facing, near: Int, far: Int) -> List<Spot> {
  var offsets = offsets_within(far)
  offsets.retain(offset => offset.is_in_band(near, far) and is_within_swing(facing, offset))
  offsets.sort_with((a, b) => cross(a, b) > 0)
  offsets
}

const crescents: List<List<List<Spot>>> = Species.all.map(species => {
  Facing.all.map(facing => arc(facing, species.near, species.far))
})

pub fn crescent(species: Species, facing: Facing) -> [Spot] { crescents[Int(species)][Int(facing)] }

// A neck passes over a trunk only to reach a taller plant. It passes over any boulder.
fn screens(cover: Cover, behind: Plant) -> Bool {
  cover is :grown(plant, _) and plant.has_trunk and plant.tier >= behind.tier
}

// Whether a neck that's stretched out to `target` passes within half a meter of `offset`.
fn is_in_line(offset: Spot, target: Spot) -> Bool {
  aside = cross(target, offset)
  3 * aside * aside <= target.length_squared()
    and 0 < twice_dot(target, offset) < 2 * target.length_squared()
}

fn is_screened(valley: Valley, from: Spot, target: Spot, plant: Plant) -> Bool {
  for r in min(0, target.r)..=max(0, target.r) {
    for q in min(0, target.q)..=max(0, target.q) {
      offset = Spot { q, r }
      if is_in_line(offset, target) and screens(valley.cover(from.plus(offset)), plant) {
        return true
      }
    }
  }

  false
}

// The mouthfuls that an animal standing at `from` can take at one offset in its crescent.
pub fn food_at(valley: Valley, species: Species, from: Spot, offset: Spot) -> Mouthfuls {
  :grown(plant, left) = valley.cover(from.plus(offset)) else return 0
  if eats(species, plant) and not is_screened(valley, from, offset, plant) { left } else { 0 }
}

pub fn reachable_food(valley: Valley, species: Species, stand: Stand) -> Int {
  crescent(species, stand.facing).sum(offset => Int(food_at(valley, species, stand.at, offset)))
}

// The plants that have food in reach, in the order that the neck comes to them.
pub fn reachable_plants(valley: Valley, species: Species, stand: Stand) -> List<Spot> {
  crescent(species, stand.facing)
    .filter(offset => food_at(valley, species, stand.at, offset) > 0)
    .map(offset => stand.at.plus(offset))
}
