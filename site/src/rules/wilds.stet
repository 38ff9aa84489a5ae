// A valley as the player finds it: a lake shore, a marshy stream, wild plants and one old grove.
import math { tau }
import random { Rng }
import ./hex { offsets_within, spot_at }
import ./point { Point, center_of }
import ./sweep { arc }
import ./valley { Cover, Patch, Plant, Valley, patch_count, spot_of, whole }

pub const old_grove = spot_at(13, 18)

const old_tiers: List<(Int, Plant)> = [(4, :fern), (5, :fern), (6, :tree_fern), (7, :conifer)]

pub fn wild_valley(seed: Int) -> Valley {
  var rng = random.new(seed), valley = Valley()
  lie = Lie { stream: rng.float() * tau, woods: rng.float() * 99.0, meadows: rng.float() * 99.0 }
  for index in 0..patch_count {
    valley.patches[index] = lie.patch(center_of(spot_of(index)), edit rng)
  }

  add_old_grove(edit valley)
  valley
}

// The lie of the land, as the phases of the waves that shape it.
type Lie { stream: F64, woods: F64, meadows: F64 }

fn Lie.patch(self, at: Point, edit rng: Rng) -> Patch {
  if at.x < 5.2 + 0.7 * (at.y / 2.5 + @stream).sin() { return Patch { ground: :shore } }
  from_stream = (at.x - 28.0 - 3.5 * (at.y / 4.5 + @stream).sin()).abs()
  if from_stream < 1.9 { return Patch { ground: :marsh } }
  Patch { cover: @cover(at, from_stream, edit rng) }
}

// The wilds thicken to the east, so the land that's nearest the herd is the player's to plant.
fn Lie.cover(self, at: Point, from_stream: F64, edit rng: Rng) -> Cover {
  lushness = (at.x - 28.0) / 24.0
  if from_stream < 3.4 and rng.chance(0.13) { return whole(:tree_fern) }
  if swell(at, @woods) + lushness > 0.3 and rng.chance(0.22) { return whole(:conifer) }
  if swell(at, @meadows) + lushness > -0.3 and rng.chance(0.6) { return whole(:fern) }
  match rng.below(100) {
    0 => :boulder
    1..=7 => whole(:fern)
    else => :nothing
  }
}

// Smooth hills and hollows, from -1 to 1.
pub fn swell(at: Point, phase: F64) -> F64 {
  across = (at.x / 3.7 + phase + (at.y / 5.0 + 2.0 * phase).sin()).sin()
  down = (at.y / 3.1 + 3.0 * phase + (at.x / 6.0 + phase).sin()).sin()
  (across + down) / 2.0
}

// The old grove shows a new player what arcs and tiers look like.
fn add_old_grove(edit valley: Valley) {
  for offset in offsets_within(8) { valley.set_cover(old_grove.plus(offset), :nothing) }
  for (meters, plant) in old_tiers {
    for offset in arc(:east, meters, meters) {
      valley.set_cover(old_grove.plus(offset), whole(plant))
    }
  }

  for column in 0..=old_grove.column() {
    spot = spot_at(column, old_grove.r)
    if valley.ground(spot) == :soil { valley.set_ground(spot, :firm) }
  }
}
