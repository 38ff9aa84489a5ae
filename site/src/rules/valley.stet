// The ground, and what stands on it.
import json { Json }
import ./hex { Spot, spot_at }

pub const columns = 48
pub const rows = 36
pub const patch_count = columns * rows

// `steps` is how many it takes to walk a meter onto such ground.
pub table Ground | steps: Int {
  shore          | 1
  firm           | 1
  soil           | 2
  marsh          | 4
}

// `tier` is how high a plant's leaves are, and `mouthfuls` is how many a whole plant has.
pub table Plant | tier: Int | mouthfuls: Mouthfuls | has_trunk: Bool {
  fern          | 1         | 1                    | false
  tree_fern     | 2         | 2                    | true
  conifer       | 3         | 3                    | true
}

pub type Mouthfuls = Int where 0 <= it <= 3
pub type Cover = nothing | boulder | seedling(Plant) | grown(Plant, left: Mouthfuls)
pub data Patch { ground: Ground = :soil, cover: Cover = :nothing }

pub fn whole(plant: Plant) -> Cover { :grown(plant, plant.mouthfuls) }

pub fn Cover.food(self) -> Mouthfuls {
  if self is :grown(_, left) { left } else { 0 }
}

spec fn Cover.plant(self) -> Plant? {
  if self is :seedling(plant) | :grown(plant, _) { plant } else { none }
}

// Whether a body has to go round it. A trunk is still there when its leaves have been eaten.
pub fn Cover.is_solid(self) -> Bool {
  match self {
    :boulder => true
    :grown(plant, _) => plant.has_trunk
    :nothing | :seedling(_) => false
  }
}

pub data Valley { patches: List<Patch> } where patches.size == patch_count
pub Valley is Json

pub fn Valley.new() -> Valley { Valley { patches: List.filled(patch_count, Patch {}) } }

pub type PatchIndex = Int where 0 <= it < patch_count

// This is none for a spot outside the valley.
pub fn index_of(spot: Spot) -> PatchIndex? {
  claim if result is some(index) { spot_of(index) == spot }
  claim every index in 0..patch_count {
    if spot_of(index) == spot { result == index }
  }

  if not 0 <= spot.r < rows { return none }
  first_q = -(spot.r / 2)
  if first_q <= spot.q < first_q + columns { spot.r * columns + spot.q - first_q } else { none }
}

pub fn spot_of(index: PatchIndex) -> Spot { spot_at(index % columns, index / columns) }

// All that's outside the valley counts as rock, so its walls can be one side of a gap.
pub fn Valley.cover(self, spot: Spot) -> Cover {
  if index_of(spot) is some(index) { @patches[index].cover } else { :boulder }
}

pub fn Valley.ground(self, spot: Spot) -> Ground {
  if index_of(spot) is some(index) { @patches[index].ground } else { :shore }
}

pub fn Valley.set_cover(edit self, spot: Spot, cover: Cover) {
  if index_of(spot) is some(index) { @patches[index].cover = cover }
}

pub fn Valley.set_ground(edit self, spot: Spot, ground: Ground) {
  if index_of(spot) is some(index) { @patches[index].ground = ground }
}

pub fn Valley.food(self) -> Int { @patches.sum(patch => Int(patch.cover.food())) }

// Feeding leaves the ground and the obstacles as they were, and adds no food to any patch.
// A bare patch stays bare.
pub spec fn Valley.is_worn_from(self, earlier: Valley) -> Bool {
  every spot: Spot {
    @ground(spot) == earlier.ground(spot)
      and @cover(spot).is_solid() == earlier.cover(spot).is_solid()
      and @cover(spot).food() <= earlier.cover(spot).food()
      and (earlier.cover(spot) is not :nothing or @cover(spot) is :nothing)
  }
}

// Takes one mouthful. A fern is cropped to the ground, where it starts again as a seedling.
pub fn Valley.bite(edit self, spot: Spot) {
  require @cover(spot).food() > 0
  claim @food() == old @food() - 1
  claim @cover(spot).food() == old @cover(spot).food() - 1
  claim @cover(spot).plant() == (old self).cover(spot).plant()
  claim @is_worn_from(old self)
  claim every other: Spot { other == spot or @cover(other) == (old self).cover(other) }

  if @cover(spot) is :grown(plant, left) {
    is_cropped = left == 1 and not plant.has_trunk
    @set_cover(spot, if is_cropped { :seedling(plant) } else { :grown(plant, left - 1) })
  }
}

// Crushes the seedling on a patch. Returns false if there isn't one.
pub fn Valley.trample(edit self, spot: Spot) -> Bool {
  claim result == (old @cover(spot) is :seedling(_)) and @cover(spot) is not :seedling(_)
  claim @food() == old @food()
  claim @is_worn_from(old self)
  claim every other: Spot { other == spot or @cover(other) == (old self).cover(other) }

  if @cover(spot) is not :seedling(_) { return false }
  @set_cover(spot, :nothing)
  true
}

// Each plant is whole, and nothing else has changed.
pub spec fn Valley.is_regrown_from(self, earlier: Valley) -> Bool {
  every index in 0..patch_count {
    @patches[index].ground == earlier.patches[index].ground
      and @patches[index].cover == match earlier.patches[index].cover {
        :seedling(plant) | :grown(plant, _) => Cover.grown(plant, plant.mouthfuls)
        :nothing => Cover.nothing
        :boulder => Cover.boulder
      }
  }
}

// Between seasons, seedlings grow up and leaves come back.
pub fn Valley.regrow(edit self) {
  claim @is_regrown_from(old self)

  for edit patch in @patches {
    if patch.cover is :seedling(plant) | :grown(plant, _) { patch.cover = whole(plant) }
  }
}
