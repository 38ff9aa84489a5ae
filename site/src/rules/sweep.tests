import ./point { center_of }
import ./scenes { cluttered_valley, east_of_middle, middle, valley_with }
import ./valley { PatchIndex, spot_of, whole }

const looking_east = Stand { at: middle, facing: :east }

// The mouthfuls that each species can reach, with these things at these distances straight ahead.
fn food_ahead(things: [(Int, Cover)]) -> List<Int> {
  valley = valley_with(things.map(((meters, cover)) => (east_of_middle(meters), cover)))
  Species.all.map(species => reachable_food(valley, species, looking_east))
}

test "each species eats at its own heights" {
  expect food_ahead([(4, whole(:fern))]) == [1, 1, 0]
  expect food_ahead([(4, whole(:tree_fern))]) == [0, 2, 2]
  expect food_ahead([(4, whole(:conifer))]) == [0, 0, 3]
  expect food_ahead([(4, :seedling(:tree_fern))]) == [0, 0, 0]
}

test "a plant can be too near, too far or behind" {
  expect food_ahead([(2, whole(:fern))]) == [1, 0, 0]
  expect food_ahead([(7, whole(:tree_fern))]) == [0, 0, 2]
  expect food_ahead([(8, whole(:conifer)), (-4, whole(:fern))]) == [0, 0, 0]
}

test "tiers that rise can all be reached, and tiers that fall can't" {
  expect food_ahead([(4, whole(:fern)), (5, whole(:tree_fern)), (6, whole(:conifer))]) == [1, 3, 5]
  expect food_ahead([(4, whole(:conifer)), (5, whole(:tree_fern)), (6, whole(:fern))]) == [0, 0, 3]
}

test "a bare trunk blocks the sweep, and a boulder doesn't" {
  expect food_ahead([(4, :grown(:conifer, 0)), (6, whole(:conifer))]) == [0, 0, 0]
  expect food_ahead([(3, :boulder), (4, whole(:fern))]) == [1, 1, 0]
}

// A proof can't see how a constant was worked out, so this tries every entry.
test "the table of crescents holds each species' arc for each facing" {
  (species, facing) = (each(Species.all), each(Facing.all))
  expect crescent(species, facing) == arc(facing, species.near, species.far)
}

// This measures with angles and square roots, and looks at every patch in the valley.
fn food_by_protractor(valley: Valley, species: Species, stand: Stand) -> Int {
  feet = center_of(stand.at)
  heading = (60.0 * F64(Int(stand.facing))).to_radians()
  var food = 0
  for index, patch in valley.patches {
    :grown(plant, left) = patch.cover else continue
    leaves = center_of(spot_of(index))
    (meters, angle) = (feet.distance_to(leaves), feet.angle_to(leaves))
    if not F64(species.near) <= meters.round() <= F64(species.far) { continue }
    if (angle - heading).cos() < 0.25 or not eats(species, plant) { continue }

    var is_blocked = false
    for other_index, other in valley.patches {
      :grown(tree, _) = other.cover else continue
      if tree == :fern or (tree == :tree_fern and plant == :conifer) { continue }
      trunk = center_of(spot_of(other_index))
      along = feet.distance_to(trunk) * (feet.angle_to(trunk) - angle).cos()
      aside = feet.distance_to(trunk) * (feet.angle_to(trunk) - angle).sin()
      if 0.001 < along < meters - 0.001 and aside.abs() < 0.50001 { is_blocked = true }
    }

    if not is_blocked { food += left }
  }

  food
}

test "the sweep agrees with a protractor" {
  valley = cluttered_valley(each(0..8))
  for species in Species.all {
    for facing in Facing.all {
      stand = Stand { at: middle, facing }
      expect reachable_food(valley, species, stand) == food_by_protractor(valley, species, stand)
    }
  }
}

test "anywhere in a half-eaten valley, the sweep counts just what can be bitten" (
  seed: u16,
  index: PatchIndex,
  species: Species,
  facing: Facing,
) {
  var valley = cluttered_valley(seed)
  for bitten in 0..valley.patches.size by 3 {
    if valley.patches[bitten].cover.food() > 0 { valley.bite(spot_of(bitten)) }
  }

  stand = Stand { at: spot_of(index), facing }
  expected = food_by_protractor(valley, species, stand)
  expect reachable_food(valley, species, stand) == expected
  biteable = offsets_within(9).filter(offset => can_bite(valley, species, stand, offset))
  expect biteable.sum(offset => Int(valley.cover(stand.at.plus(offset)).food())) == expected
}
