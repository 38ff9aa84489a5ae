const middle = spot_at(20, 17)

test "every patch has its own index" {
  for index in 0..patch_count { expect index_of(spot_of(index)) == index }
}

test "the valley is walled on all four sides" {
  outside = each(spot_at(-1, 5), spot_at(columns, 5), spot_at(5, -1), spot_at(5, rows))
  expect Valley().cover(outside).is_solid()
}

test "a conifer gives three mouthfuls, keeps its trunk, and grows them back" {
  var valley = Valley()
  valley.set_cover(middle, whole(:conifer))
  for _ in 0..3 { valley.bite(middle) }
  expect valley.food() == 0 and valley.cover(middle).is_solid()
  valley.regrow()
  expect valley.food() == 3
}

test "a cropped fern is a seedling until the next season" {
  var valley = Valley()
  valley.set_cover(middle, whole(:fern))
  valley.bite(middle)
  expect valley.cover(middle) == :seedling(:fern)
  valley.regrow()
  expect valley.cover(middle) == whole(:fern)
}
