import ./scenes { east_of_middle, middle }

fn dragged(shape: Shape, path: [Spot]) -> List<Spot> {
  var stroke = Stroke(shape, middle)
  for spot in path { stroke.drag_to(spot) }

  stroke.spots
}

fn tools_for(patch: Patch) -> List<Tool> {
  Tool.all.filter(tool => tool.applied_to(patch) is not none)
}

test "plants need soil, and only ferns can be built over" {
  expect tools_for(Patch {}) == [:fern, :tree_fern, :conifer, :boulder, :firm_ground]
  expect tools_for(Patch { ground: :marsh }) == [:boulder, :firm_ground]
  expect tools_for(Patch { ground: :firm }) == [:boulder, :clear]
  expect tools_for(Patch { cover: whole(:fern) })
    == [:tree_fern, :conifer, :boulder, :firm_ground, :clear]
  expect tools_for(Patch { cover: :seedling(:conifer) }) == [:clear]
}

test "ferns are ready at once, and trees begin as seedlings" {
  expect Tool.fern.applied_to(Patch {})?.cover == whole(:fern)
  expect Tool.conifer.applied_to(Patch {})?.cover == Cover.seedling(:conifer)
}

test "an arc curves round the press, faces the drag, and stays within a neck's reach" {
  expect dragged(:arc, []) == [] and dragged(:arc, [east_of_middle(1)]) == []
  spots = dragged(:arc, [east_of_middle(6), east_of_middle(-4)])
  expect spots.size == 13 and spots.has(east_of_middle(-4))
  expect dragged(:arc, [east_of_middle(15)]) == dragged(:arc, [east_of_middle(7)])
}

test "a line is unbroken, so a wall has no holes" {
  for offset in offsets_within(12) {
    spots = dragged(:line, [middle.plus(offset)])
    expect spots.first() == middle and spots.last() == middle.plus(offset)
    for i in 1..spots.size { expect spots[i].distance_squared(spots[i - 1]) == 1 }
  }
}

test "a brush covers each patch once, even when it doubles back" {
  expect dragged(:brush, []).size == 7
  expect dragged(:brush, [east_of_middle(5), middle]).size == 7 + 5 * 3
}
