import ./hex { Facing, offsets_within, spot_at }
import ./point { Point, center_of }
import ./scenes { cluttered_valley, middle }

fn points_along(stride: Stride) -> List<Point> {
  List.filled_by(7, part => center_of(stride.from).toward(center_of(stride.to), F64(part) / 6.0))
}

// This measures with square roots, from points all along each stride.
fn overlap_by_ruler(a: Stride, b: Stride) -> Bool {
  needed = F64(a.species.width + b.species.width) / 2.0 - 0.000001
  points_along(a).any(point => points_along(b).any(other => point.distance_to(other) < needed))
}

test "a step bumps a body just when a ruler says so" {
  stride = Stride { species: each(Species.all), from: middle, to: middle.next(each(Facing.all)) }
  for species in Species.all {
    for at in offsets_within(4).map(offset => middle.plus(offset)) {
      standing = Stride { species, from: at, to: at }
      expect stride.bumps(Body { species, at }) == overlap_by_ruler(stride, standing)
    }
  }
}

test "two steps meet just when a ruler says so" {
  stride = Stride { species: each(Species.all), from: middle, to: middle.next(:east) }
  species = each(Species.all)
  for from in offsets_within(5).map(offset => middle.plus(offset)) {
    for facing in Facing.all {
      other = Stride { species, from, to: from.next(facing) }
      expect stride.meets(other) == overlap_by_ruler(stride, other)
    }
  }
}

// The claims about routes and picks take `can_step` as given, so it's measured here.
test "a step is allowed just when a ruler finds room all along it" (seed: u16) {
  valley = cluttered_valley(seed)
  corner = spot_at(3, 3)
  others = Species.all.map(species => Body { species, at: spot_at(1 + 3 * Int(species), 5) })
  for species in Species.all {
    walker = Walker { valley, body: Body { species, at: corner }, others }
    for from in offsets_within(4).map(offset => corner.plus(offset)) {
      if not Body { species, at: from }.fits(valley) { continue }
      solid = offsets_within(3).map(it => from.plus(it)).filter(it => valley.cover(it).is_solid())
      for to in offsets_within(2).map(offset => from.plus(offset)) {
        is_a_meter = center_of(from).distance_to(center_of(to)).is_near(1.0, 0.001)
        expected = is_a_meter and has_room_by_ruler(Stride { species, from, to }, solid, others)
        expect walker.can_step(from, to) == expected
      }
    }
  }
}

fn has_room_by_ruler(stride: Stride, solid: [Spot], others: [Body]) -> Bool {
  needed = F64(stride.species.width) / 2.0 + 0.35
  points_along(stride).all(point => solid.all(spot => point.distance_to(center_of(spot)) >= needed))
    and others.all(other => not overlap_by_ruler(stride, standing(other)))
}
