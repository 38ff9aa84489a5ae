import ./hex { Facing, offsets_within }
import ./point { Point, center_of }
import ./scenes { middle }

fn points_along(stride: Stride) -> List<Point> {
  List.filled_by(7, part => center_of(stride.from).toward(center_of(stride.to), F64(part) / 6.0))
}

// This measures with square roots, from points all along each stride.
fn overlap_by_ruler(a: Stride, b: Stride) -> Bool {
  needed = F64(a.species.width + b.species.width) / 2.0 - 0.000001
  points_along(a).any(point => points_along(b).any(other => point.distance_to(other) < needed))
}

test "a step bumps a body just when a ruler says so" {
  stride = Stride { species: each(Species.all), from: middle, to: middle.next(each(Facing.all)) }
  for species in Species.all {
    for at in offsets_within(4).map(offset => middle.plus(offset)) {
      standing = Stride { species, from: at, to: at }
      expect stride.bumps(Body { species, at }) == overlap_by_ruler(stride, standing)
    }
  }
}

test "two steps meet just when a ruler says so" {
  stride = Stride { species: each(Species.all), from: middle, to: middle.next(:east) }
  species = each(Species.all)
  for from in offsets_within(5).map(offset => middle.plus(offset)) {
    for facing in Facing.all {
      other = Stride { species, from, to: from.next(facing) }
      expect stride.meets(other) == overlap_by_ruler(stride, other)
    }
  }
}
