import math { tau }
import ../rules/hex { Spot, spot_at }
import ../rules/places { bodies_at }
import ./paint { raised }

// These are for Pip, Sedge, Juniper and Willow, in that order.
fn poses_at(places: [Spot]) -> List<Pose> { bodies_at(places).map(body => Pose(body)) }

fn side_by_side(sedge: Int, willow: Int) -> List<Pose> {
  poses_at([spot_at(2, 10), spot_at(sedge, 0), spot_at(2, 18), spot_at(willow, 0)])
}

test "in two rings, a press takes the nearer, or else the first in the list" {
  poses = each(side_by_side(1, 3), side_by_side(3, 1))
  between = Point { x: 2.0, y: 0.5 }
  expect animal_for_pointer(poses, none, between) == 1
  for who in [1, 3] {
    expect animal_for_pointer(poses, none, between.toward(poses[who].at, 0.05)) == who
  }
}

test "of two torsos in one row, the first in the list is in front, unless it's faded" {
  (poses, overlap) = (each(side_by_side(1, 3), side_by_side(3, 1)), Point { x: 2.0, y: -1.15 })
  expect animal_for_pointer(poses, none, overlap) == 1
  expect animal_for_pointer(poses, 3, overlap) == 3
  expect animal_for_pointer(poses, 0, overlap) == 1
}

test "necks and tails don't count" {
  poses = poses_at([spot_at(2, 10), spot_at(2, 22), spot_at(2, 18)])
  for (who, east, up) in [
    (0, 1.2, 0.9), (0, -1.0, 0.6), (1, 2.0, 1.3), (2, 2.4, 2.4), (2, -2.2, 1.2),
  ] {
    expect animal_for_pointer(poses, none, raised(poses[who].at.moved(0.0, east), up)) is none
  }
}

test "a torso turns with its animal" {
  var poses = poses_at([spot_at(2, 10), spot_at(2, 22), spot_at(2, 18)])
  (chest, above) = (Point { x: 3.4, y: 13.7 }, Point { x: 2.0, y: 12.4 })
  expect animal_for_pointer(poses, none, chest) == 2
    and animal_for_pointer(poses, none, above) is none
  poses[2].heading = -tau / 4.0
  expect animal_for_pointer(poses, none, chest) is none
    and animal_for_pointer(poses, none, above) == 2
}
