// Which animal a pointer takes hold of. That goes by the picture, and not by the patches.
import ../rules/herd { Member, whole_herd }
import ../rules/point { Point }
import ./guides { ring_radius }
import ./pose { Pose, back_to_front }
import ./sauropod { is_on_torso }

// Of two torsos it takes the one in front, and of two rings the nearer.
pub fn animal_for_pointer(poses: [Pose], picked: Int?, at: Point) -> Int? {
  require poses.size <= whole_herd

  spec is_on_a_torso = any who in 0..poses.size { has_torso_at(poses, who, at) }

  // A torso always comes before a ring.
  claim if result is some(taken) {
    0 <= taken < poses.size
      and if is_on_a_torso { has_torso_at(poses, taken, at) } else { has_ring_at(poses, taken, at) }
  } else {
    not is_on_a_torso and every who in 0..poses.size { not has_ring_at(poses, who, at) }
  }

  front = back_to_front(poses, picked).last_where(who => has_torso_at(poses, who, at))
  if front is not none { return front }

  everyone = List.filled_by(poses.size, who => who)
  everyone.filter(who => has_ring_at(poses, who, at)).min_by(who => poses[who].at.distance_to(at))
}

fn has_torso_at(poses: [Pose], who: Int, at: Point) -> Bool {
  is_on_torso(Member.all[who].species, poses[who], at)
}

fn has_ring_at(poses: [Pose], who: Int, at: Point) -> Bool {
  poses[who].at.distance_to(at) <= ring_radius(Member.all[who].species)
}
