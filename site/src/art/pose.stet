// How an animal holds itself. The rules move in whole beats, and a pose follows them smoothly.
import math { tau }
import ../rules/animal { Animal }
import ../rules/body { Body }
import ../rules/hex { Facing }
import ../rules/point { Point, center_of }
import ../rules/season { Season }
import ../rules/valley { Plant, Valley }

// `swing` is the neck's angle from straight ahead. `reach` and `lift` put the head that many meters
// out from the middle of the body, and above the ground.
pub data Neck { swing: F64, reach: F64, lift: F64 }

// `stride` is the distance walked, which sets where the legs are.
pub data Pose { at: Point, heading: F64 = 0.0, stride: F64 = 0.0, neck: Neck }

pub fn heading_of(facing: Facing) -> F64 { F64(Int(facing)) * tau / 6.0 }

pub fn Pose.new(body: Body) -> Pose { Pose { at: center_of(body.at), neck: idle_neck(body, 0.0) } }

// Brings the herd's poses up to the season. `beat_share` is how far that is through its beat, and
// `beats` is the time that they have to turn in. `clock` keeps idle necks swaying.
pub fn following(
  take poses: List<Pose>,
  season: Season,
  beat_share: F64,
  beats: F64,
  clock: F64,
) -> List<Pose> {
  poses.truncate(season.animals.size)
  for who, animal in season.animals {
    body = season.browsing.bodies[who]
    if who == poses.size { poses.push(Pose(body)) }
    neck = wanted_neck(season.browsing.valley, body, animal, clock + 2.0 * F64(who))
    poses[who].follow(position(season, who, beat_share), animal.facing, neck, beats)
  }

  poses
}

// While one animal is picked out, the others are faded.
pub fn is_faded(who: Int, picked: Int?) -> Bool { picked is some(other) and other != who }

// Puts the herd in the order that it's drawn. The one that's picked out is in front. After that the
// further south is, or else the first in the list.
pub fn back_to_front(poses: [Pose], picked: Int?) -> List<Int> {
  List.filled_by(poses.size, who => who).sorted_by(who => (who == picked, poses[who].at.y, -who))
}

// The body is exactly on its step, and isn't eased, so that it never cuts a corner through a trunk.
fn position(season: Season, who: Int, beat_share: F64) -> Point {
  stride = season.browsing.strides[who]
  beats = F64(season.browsing.valley.ground(stride.to).steps)
  share = (beats - 1.0 - F64(season.animals[who].busy) + beat_share) / beats
  center_of(stride.from).toward(center_of(stride.to), share.clamp(0.0, 1.0))
}

fn wanted_neck(valley: Valley, body: Body, animal: Animal, clock: F64) -> Neck {
  :feeding(some(bitten)) = animal.activity else return idle_neck(body, clock)
  (from, to) = (center_of(body.at), center_of(bitten))
  plant = if valley.cover(bitten) is :grown(kind, _) { kind } else { Plant.fern }
  Neck {
    swing: shortest_turn(heading_of(animal.facing), from.angle_to(to)),
    reach: from.distance_to(to) - 0.4,
    lift: 0.95 * F64(plant.tier) - 0.7,
  }
}

fn idle_neck(body: Body, clock: F64) -> Neck {
  size = F64(body.species.width)
  Neck {
    swing: 0.25 * (0.6 * clock).sin(),
    reach: 1.2 + 0.5 * F64(body.species.far),
    lift: 1.2 + 0.33 * size * size + 0.12 * clock.sin(),
  }
}

// Moves to `at`, and turns toward the rest by as much as `beats` allows.
fn Pose.follow(edit self, at: Point, facing: Facing, neck: Neck, beats: F64) {
  (slow, quick) = (1.0 - (-0.45 * beats).exp(), 1.0 - (-0.6 * beats).exp())
  turn = shortest_turn(@heading, heading_of(facing)) * slow
  @stride += @at.distance_to(at) + turn.abs()
  @at = at
  @heading += turn
  @neck.swing += (neck.swing - @neck.swing) * quick
  @neck.reach += (neck.reach - @neck.reach) * slow
  @neck.lift += (neck.lift - @neck.lift) * slow
}

fn shortest_turn(from: F64, to: F64) -> F64 { (to - from + tau / 2.0).floor_mod(tau) - tau / 2.0 }

expect shortest_turn(0.1, tau - 0.1).is_near(-0.2, 0.0001)
