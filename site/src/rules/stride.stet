// A body on its way from one patch to the next, and what it would touch.
import ./body { Body }
import ./hex { Spot }
import ./species { Species }
import ./valley { Valley }

// For a body that's standing still, `from` and `to` are the same.
pub data Stride { species: Species, from: Spot, to: Spot } where from.distance_squared(to) <= 1

pub fn standing(body: Body) -> Stride {
  Stride { species: body.species, from: body.at, to: body.at }
}

pub fn Stride.start(self) -> Body { Body { species: @species, at: @from } }

pub fn Stride.end(self) -> Body { Body { species: @species, at: @to } }

// On a honeycomb, a step comes closest to any patch at one of its ends, or else halfway.
pub fn Stride.bumps(self, other: Body) -> Bool {
  @start().overlaps(other) or @end().overlaps(other) or @overlaps_halfway(other)
}

// By the parallelogram law, the left side is the square of twice the distance from halfway.
fn Stride.overlaps_halfway(self, other: Body) -> Bool {
  ends = @from.distance_squared(other.at) + @to.distance_squared(other.at)
  widths = @species.width + other.species.width
  2 * ends - @from.distance_squared(@to) < widths * widths
}

// Whether two bodies could touch, however far each has got along its stride.
pub fn Stride.meets(self, other: Stride) -> Bool {
  claim result != are_apart(self, other) and result != are_apart(other, self)

  @bumps(other.start()) or @bumps(other.end()) or other.bumps(@start()) or other.bumps(@end())
}

pub spec fn are_apart(a: Stride, b: Stride) -> Bool {
  not (a.bumps(b.start()) or a.bumps(b.end()) or b.bumps(a.start()) or b.bumps(a.end()))
}

// A body, and all that can be in its way.
pub data Walker { valley: read Valley, body: Body, others: [Body] }

// An animal asks this when it searches for routes, and again before each step.
pub fn Walker.can_step(self, from: Spot, to: Spot) -> Bool {
  if from.distance_squared(to) != 1 { return false }
  stride = Stride { species: @body.species, from, to }
  stride.end().fits(@valley) and @others.all(other => not stride.bumps(other))
}
