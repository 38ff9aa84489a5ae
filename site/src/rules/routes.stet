// Where a body can walk to, and in how few steps.
import ./body { Body }
import ./hex { Facing, Spot }
import ./valley { PatchIndex, Valley, index_of, patch_count, spot_of }

// No animal has the stamina for as many steps as this.
pub const out_of_range = 1000

pub type Steps = Int where 0 <= it <= out_of_range
pub type Toll = Int where 1 <= it <= out_of_range

// For each patch, `tolls` has the steps that it takes to walk onto it from a neighbor, and `steps`
// has the fewest that reach it from `start`. Either is out of range if the body can't get there.
pub type Routes {
  pub readonly start: PatchIndex,
  pub readonly limit: Steps,
  pub readonly tolls: List<Toll>,
  pub readonly steps: List<Steps>,
} where tolls.size == patch_count and steps.size == patch_count
  claim @steps[@start] == 0
  claim every from in 0..patch_count {
    if @steps[from] < @limit { has_no_shortcut(@tolls, @steps, from) }
  }

pub fn neighbor(index: PatchIndex, facing: Facing) -> PatchIndex? {
  index_of(spot_of(index).next(facing))
}

spec fn has_no_shortcut(tolls: [Toll], steps: [Steps], from: PatchIndex) -> Bool {
  every facing: Facing {
    if neighbor(from, facing) is some(to) { steps[to] <= steps[from] + tolls[to] }
  }
}

pub fn toll(valley: Valley, body: Body, others: [Body]) -> Toll {
  if body.has_room(valley, others) { valley.ground(body.at).steps } else { out_of_range }
}

// Finds every walk of up to `limit` steps that keeps clear of obstacles and the other bodies.
pub fn routes_from(valley: Valley, body: Body, others: [Body], limit: Steps) -> Routes {
  claim spot_of(result.start) == body.at and result.limit == limit
  claim every index in 0..patch_count {
    result.tolls[index] == toll(valley, Body { ..body, at: spot_of(index) }, others)
  }

  start = index_of(body.at) else panic("a body is always in the valley")
  tolls =
    List.filled_by(patch_count, index => toll(valley, Body { ..body, at: spot_of(index) }, others))
  Routes { start, limit, steps: fewest_steps(tolls, start, limit), tolls }
}

// This is Dijkstra's search. The totals are small, so it takes them in turn and needs no heap.
fn fewest_steps(tolls: [Toll], start: PatchIndex, limit: Steps) -> List<Steps> {
  require tolls.size == patch_count
  claim result.size == patch_count and result[start] == 0
  claim every from in 0..patch_count {
    if result[from] < limit { has_no_shortcut(tolls, result, from) }
  }

  var steps: List<Steps> = List.filled(patch_count, out_of_range)
  steps[start] = 0
  for total in 0..limit {
    // Every patch that's nearer than `total` has already passed its count on to its neighbors.
    invariant every i in 0..patch_count {
      if steps[i] < total { has_no_shortcut(tolls, steps, i) }
    }

    for from in 0..patch_count {
      if steps[from] == total { spread(tolls, edit steps, from) }
    }
  }

  steps
}

fn spread(tolls: [Toll], edit steps: List<Steps>, from: PatchIndex) {
  require tolls.size == patch_count and steps.size == patch_count
  claim steps.size == patch_count and has_no_shortcut(tolls, steps, from)
  claim every i in 0..patch_count {
    steps[i] == (old steps)[i] or (old steps)[from] < steps[i] < (old steps)[i]
  }

  for facing in Facing.all {
    to = neighbor(from, facing) else continue
    steps[to] = min(steps[to], steps[from] + tolls[to])
  }
}

// The patches on a shortest way to `goal`, which has to be in range. The first one to walk onto
// comes last, ready to be popped.
pub fn Routes.way_to(self, goal: Spot) -> List<Spot> {
  var way = List<Spot>(), at = index_of(goal) else panic("the goal is outside the valley")
  while at != @start {
    way.push(spot_of(at))
    neighbors = Facing.all.filter_map(facing => neighbor(at, facing))
    at = neighbors.first_where(from => @steps[from] + @tolls[at] == @steps[at])
      else panic("the goal is out of range")
  }

  way
}

// Where a walk from the start ends, and how many steps it takes. It's none if it leaves the valley.
spec fn walked(routes: Routes, moves: [Facing]) -> (PatchIndex, Int)? {
  last = moves.last() else return (routes.start, 0)
  (from, steps) = try walked(routes, moves[..moves.size - 1])
  to = try neighbor(from, last)
  (to, steps + routes.tolls[to])
}

// No walk within the limit, however it winds, gets anywhere in fewer steps than the search found.
pub proof fn no_walk_is_shorter(routes: Routes, moves: [Facing]) {
  claim if walked(routes, moves) is some((end, steps)) and steps <= routes.limit {
    routes.steps[end] <= steps
  }

  if moves.size > 0 { no_walk_is_shorter(routes, moves[..moves.size - 1]) }
}
