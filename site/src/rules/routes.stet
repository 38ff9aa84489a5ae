// Where a body can walk to, and in how few steps.
import ./hex { Facing, Spot }
import ./stride { Walker }
import ./valley { PatchIndex, index_of, patch_count, spot_of }

// No animal has the stamina for as many steps as this.
pub const out_of_range = 1000

pub type Steps = Int where 0 <= it <= out_of_range

// For each patch, `steps` has the fewest that reach it from `start`. That's out of range if the
// body can't get there.
pub type Routes {
  pub readonly walker: Walker,
  pub readonly start: PatchIndex,
  pub readonly limit: Steps,
  pub readonly steps: List<Steps>,
} where steps.size == patch_count
  claim @steps[@start] == 0
  claim every from in 0..patch_count {
    if @steps[from] < @limit { has_no_shortcut(@walker, @steps, from) }
  }

pub fn neighbor(index: PatchIndex, facing: Facing) -> PatchIndex? {
  index_of(spot_of(index).next(facing))
}

fn is_open(walker: Walker, from: PatchIndex, to: PatchIndex) -> Bool {
  walker.can_step(spot_of(from), spot_of(to))
}

// The steps that it takes to walk onto a patch from a neighbor.
fn toll(walker: Walker, to: PatchIndex) -> Int { walker.valley.patches[to].ground.steps }

spec fn has_no_shortcut(walker: Walker, steps: [Steps], from: PatchIndex) -> Bool {
  every facing: Facing {
    if neighbor(from, facing) is some(to) and is_open(walker, from, to) {
      steps[to] <= steps[from] + toll(walker, to)
    }
  }
}

// Finds every walk of up to `limit` steps that keeps clear of obstacles and the other bodies.
pub fn routes_from(walker: Walker, limit: Steps) -> Routes {
  claim result.walker == walker
    and spot_of(result.start) == walker.body.at
    and result.limit == limit

  start = index_of(walker.body.at) else panic("a body is always in the valley")
  Routes { walker, start, limit, steps: fewest_steps(walker, start, limit) }
}

// This is Dijkstra's search. The totals are small, so it takes them in turn and needs no heap.
fn fewest_steps(walker: Walker, start: PatchIndex, limit: Steps) -> List<Steps> {
  claim result.size == patch_count and result[start] == 0
  claim every from in 0..patch_count {
    if result[from] < limit { has_no_shortcut(walker, result, from) }
  }

  var steps: List<Steps> = List.filled(patch_count, out_of_range)
  steps[start] = 0
  for total in 0..limit {
    // Every patch that's nearer than `total` has already passed its count on to its neighbors.
    invariant every i in 0..patch_count {
      if steps[i] < total { has_no_shortcut(walker, steps, i) }
    }

    for from in 0..patch_count {
      if steps[from] == total { spread(walker, edit steps, from) }
    }
  }

  steps
}

fn spread(walker: Walker, edit steps: List<Steps>, from: PatchIndex) {
  require steps.size == patch_count
  claim steps.size == patch_count and has_no_shortcut(walker, steps, from)
  claim every i in 0..patch_count {
    steps[i] == (old steps)[i] or (old steps)[from] < steps[i] < (old steps)[i]
  }

  for facing in Facing.all {
    to = neighbor(from, facing) else continue
    total = steps[from] + toll(walker, to)
    if total < steps[to] and is_open(walker, from, to) { steps[to] = total }
  }
}

// The patches on a shortest way to `goal`, which has to be in range. The first one to walk onto
// comes last, ready to be popped.
pub fn Routes.way_to(self, goal: Spot) -> List<Spot> {
  var way = List<Spot>(), at = index_of(goal) else panic("the goal is outside the valley")
  while at != @start {
    way.push(spot_of(at))
    neighbors = Facing.all.filter_map(facing => neighbor(at, facing))
    at = neighbors.first_where(from => leads_to(@walker, @steps, from, at))
      else panic("the goal is out of range")
  }

  way
}

// Whether a step from one patch accounts for the count at another.
fn leads_to(walker: Walker, steps: [Steps], from: PatchIndex, to: PatchIndex) -> Bool {
  steps[from] + toll(walker, to) == steps[to] and is_open(walker, from, to)
}

// Where a walk from the start ends, and how many steps it takes. It's none if it's blocked.
spec fn walked(routes: Routes, moves: [Facing]) -> (PatchIndex, Int)? {
  last = moves.last() else return (routes.start, 0)
  (from, steps) = try walked(routes, moves[..moves.size - 1])
  to = try neighbor(from, last)
  if is_open(routes.walker, from, to) { (to, steps + toll(routes.walker, to)) } else { none }
}

// No walk within the limit, however it winds, gets anywhere in fewer steps than the search found.
pub proof fn no_walk_is_shorter(routes: Routes, moves: [Facing]) {
  claim if walked(routes, moves) is some((end, steps)) and steps <= routes.limit {
    routes.steps[end] <= steps
  }

  if moves.size > 0 { no_walk_is_shorter(routes, moves[..moves.size - 1]) }
}
