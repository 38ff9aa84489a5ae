// Where a body can walk to, and in how few steps.
import ./hex { Facing, Spot }
import ./stride { Walker }
import ./valley { PatchIndex, Valley, index_of, patch_count, spot_of }

// No animal has the stamina for as many steps as this.
pub const out_of_range = 1000

pub type Steps = Int where 0 <= it <= out_of_range
pub type Limit = Int where 0 <= it < out_of_range

// For each patch, `steps` has the fewest that reach it from `start`. That's out of range if the
// body can't get there.
pub type Routes {
  pub readonly walker: Walker,
  pub readonly start: PatchIndex,
  pub readonly limit: Limit,
  pub readonly steps: List<Steps>,
} where steps.size == patch_count
  claim spot_of(@start) == @walker.body.at and @steps[@start] == 0
  // No count is too high.
  claim every from in 0..patch_count {
    if @steps[from] < @limit { has_no_shortcut(@walker, @steps, from) }
  }
  // No count is too low, or is for a patch that can't be reached.
  claim every to in 0..patch_count { is_earned(@walker, @steps, @start, to, @limit) }

// A way lists the patches to walk onto. The first one comes last, ready to be popped.
pub spec fn can_walk(walker: Walker, way: [Spot]) -> Bool {
  is_passable(walker, way)
    and if way.size > 0 { walker.can_step(walker.body.at, way[way.size - 1]) }
}

spec fn is_passable(walker: Walker, way: [Spot]) -> Bool {
  every i in 1..way.size { walker.can_step(way[i], way[i - 1]) }
}

pub spec fn end_of(start: Spot, way: [Spot]) -> Spot { way.first() else start }

pub spec fn steps_along(valley: Valley, way: [Spot]) -> Int {
  claim result >= 0

  way.sum(spot => valley.ground(spot).steps)
}

pub fn neighbor(index: PatchIndex, facing: Facing) -> PatchIndex? {
  index_of(spot_of(index).next(facing))
}

fn is_open(walker: Walker, from: PatchIndex, to: PatchIndex) -> Bool {
  walker.can_step(spot_of(from), spot_of(to))
}

// The steps that it takes to walk onto a patch from a neighbor.
fn toll(walker: Walker, to: PatchIndex) -> Int { walker.valley.patches[to].ground.steps }

spec fn has_no_shortcut(walker: Walker, steps: [Steps], from: PatchIndex) -> Bool {
  every facing: Facing {
    if neighbor(from, facing) is some(to) and is_open(walker, from, to) {
      steps[to] <= steps[from] + toll(walker, to)
    }
  }
}

// Whether a step from one patch accounts for the count at another.
fn leads_to(walker: Walker, steps: [Steps], from: PatchIndex, to: PatchIndex) -> Bool {
  steps[from] + toll(walker, to) == steps[to] and is_open(walker, from, to)
}

// A patch that has a count got it from a neighbor, whose own count is at most `settled`.
spec fn is_earned(
  walker: Walker,
  steps: [Steps],
  start: PatchIndex,
  to: PatchIndex,
  settled: Int,
) -> Bool {
  to == start
    or steps[to] == out_of_range
    or any from in 0..patch_count { steps[from] <= settled and leads_to(walker, steps, from, to) }
}

// Finds every walk of up to `limit` steps that keeps clear of obstacles and the other bodies.
pub fn routes_from(walker: Walker, limit: Limit) -> Routes {
  claim result.walker == walker and result.limit == limit

  start = index_of(walker.body.at) else panic("a body is always in the valley")
  Routes { walker, start, limit, steps: fewest_steps(walker, start, limit) }
}

// This is Dijkstra's search. The totals are small, so it takes them in turn and needs no heap.
fn fewest_steps(walker: Walker, start: PatchIndex, limit: Limit) -> List<Steps> {
  claim result.size == patch_count and result[start] == 0
  claim every from in 0..patch_count {
    if result[from] < limit { has_no_shortcut(walker, result, from) }
  }

  claim every to in 0..patch_count { is_earned(walker, result, start, to, limit) }

  var steps: List<Steps> = List.filled(patch_count, out_of_range)
  steps[start] = 0
  for total in 0..limit {
    // Every patch that's nearer than `total` has already passed its count on to its neighbors.
    invariant every i in 0..patch_count {
      if steps[i] < total { has_no_shortcut(walker, steps, i) }
    }

    invariant every to in 0..patch_count { is_earned(walker, steps, start, to, total) }

    for from in 0..patch_count {
      // So has each patch before `from` that's just that far.
      invariant every i in 0..patch_count {
        if steps[i] < total or (steps[i] == total and i < from) {
          has_no_shortcut(walker, steps, i)
        }
      }

      if steps[from] == total { spread(walker, edit steps, from) }
    }
  }

  steps
}

fn spread(walker: Walker, edit steps: List<Steps>, from: PatchIndex) {
  require steps.size == patch_count
  claim steps.size == patch_count and has_no_shortcut(walker, steps, from)
  claim every i in 0..patch_count {
    steps[i] == (old steps)[i]
      or ((old steps)[from] < steps[i] < (old steps)[i] and leads_to(walker, steps, from, i))
  }

  for facing in Facing.all {
    to = neighbor(from, facing) else continue
    total = steps[from] + toll(walker, to)
    if total < steps[to] and is_open(walker, from, to) { steps[to] = total }
  }
}

// A shortest way to `goal`. It always finds one, so every count is that of a real walk.
pub fn Routes.way_to(self, goal: Spot) -> List<Spot> {
  proved require index_of(goal) is some(index) and @steps[index] < out_of_range
  claim never panics
  claim terminates
  claim can_walk(@walker, result) and end_of(@walker.body.at, result) == goal
  claim index_of(goal) is some(index) and steps_along(@walker.valley, result) == @steps[index]

  end = index_of(goal) else never
  var way = List<Spot>(), at = end
  while at != @start {
    invariant is_passable(@walker, way) and end_of(spot_of(at), way) == goal
    invariant if way.size > 0 { @walker.can_step(spot_of(at), way[way.size - 1]) }
    invariant steps_along(@walker.valley, way) + @steps[at] == @steps[end]
    decreases @steps[at]

    way.push(spot_of(at))
    at = @patch_before(at)
  }

  way
}

fn Routes.patch_before(self, at: PatchIndex) -> PatchIndex {
  proved require at != @start and @steps[at] < out_of_range
  claim never panics
  claim leads_to(@walker, @steps, result, at)

  prove every from in 0..patch_count {
    if leads_to(@walker, @steps, from, at) {
      any facing: Facing { neighbor(at, facing) == from }
    }
  } by {
    are_neighbors(at, from)
  }

  for facing in Facing.all {
    if neighbor(at, facing) is some(from) and leads_to(@walker, @steps, from, at) { return from }
  }

  never
}

proof fn are_neighbors(a: PatchIndex, b: PatchIndex) {
  require spot_of(a).distance_squared(spot_of(b)) == 1
  claim any facing: Facing { neighbor(a, facing) == b }

  prove neighbor(a, spot_of(a).facing_to(spot_of(b))) == b
}

// No walk within the limit, however it winds, gets anywhere in fewer steps than the search found.
pub proof fn no_walk_is_shorter(routes: Routes, way: [Spot]) {
  spec steps = steps_along(routes.walker.valley, way)

  require can_walk(routes.walker, way) and steps <= routes.limit

  claim index_of(end_of(routes.walker.body.at, way)) is some(end) and routes.steps[end] <= steps

  if way.size > 0 {
    no_walk_is_shorter(routes, way[1..])
    before = end_of(routes.walker.body.at, way[1..])
    if index_of(before) is some(from) and index_of(way[0]) is some(to) { are_neighbors(from, to) }
  }
}

pub proof fn wear_changes_no_steps(earlier: Valley, later: Valley, way: [Spot]) {
  require later.is_worn_from(earlier)
  claim steps_along(later, way) == steps_along(earlier, way)
}
