// How an animal picks its next stand: by the most reachable food per step walked.
import ./hex { Facing, Spot }
import ./routes {
  Limit, Routes, can_walk, end_of, no_walk_is_shorter, out_of_range, routes_from, steps_along,
}
import ./species { Species }
import ./stride { Walker }
import ./sweep { Stand, reachable_food }
import ./valley { PatchIndex, Valley, index_of, patch_count, spot_of }

// Taking up a stand is a step for each foot, even if the animal only turns round.
pub const settling_steps = 4

pub data Choice { stand: Stand, food: Int, steps: Int } where food > 0 and steps > 0

// The fractions are compared by cross-multiplying, so that nothing is rounded.
fn Choice.beats(self, other: Choice) -> Bool { @food * other.steps > other.food * @steps }

// This is none for a stand that's out of range, or has no food.
fn appraise(
  valley: Valley,
  species: Species,
  routes: Routes,
  index: PatchIndex,
  facing: Facing,
) -> Choice? {
  spec here = Stand { at: spot_of(index), facing }
  claim (result is none)
    == (routes.steps[index] > routes.limit or reachable_food(valley, species, here) <= 0)
  claim if result is some(choice) {
    choice.stand == here and is_honest(valley, species, routes, choice)
  }

  if routes.steps[index] > routes.limit { return none }
  stand = Stand { at: spot_of(index), facing }
  food = reachable_food(valley, species, stand)
  if food > 0 {
    Choice { stand, food, steps: routes.steps[index] + settling_steps }
  } else {
    none
  }
}

spec fn is_no_better(choice: Choice?, best: Choice?) -> Bool {
  if choice is some(a) { best is some(b) and a.food * b.steps <= b.food * a.steps } else { true }
}

// Of stands that are equally good, the one that's furthest north and then west is picked.
fn best_stand(valley: Valley, species: Species, routes: Routes) -> Choice? {
  // No stand in range gives more food per step, and there's only no pick if none has any food.
  claim every index in 0..patch_count {
    every facing: Facing {
      is_no_better(appraise(valley, species, routes, index, facing), result)
    }
  }

  // An animal is never sent after food that isn't there, or further than it will walk.
  claim if result is some(choice) { is_honest(valley, species, routes, choice) }

  var best: Choice? = none
  for index in 0..patch_count {
    for facing in Facing.all {
      best = better_of(best, appraise(valley, species, routes, index, facing))
    }
  }

  best
}

spec fn is_honest(valley: Valley, species: Species, routes: Routes, choice: Choice) -> Bool {
  index_of(choice.stand.at) is some(index)
    and choice.food == reachable_food(valley, species, choice.stand)
    and choice.steps == routes.steps[index] + settling_steps
    and routes.steps[index] <= routes.limit
}

fn better_of(best: Choice?, other: Choice?) -> Choice? {
  claim result == best or result == other
  claim is_no_better(other, result)
  claim every choice: Choice? {
    if is_no_better(choice, best) { is_no_better(choice, result) }
  }

  (some(a), some(b)) = (best, other) else return if best is none { other } else { best }
  if b.beats(a) { b } else { a }
}

// A stand that an animal has picked, and what's left of its way there.
pub data Trip { choice: Choice, way: List<Spot> }

// The rule for picking a stand. It speaks only of walks and food, and not of how they're searched.
pub spec fn is_best_pick(walker: Walker, stamina: Int, pick: Trip?) -> Bool {
  (if pick is some(trip) { is_real(walker, stamina, trip) }) and every way: List<Spot> {
    every facing: Facing { not is_better(walker, stamina, way, facing, pick?.choice) }
  }
}

// The way can be walked within the stamina and ends at the stand, and both figures are right.
spec fn is_real(walker: Walker, stamina: Int, trip: Trip) -> Bool {
  can_walk(walker, trip.way)
    and end_of(walker.body.at, trip.way) == trip.choice.stand.at
    and trip.choice.steps == steps_along(walker.valley, trip.way) + settling_steps
    and trip.choice.steps <= stamina
    and trip.choice.food == reachable_food(walker.valley, walker.body.species, trip.choice.stand)
}

// Whether this walk would give more food per step than the pick. Any food is better than no pick.
spec fn is_better(
  walker: Walker,
  stamina: Int,
  way: [Spot],
  facing: Facing,
  pick: Choice?,
) -> Bool {
  steps = steps_along(walker.valley, way) + settling_steps
  if steps > stamina or not can_walk(walker, way) { return false }
  stand = Stand { at: end_of(walker.body.at, way), facing }
  food = reachable_food(walker.valley, walker.body.species, stand)
  if pick is some(choice) { food * choice.steps > choice.food * steps } else { food > 0 }
}

pub fn plan_trip(walker: Walker, stamina: Int) -> Trip? {
  require stamina < out_of_range
  claim is_best_pick(walker, stamina, result)

  routes = routes_from(walker, try Limit.of(stamina - settling_steps))
  best = best_stand(walker.valley, walker.body.species, routes)
  prove every way: List<Spot> {
    every facing: Facing { not is_better(walker, stamina, way, facing, best) }
  } by {
    no_walk_is_better(routes, way, facing, best)
  }

  choice = try best
  Trip { choice, way: routes.way_to(choice.stand.at) }
}

// A walk's stand was appraised with as few steps as the walk takes, or fewer.
proof fn no_walk_is_better(routes: Routes, way: [Spot], facing: Facing, best: Choice?) {
  spec walker = routes.walker

  require every index in 0..patch_count {
    is_no_better(appraise(walker.valley, walker.body.species, routes, index, facing), best)
  }

  claim not is_better(walker, routes.limit + settling_steps, way, facing, best)

  steps = steps_along(walker.valley, way)
  if can_walk(walker, way) and steps <= routes.limit {
    no_walk_is_shorter(routes, way)
    if index_of(end_of(walker.body.at, way)) is some(end) {
      if best is some(choice) {
        // The same food in more steps is no better.
        mul_monotonic(routes.steps[end] + settling_steps, steps + settling_steps, choice.food)
      }
    }
  }
}
