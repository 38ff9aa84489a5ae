// How an animal picks its next stand: by the most reachable food per step walked.
import ./body { Body }
import ./hex { Facing, Spot }
import ./routes { Limit, Routes, routes_from }
import ./species { Species }
import ./stride { Walker }
import ./sweep { Stand, reachable_food }
import ./valley { PatchIndex, Valley, index_of, patch_count, spot_of }

// Taking up a stand is a step for each foot, even if the animal only turns round.
pub const settling_steps = 4

pub data Choice { stand: Stand, food: Int, steps: Int } where food > 0 and steps > 0

// The fractions are compared by cross-multiplying, so that nothing is rounded.
fn Choice.beats(self, other: Choice) -> Bool { @food * other.steps > other.food * @steps }

// This is none for a stand that's out of range, or has no food.
fn appraise(
  valley: Valley,
  species: Species,
  routes: Routes,
  index: PatchIndex,
  facing: Facing,
) -> Choice? {
  spec here = Stand { at: spot_of(index), facing }
  claim (result is none)
    == (routes.steps[index] > routes.limit or reachable_food(valley, species, here) <= 0)
  claim if result is some(choice) {
    choice.stand == here and is_honest(valley, species, routes, choice)
  }

  if routes.steps[index] > routes.limit { return none }
  stand = Stand { at: spot_of(index), facing }
  food = reachable_food(valley, species, stand)
  if food > 0 {
    Choice { stand, food, steps: routes.steps[index] + settling_steps }
  } else {
    none
  }
}

spec fn is_no_better(choice: Choice?, best: Choice?) -> Bool {
  if choice is some(a) { best is some(b) and a.food * b.steps <= b.food * a.steps } else { true }
}

// Of stands that are equally good, the one that's furthest north and then west is picked.
fn best_stand(valley: Valley, species: Species, routes: Routes) -> Choice? {
  // No stand in range gives more food per step, and there's only no pick if none has any food.
  claim every index in 0..patch_count {
    every facing: Facing {
      is_no_better(appraise(valley, species, routes, index, facing), result)
    }
  }

  // An animal is never sent after food that isn't there, or further than it will walk.
  claim if result is some(choice) { is_honest(valley, species, routes, choice) }

  var best: Choice? = none
  for index in 0..patch_count {
    for facing in Facing.all {
      best = better_of(best, appraise(valley, species, routes, index, facing))
    }
  }

  best
}

spec fn is_honest(valley: Valley, species: Species, routes: Routes, choice: Choice) -> Bool {
  index_of(choice.stand.at) is some(index)
    and choice.food == reachable_food(valley, species, choice.stand)
    and choice.steps == routes.steps[index] + settling_steps
    and routes.steps[index] <= routes.limit
}

fn better_of(best: Choice?, other: Choice?) -> Choice? {
  claim result == best or result == other
  claim is_no_better(other, result)
  claim every choice: Choice? {
    if is_no_better(choice, best) { is_no_better(choice, result) }
  }

  (some(a), some(b)) = (best, other) else return if best is none { other } else { best }
  if b.beats(a) { b } else { a }
}

// A stand that an animal has picked, and what's left of its way there.
pub data Trip { choice: Choice, way: List<Spot> }

pub fn plan_trip(valley: Valley, body: Body, others: [Body], stamina: Int) -> Trip? {
  routes = routes_from(Walker { valley, body, others }, try Limit.of(stamina - settling_steps))
  choice = try best_stand(valley, body.species, routes)
  Trip { choice, way: routes.way_to(choice.stand.at) }
}
