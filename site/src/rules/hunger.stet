// Why an animal ended a season hungry.
import ./hex { Facing, Spot }
import ./routes { can_walk, end_of }
import ./season { Season }
import ./stride { Walker }
import ./sweep { Stand, reachable_food }

pub type Hunger = out_of_steps | no_way_to_food

// This is none for an animal that's full.
pub fn why_hungry(season: Season, who: Int) -> Hunger? {
  require 0 <= who < season.animals.size
  spec herd = season.browsing
  claim (result is none) == (herd.eaten[who] == herd.bodies[who].species.appetite)
  claim if result is some(hunger) {
    (hunger is :out_of_steps) == could_walk_to_food(Walker {
      valley: herd.valley,
      body: herd.bodies[who],
      others: herd.others(who),
    })
  }

  if season.animals[who].activity is :full { return none }
  (body, others) = (season.browsing.bodies[who], season.browsing.others(who))
  walker = Walker { valley: season.browsing.valley, body, others }
  if finds_food(walker) { :out_of_steps } else { :no_way_to_food }
}

// Unlike a list in the program, this can be of any length.
spec data Walk { way: List<Spot> }

// Some walk, however long, ends at a stand that has food for this animal.
spec fn could_walk_to_food(walker: Walker) -> Bool {
  any walk: Walk {
    can_walk(walker, walk.way) and is_by_food(walker, end_of(walker.body.at, walk.way))
  }
}

fn is_by_food(walker: Walker, at: Spot) -> Bool {
  Facing.all.any(
    facing => reachable_food(walker.valley, walker.body.species, Stand { at, facing }) > 0
  )
}

// The search for routes has a limit, which a maze could pass. This one counts no steps, so has
// none.
fn finds_food(walker: Walker) -> Bool {
  claim result == could_walk_to_food(walker)

  var found = Set.of([walker.body.at]), unexplored: List<Spot> = [walker.body.at]
  proof has_way_to_end(walker, Walk { way: [] })
  while not unexplored.is_empty() {
    invariant found.has(walker.body.at)
    invariant every spot in unexplored { has_way_to(walker, spot) }
    invariant every spot in found { unexplored.has(spot) or is_explored(walker, found, spot) }

    from = unexplored.pop() else never
    if is_by_food(walker, from) { return true }
    nearby = steps_from(walker, from)
    for done, to in nearby {
      invariant every spot in nearby[..done] { found.has(spot) }
      invariant every spot in found {
        spot == from or unexplored.has(spot) or is_explored(walker, found, spot)
      }

      if not found.has(to) {
        proof way_goes_on(walker, from, to)
        found.add(to)
        unexplored.push(to)
      }
    }
  }

  prove every walk: Walk {
    if can_walk(walker, walk.way) { found.has(end_of(walker.body.at, walk.way)) }
  } by {
    walks_stay_within(walker, found, walk.way)
  }

  false
}

fn steps_from(walker: Walker, from: Spot) -> List<Spot> {
  claim every to: Spot { result.has(to) == walker.can_step(from, to) }

  nearby = Facing.all.map(facing => from.next(facing))
  prove every to: Spot {
    if from.distance_squared(to) == 1 { nearby.has(to) }
  } by {
    if from.distance_squared(to) == 1 { prove nearby[Int(from.facing_to(to))] == to }
  }

  nearby.filter(to => walker.can_step(from, to))
}

spec fn has_way_to(walker: Walker, spot: Spot) -> Bool {
  any walk: Walk {
    can_walk(walker, walk.way) and end_of(walker.body.at, walk.way) == spot
  }
}

// There's no food here, and every patch that's a step away has been found.
spec fn is_explored(walker: Walker, found: Set<Spot>, spot: Spot) -> Bool {
  not is_by_food(walker, spot) and every to: Spot {
    if walker.can_step(spot, to) { found.has(to) }
  }
}

proof fn way_goes_on(walker: Walker, from: Spot, to: Spot) {
  require has_way_to(walker, from) and walker.can_step(from, to)
  claim has_way_to(walker, to)

  prove every walk: Walk {
    if can_walk(walker, walk.way) and end_of(walker.body.at, walk.way) == from {
      has_way_to(walker, to)
    }
  } by {
    has_way_to_end(walker, Walk { way: [to] + walk.way })
  }
}

proof fn has_way_to_end(walker: Walker, walk: Walk) {
  require can_walk(walker, walk.way)
  claim has_way_to(walker, end_of(walker.body.at, walk.way))
}

proof fn walks_stay_within(walker: Walker, found: Set<Spot>, way: [Spot]) {
  require found.has(walker.body.at) and every spot in found { is_explored(walker, found, spot) }
  claim if can_walk(walker, way) { found.has(end_of(walker.body.at, way)) }

  if way.size > 0 { walks_stay_within(walker, found, way[1..]) }
}
