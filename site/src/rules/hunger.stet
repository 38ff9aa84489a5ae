// Why an animal ended a season hungry.
import ./hex { Facing, Spot }
import ./routes { can_walk, end_of }
import ./season { Season }
import ./stride { Walker }
import ./sweep { Stand, reachable_food }

pub type Hunger = out_of_steps | no_way_to_food

// This is none for an animal that's full.
pub fn why_hungry(season: Season, who: Int) -> Hunger? {
  require 0 <= who < season.animals.size
  spec herd = season.browsing
  claim (result is none) == (herd.eaten[who] == herd.bodies[who].species.appetite)
  claim if result is some(hunger) {
    (hunger is :out_of_steps) == could_walk_to_food(Walker {
      valley: herd.valley,
      body: herd.bodies[who],
      others: herd.others(who),
    })
  }

  if season.animals[who].activity is :full { return none }
  (body, others) = (season.browsing.bodies[who], season.browsing.others(who))
  walker = Walker { valley: season.browsing.valley, body, others }
  if finds_food(walker) { :out_of_steps } else { :no_way_to_food }
}

// Some walk, however long, ends at a stand that has food for this animal.
spec fn could_walk_to_food(walker: Walker) -> Bool {
  any way: List<Spot> {
    can_walk(walker, way) and is_by_food(walker, end_of(walker.body.at, way))
  }
}

fn is_by_food(walker: Walker, at: Spot) -> Bool {
  Facing.all.any(
    facing => reachable_food(walker.valley, walker.body.species, Stand { at, facing }) > 0
  )
}

// The search for routes has a limit, which a maze could pass. This one counts no steps, so has
// none.
fn finds_food(walker: Walker) -> Bool {
  claim result == could_walk_to_food(walker)

  var found = Set.of([walker.body.at]), unexplored: List<Spot> = [walker.body.at]
  while unexplored.pop() is some(from) {
    if is_by_food(walker, from) { return true }
    for facing in Facing.all {
      to = from.next(facing)
      if not found.has(to) and walker.can_step(from, to) {
        found.add(to)
        unexplored.push(to)
      }
    }
  }

  false
}
