// What one animal does with its turn: it picks a stand, walks to it, settles there and feeds.
import ./body { Body }
import ./browsing { Browsing }
import ./hex { Facing, Spot }
import ./routes { end_of, steps_along, wear_changes_no_steps }
import ./stands { Trip, is_best_pick, plan_trip, settling_steps }
import ./stride { Walker }
import ./sweep { Stand, can_bite, crescent, reachable_food }
import ./valley { Valley }

pub type Activity = waiting | choosing | walking(Trip) | feeding(last_bite: Spot?) | stuck | full

pub data Animal {
  facing: Facing = :east,
  activity: Activity = :choosing,
  steps: Int = 0,
  // This many of its steps went toward picks that it then gave up.
  wasted: Int = 0,
  steps_at_pick: Int = 0,
  // A move takes as many beats as it has steps, and this many of those are still to come.
  busy: Int = 0,
  trail: List<Stand> = [],
  stands: List<Stand> = [],
  trampled: List<Spot> = [],
}

// An animal never walks past its stamina, or eats past its appetite. One that's walking has a way
// to its pick and the steps left to settle there, and one that's feeding is at its latest stand.
// One that's waiting for its wave has taken no step and no mouthful.
pub spec fn Animal.is_on_course(self, valley: Valley, body: Body, eaten: Int) -> Bool {
  0 <= @steps <= body.species.stamina
    and 0 <= eaten <= body.species.appetite
    and (@activity is :full) == (eaten == body.species.appetite)
    and match @activity {
      :walking(trip) => end_of(body.at, trip.way) == trip.choice.stand.at
        and @steps_on_settling(valley, trip) <= body.species.stamina
      :feeding(_) => @stands.last() == Stand { at: body.at, facing: @facing }
      :waiting => @steps == 0 and eaten == 0 and @busy <= 0
      :choosing | :stuck | :full => @busy <= 0
    }
}

spec fn Animal.steps_on_settling(self, valley: Valley, trip: Trip) -> Int {
  @steps + steps_along(valley, trip.way) + settling_steps
}

// In one turn a body moves a meter at most, and its count of steps grows by just what that takes.
pub spec fn Animal.has_counted(
  self,
  earlier: Animal,
  valley: Valley,
  from: Spot,
  to: Spot,
) -> Bool {
  if from != to {
    from.distance_squared(to) == 1 and @steps == earlier.steps + valley.ground(to).steps
  } else if earlier.activity is :walking(_) and @activity is :feeding(_) {
    @steps == earlier.steps + settling_steps
  } else {
    @steps == earlier.steps
  }
}

// The pick is the best for this animal's place, the steps that it has left, the other bodies and
// the food that remains. It's stuck only if no walk within those steps leads to any food.
pub spec fn has_picked_best(browsing: Browsing, who: Int, animal: Animal) -> Bool {
  require 0 <= who < browsing.bodies.size

  (body, others) = (browsing.bodies[who], browsing.others(who))
  walker = Walker { valley: browsing.valley, body, others }
  match animal.activity {
    :walking(trip) => is_best_pick(walker, body.species.stamina - animal.steps, trip)
    :stuck => is_best_pick(walker, body.species.stamina - animal.steps, none)
    :waiting | :choosing | :feeding(_) | :full => false
  }
}

pub fn Animal.act(edit self, edit browsing: Browsing, who: Int) {
  require 0 <= who < browsing.bodies.size
  proved require @is_on_course(browsing.valley, browsing.bodies[who], browsing.eaten[who])
  claim browsing.follows(old browsing)
  claim @is_on_course(browsing.valley, browsing.bodies[who], browsing.eaten[who])
  claim every other in 0..browsing.bodies.size {
    other == who
      or (browsing.bodies[other] == (old browsing).bodies[other]
        and browsing.eaten[other] == (old browsing).eaten[other])
  }

  // An animal that's ready to choose does so, and there's no other way to get a pick or change it.
  claim if old @activity is :choosing and old @busy <= 0 {
    has_picked_best(browsing, who, self)
  } else {
    match @activity {
      :walking(trip) => old @activity is :walking(earlier)
        and trip.choice == earlier.choice
        and @steps_on_settling(browsing.valley, trip)
          == (old self).steps_on_settling(old browsing.valley, earlier)
      :feeding(_) => old @activity is :feeding(_)
        or (old @activity is :walking(trip) and @stands.last() == trip.choice.stand)
      :stuck => old @activity is :stuck
      :waiting | :choosing | :full => true
    }
  }

  claim (@activity is :waiting) == (old @activity is :waiting)

  // No meter is free, even on a walk that it gives up, and it settles in the steps that it counted.
  spec body = old browsing.bodies[who]
  claim @has_counted(old self, old browsing.valley, body.at, browsing.bodies[who].at)
  claim if old @activity is :walking(trip) and @activity is :feeding(_) {
    @steps == (old self).steps_on_settling(old browsing.valley, trip)
  }

  // Steps are wasted only when a pick is given up, and then all that were taken since it was made.
  claim @steps_at_pick == if old @activity is :choosing { @steps } else { old @steps_at_pick }
  claim if old @activity is :walking(_) and @activity is :choosing {
    @wasted == old @wasted + @steps - @steps_at_pick
  } else {
    @wasted == old @wasted
  }

  // It takes a mouthful at most, from the stand that it settled at, and stays while there's more.
  spec here = Stand { at: body.at, facing: old @facing }
  claim browsing.eaten[who] <= old browsing.eaten[who] + 1
  claim every spot: Spot {
    browsing.valley.cover(spot).food() == (old browsing).valley.cover(spot).food()
      or can_bite(old browsing.valley, body.species, here, spot.minus(body.at))
  }

  claim if old @activity is :feeding(_) and @activity is :choosing {
    every offset in crescent(body.species, here.facing) {
      not can_bite(browsing.valley, body.species, here, offset)
    }
  }

  // It only moves while it's walking, and only eats while it's feeding.
  claim old @activity is :walking(_) or browsing.bodies == old browsing.bodies
  claim old @activity is :feeding(_) or browsing.eaten == old browsing.eaten
  claim old @activity is :walking(_) | :feeding(_) or browsing.valley == old browsing.valley

  if @busy > 0 {
    @busy -= 1
    return
  }

  browsing.finish_step(who)
  match copy @activity {
    :choosing => @choose(browsing, who)
    :walking(trip) => @walk(edit browsing, who, trip)
    :feeding(_) => @feed(edit browsing, who)
    :waiting | :stuck | :full => {}
  }
}

fn Animal.choose(edit self, browsing: Browsing, who: Int) {
  require 0 <= who < browsing.bodies.size
  proved require @activity is :choosing
    and @is_on_course(browsing.valley, browsing.bodies[who], browsing.eaten[who])
  claim has_picked_best(browsing, who, self)
  claim @is_on_course(browsing.valley, browsing.bodies[who], browsing.eaten[who])

  (body, others) = (browsing.bodies[who], browsing.others(who))
  pick = plan_trip(Walker { valley: browsing.valley, body, others }, body.species.stamina - @steps)
  @steps_at_pick = @steps
  @activity = if pick is some(trip) { :walking(trip) } else { :stuck }
}

// An animal picks again if another gets in its way, or eats over half of what it was going for. It
// waits for one that's already stepping out of its way.
fn Animal.walk(edit self, edit browsing: Browsing, who: Int, take trip: Trip) {
  (body, others) = (browsing.bodies[who], browsing.others(who))
  walker = Walker { valley: browsing.valley, body, others }
  is_blocked = trip.way.last() is some(ahead) and not walker.can_step(body.at, ahead)
  food_left = reachable_food(browsing.valley, body.species, trip.choice.stand)
  if is_blocked or 2 * food_left < trip.choice.food {
    @wasted += @steps - @steps_at_pick
    @activity = :choosing
    return
  }

  next = trip.way.pop() else {
    @settle(trip.choice.stand)
    return
  }

  facing = body.at.facing_to(next)
  trampled = browsing.step(who, facing) else return
  proof wear_changes_no_steps(old browsing.valley, browsing.valley, trip.way)
  @trail.push(Stand { at: next, facing })
  @trampled.append(trampled)
  @take_steps(browsing.valley.ground(next).steps, facing)
  @activity = :walking(trip)
}

fn Animal.settle(edit self, stand: Stand) {
  @stands.push(stand)
  @take_steps(settling_steps, stand.facing)
  @activity = :feeding(none)
}

fn Animal.feed(edit self, edit browsing: Browsing, who: Int) {
  bitten = browsing.bite(who, @facing)
  is_full = browsing.eaten[who] >= browsing.bodies[who].species.appetite
  @activity = if bitten is none { :choosing } else if is_full { :full } else { :feeding(bitten) }
}

fn Animal.take_steps(edit self, steps: Int, facing: Facing) {
  @facing = facing
  @steps += steps
  @busy = steps - 1
}
