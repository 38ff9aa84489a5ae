// One season's feeding, a beat at a time. In a beat, each animal takes a step or a mouthful.
import ./body { Body }
import ./browsing { Browsing }
import ./hex { Facing, Spot }
import ./stands { Trip, plan_trip, settling_steps }
import ./stride { Walker }
import ./sweep { Stand, reachable_food }
import ./valley { Valley }

// An animal that found no stand looks again after this many beats, as others may have moved away.
const patience = 8

pub type Activity = choosing | walking(Trip) | feeding(last_bite: Spot?) | stuck | full

pub data Animal {
  facing: Facing = :east,
  activity: Activity = :choosing,
  steps: Int = 0,
  // A move takes as many beats as it has steps, and this many of those are still to come.
  busy: Int = 0,
  trail: List<Stand> = [],
  stands: List<Stand> = [],
}

pub type Season {
  pub readonly browsing: Browsing,
  pub readonly animals: List<Animal> = [],
  pub readonly trampled: List<Spot> = [],
  pub readonly beat: Int = 0,
  pub readonly is_over: Bool = false,
}
  // From its first beat to its last, a season keeps one account of food.
  claim every method { @browsing.follows(old @browsing) }

pub fn Season.new(valley: Valley, herd: [Body]) -> Season {
  claim result.browsing.valley == valley and result.browsing.bodies == herd
  claim every mouthfuls in result.browsing.eaten { mouthfuls == 0 }

  var season = Season { browsing: Browsing(valley) }
  for who, body in herd {
    invariant season.browsing.valley == valley and season.browsing.bodies == herd[..who]
    invariant every mouthfuls in season.browsing.eaten { mouthfuls == 0 }

    if not season.browsing.admit(body) { panic("an animal has no room to start") }
    season.animals.push(Animal {})
  }

  season
}

pub fn Season.advance(edit self) {
  if @is_over { return }
  is_second_look = @beat % patience == 0
  was_at_rest = @is_at_rest()
  for who in 0..@animals.size {
    if is_second_look and @animals[who].activity is :stuck { @animals[who].activity = :choosing }
    @act(who)
  }

  @is_over = is_second_look and was_at_rest and @is_at_rest()
  @beat += 1
}

pub fn Season.finish(edit self) {
  while not @is_over { @advance() }
}

fn Season.is_at_rest(self) -> Bool { @animals.all(animal => animal.activity is :stuck | :full) }

fn Season.act(edit self, who: Int) {
  if @animals[who].busy > 0 {
    @animals[who].busy -= 1
    return
  }

  @browsing.finish_step(who)
  next = match copy @animals[who].activity {
    :choosing => @choose(who)
    :walking(trip) => @walk(who, trip)
    :feeding(_) => @feed(who)
    :stuck | :full => return
  }

  @animals[who].activity = next
}

fn Season.choose(self, who: Int) -> Activity {
  (body, others) = (@browsing.bodies[who], @browsing.others(who))
  stamina = body.species.stamina - @animals[who].steps
  trip = plan_trip(Walker { valley: @browsing.valley, body, others }, stamina) else return :stuck
  :walking(trip)
}

// An animal picks again if another gets in its way, or eats over half of what it was going for. It
// waits for one that's already stepping out of its way.
fn Season.walk(edit self, who: Int, take trip: Trip) -> Activity {
  (body, others) = (@browsing.bodies[who], @browsing.others(who))
  food_left = reachable_food(@browsing.valley, body.species, trip.choice.stand)
  if 2 * food_left < trip.choice.food { return :choosing }

  next = trip.way.last() else return @settle(who, trip.choice.stand)
  walker = Walker { valley: @browsing.valley, body, others }
  if not walker.can_step(body.at, next) { return :choosing }

  facing = body.at.facing_to(next)
  trampled = @browsing.step(who, facing) else return :walking(trip)
  _ = trip.way.pop()
  @trampled.append(trampled)
  @animals[who].trail.push(Stand { at: next, facing })
  @animals[who].take_steps(@browsing.valley.ground(next).steps, facing)
  :walking(trip)
}

fn Season.settle(edit self, who: Int, stand: Stand) -> Activity {
  @animals[who].stands.push(stand)
  @animals[who].take_steps(settling_steps, stand.facing)
  :feeding(none)
}

fn Season.feed(edit self, who: Int) -> Activity {
  bitten = @browsing.bite(who, @animals[who].facing) else return :choosing
  is_full = @browsing.eaten[who] >= @browsing.bodies[who].species.appetite
  if is_full { :full } else { :feeding(bitten) }
}

fn Animal.take_steps(edit self, steps: Int, facing: Facing) {
  @facing = facing
  @steps += steps
  @busy = steps - 1
}
