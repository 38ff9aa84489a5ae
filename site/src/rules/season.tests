import random
import ./hex { Spot, spot_at }
import ./scenes {
  all_at_once, cluttered_valley, east_of_middle, middle, valley_with, walled_valley,
}
import ./species { Species }
import ./sweep { arc }
import ./valley { Plant, whole }

fn played(valley: Valley, herd: [Body]) -> Season {
  var season = all_at_once(valley, herd)
  season.finish()
  season
}

fn grove(tiers: [(Int, Plant)]) -> Valley {
  valley_with(tiers.flat_map(((meters, plant)) => {
    arc(:east, meters, meters).map(offset => (middle.plus(offset), whole(plant)))
  }))
}

test "in a bare valley nobody takes a step" {
  season = played(Valley(), [Body { species: :diplodocus, at: middle }])
  expect season.animals[0].steps == 0 and season.animals[0].activity is :stuck
}

test "one stand in a tiered grove is enough to fill a large animal" {
  valley = grove([(3, :fern), (4, :fern), (5, :fern), (6, :tree_fern), (7, :conifer)])

  (species, mouthfuls) = each((Species.diplodocus, 60), (Species.brachiosaurus, 70))
  season = played(valley, [Body { species, at: middle }])
  expect season.browsing.eaten == [mouthfuls] and season.animals[0].steps == 4
}

test "an animal stops when it's full" {
  var meadow = Valley()
  for edit patch in meadow.patches { patch.cover = whole(:fern) }
  season = played(meadow, [Body { species: :europasaurus, at: middle }])
  expect season.browsing.eaten == [30] and season.animals[0].activity is :full
}

test "an animal that walks on through its own crescent tramples the ferns that it cropped" {
  valley = valley_with([(east_of_middle(2), whole(:fern)), (east_of_middle(9), whole(:fern))])
  season = played(valley, [Body { species: :europasaurus, at: middle }])
  expect season.browsing.eaten == [2] and season.animals[0].steps == 4 + 5 * 2 + 4
  expect season.animals[0].trampled == [east_of_middle(2)]
}

test "an animal that finds a gap stopped up goes through once it's clear" {
  var valley = walled_valley(1)
  for row in 0..36 {
    valley.set_cover(Spot { q: middle.q + 9, r: row }, whole(:fern))
  }

  herd = [east_of_middle(-3), middle].map(at => Body { species: :europasaurus, at })
  var season = all_at_once(valley, herd)
  season.advance()
  expect season.animals[0].activity is :stuck
  season.finish()
  expect season.browsing.eaten[0] > 0
}

test "an animal stops walking to food that another has eaten" {
  valley = valley_with([(east_of_middle(3), whole(:fern))])
  season =
    played(valley, [middle, east_of_middle(20)].map(at => Body { species: :europasaurus, at }))
  expect season.browsing.eaten == [1, 0]
  expect season.animals[1].steps == 4 and season.animals[1].stands.is_empty()
}

test "an animal waits behind one that's wading out of its way, and keeps its pick" {
  var valley =
    valley_with([(east_of_middle(7), whole(:fern)), (east_of_middle(8), whole(:conifer))])
  for edit patch in valley.patches { patch.ground = :marsh }
  leader = Body { species: :europasaurus, at: east_of_middle(2) }
  var season = all_at_once(valley, [leader, Body { species: :brachiosaurus, at: middle }])

  // The follower picks a beat late, once the leader has set off.
  season.animals[1].busy = 1
  for _ in 0..2 { season.advance() }
  picked = copy season.animals[1].activity
  for _ in 0..3 {
    season.advance()
    expect season.browsing.bodies[1].at == middle and season.animals[1].activity == picked
  }

  season.advance()
  expect season.browsing.bodies[1].at == east_of_middle(1) and season.animals[1].steps == 4
}

test "a crowd that feeds at once keeps every rule on every beat" {
  valley = cluttered_valley(each(0..3))
  crowd = List.filled_by(9, i => Body {
    species: Species.all[i % 3],
    at: spot_at(16 + i / 3 * 3, 12 + i % 3 * 4),
  })

  var season = all_at_once(valley, crowd.filter(body => body.fits(valley)))
  while not season.is_over {
    before = copy season.browsing.bodies
    season.advance()
    expect season.browsing.eaten.sum() + season.browsing.valley.food() == valley.food()
    for who, body in season.browsing.bodies {
      expect body.at.distance_squared(before[who].at) <= 1
      expect body.fits(valley) and season.browsing.others(who).all(it => not body.overlaps(it))
    }
  }

  for who, animal in season.animals {
    species = season.browsing.bodies[who].species
    walked = animal.trail.sum(print => valley.ground(print.at).steps)
    expect animal.steps == walked + 4 * animal.stands.size and animal.steps <= species.stamina
    expect 0 < season.browsing.eaten[who] <= species.appetite
  }
}

// Nothing proves that a season ends, and Skip would hang the page if it didn't.
test "a jostling crowd never jams, and its season ends" (seed: u16) {
  set_time_limit(120s)

  // A pen in one corner keeps the crowd close, and its searches short.
  var valley = cluttered_valley(seed)
  for along in 0..=14 {
    valley.set_cover(spot_at(along, 14), :boulder)
    valley.set_cover(spot_at(14, along), :boulder)
  }

  var rng = random.new(seed), huddle = Browsing(valley)
  for _ in 0..12 {
    at = spot_at(1 + rng.below(7), 1 + rng.below(7))
    _ = huddle.admit(Body { species: Species.all[rng.below(3)], at })
  }

  var season = all_at_once(valley, huddle.bodies), idle_beats = 0
  while not season.is_over {
    before = effort(season)
    season.advance()
    idle_beats = if effort(season) > before { 0 } else { idle_beats + 1 }
    expect idle_beats <= 2 * patience
  }
}

fn effort(season: Season) -> Int {
  season.browsing.eaten.sum() + season.animals.sum(animal => animal.steps)
}
