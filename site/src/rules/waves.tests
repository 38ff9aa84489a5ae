// Whole seasons in which the herd sets out in waves.
import json
import ./game { Game, first_valley, read_game, report_on, seeds_earned, counted_steps }
import ./herd { Wave }
import ./scenes {
  fenced_game, in_waves, season_of, second_season, shuffled_game, starved_game, steps_of,
}
import ./season { Season }
import ./stands { plan_trip }
import ./stride { Walker }

fn advance_to(edit season: Season, wave: Wave) {
  while season.wave < wave { season.advance() }
}

// A valley's seed, and then the beats, mouthfuls, steps and trampled seedlings of its first season,
// as they were recorded before there were waves.
const recorded: List<(Int, Int, List<Int>, List<Int>, Int)> = [
  (4, 137, [30, 60, 70], [64, 60, 15], 12),
  (1, 177, [6, 60, 68, 60, 22, 26], [75, 99, 72, 93, 79, 110], 49),
  (0, 193, [30, 60, 56, 48, 30, 5, 27, 30, 55], [79, 89, 100, 100, 30, 91, 99, 51, 109], 107),
  (4, 169, [30, 23, 51, 25, 30, 27, 60, 30, 54], [77, 96, 51, 98, 56, 88, 79, 78, 88], 87),
]

test "with everyone in the same wave, a season goes as it did before there were waves" {
  (seed, beats, eaten, steps, trampled) = each(recorded)
  game = Game { ..Game(seed), herd: eaten.size }
  season = season_of(in_waves(game, List.filled(eaten.size, Wave(each(1..=3)))))
  expect season.beat == beats and season.browsing.eaten == eaten and steps_of(season) == steps
  expect report_on(season).trampled == trampled
}

test "Sedge waits until the other two are full, whichever waves they're given" {
  (early, late) = each((1, 2), (2, 3), (1, 3))
  var season = in_waves(Game(first_valley), [early, late, early]).start_season()
  expect season.wave == early and season.animals[1].activity is :waiting
  advance_to(edit season, late)
  expect season.browsing.eaten == [30, 0, 70] and steps_of(season) == [53, 0, 15]
  season.finish()
  expect season.browsing.eaten == [30, 60, 70] and steps_of(season) == [53, 49, 15]
  expect report_on(season).trampled == 14 and seeds_earned(season) == 114
}

test "waves last into the next season, where the newcomer is in the first" {
  var game = in_waves(Game(first_valley), [3, 2, 1, each(1, 3)])
  season = season_of(game)
  expect steps_of(season) == [47, 49, 15] and seeds_earned(season) == 117
  game.end_season(season)
  expect game.seeds == 217 and game.waves[..game.herd] == [3, 2, 1, 1]
  expect read_game(json.encode(game)) == game
}

test "holding Willow back feeds all four" {
  expect seeds_earned(season_of(second_season())) == 87
  season = season_of(in_waves(second_season(), [1, 1, 1, 2]))
  expect report_on(season).is_all_fed() and steps_of(season) == [65, 60, 15, 99]
  expect seeds_earned(season) == 96
  expect season.animals.map(animal => animal.trampled.size) == [0, 0, 0, 34]
  expect season.animals[2].stands.size == 1 and season.animals[3].stands.size == 5
}

test "a waiting body is in the way, and the one that it held up goes on once it has left" {
  var season = in_waves(fenced_game(), [1, 2, 1]).start_season()
  advance_to(edit season, 2)
  expect season.browsing.eaten == [30, 0, 0] and steps_of(season) == [53, 0, 0]
  season.finish()
  expect report_on(season).is_all_fed()
}

test "a wave that finds nothing to eat doesn't hold up the next" {
  season = season_of(in_waves(starved_game(), [2, 1, 3]))
  expect season.browsing.eaten == [0, 34, 63] and steps_of(season) == [0, 17, 56]
  expect counted_steps(season) == 290 and seeds_earned(season) == 73
}

fn waste_in(game: Game) -> List<Int> { season_of(game).animals.map(animal => animal.wasted) }

test "the losers of a race waste steps, and holding them back saves those" {
  expect waste_in(Game(first_valley)) == [0, 14, 0]
  expect waste_in(in_waves(Game(first_valley), [1, 2, 1])) == [0, 0, 0]
  expect waste_in(second_season()) is [33, _, _, 39]
  expect waste_in(Game { ..Game(first_valley), herd: 9 })[1..3] == [52, 36]
}

test "every step is either wasted, or is one of those that a kept pick was to take" {
  set_time_limit(120s)
  var season = shuffled_game(each(0..7)).start_season()
  var kept = List.filled(season.animals.size, 0)
  while not season.is_over {
    before = copy season.animals
    season.advance()
    for who, animal in season.animals {
      if before[who].activity is :walking(trip) and animal.activity is :feeding(_) {
        kept[who] += trip.choice.steps
      }

      if animal.activity is not :walking(_) { expect animal.wasted == animal.steps - kept[who] }
    }
  }
}

test "a save is refused if a wave is missing or isn't 1, 2 or 3" {
  (text, waves) = (json.encode(Game(first_valley)), "[1,1,1,1,1,1,1,1,1]")
  expect text.contains(waves)
  damaged = each("[1,1,1]", "[0,1,1,1,1,1,1,1,1]", "[1,4,1,1,1,1,1,1,1]")
  expect read_game(text.replace(waves, damaged)) is none
}

fn could_walk_to_food(season: Season, who: Int) -> Bool {
  (body, others) = (season.browsing.bodies[who], season.browsing.others(who))
  walker = Walker { valley: season.browsing.valley, body, others }
  season.browsing.eaten[who] < body.species.appetite
    and plan_trip(walker, body.species.stamina - season.animals[who].steps) is not none
}

test "in any waves, each waits its turn, is kept no longer than it must be, and the season ends" {
  set_time_limit(120s)
  game = shuffled_game(each(0..12))
  var season = game.start_season(), idle_beats = 0, sent = List<Int>()
  sent.push(season.wave)
  starts = copy season.browsing.bodies
  while not season.is_over {
    before = copy season
    season.advance()
    for who, wave in season.waves {
      if wave > before.wave {
        expect season.browsing.bodies[who] == starts[who] and season.browsing.eaten[who] == 0
      } else if season.wave != before.wave or season.is_over {
        expect not could_walk_to_food(season, who)
      }
    }

    if season.wave != before.wave { sent.push(season.wave) }
    is_idle = season.wave == before.wave
      and season.browsing.eaten == before.browsing.eaten
      and steps_of(season) == steps_of(before)
    idle_beats = if is_idle { idle_beats + 1 } else { 0 }
    expect idle_beats <= 16
  }

  expect sent == [1, 2, 3].filter(wave => game.waves[..game.herd].has(wave))
}
