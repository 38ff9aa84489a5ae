import json
import random
import ./foresight { first_beat, forecasts_for, foresee }
import ./game { first_valley, read_game, report_on, seeds_earned }
import ./herd { Member }
import ./hex { offsets_within, spot_at }
import ./places { bodies_at, usual_places }
import ./planting { Tool }
import ./point { center_of }
import ./scenes { in_waves, packed_shore, season_of, steps_of, with_move }
import ./valley { patch_count, spot_of }

// The food that an animal sees, and in how many steps.
fn sees(game: Game, member: Member) -> (Int, Int)? {
  forecast = forecasts_for(game, first_beat(game), foresee(game))[Int(member)]
  if forecast is :sees(trip) { (trip.choice.food, trip.choice.steps) } else { none }
}

fn pip_moved() -> Game { with_move(Game(first_valley), :pip, spot_at(3, 28)) }

test "Pip needs 30 steps from further down the shore" {
  game = pip_moved()
  expect Game { ..game, places: usual_places } == Game(first_valley)
  expect sees(Game(first_valley), :pip) == (11, 7) and sees(game, :pip) == (11, 5)
  season = season_of(game)
  expect steps_of(season) == [30, 60, 15] and season.browsing.eaten == [30, 60, 70]
  expect report_on(season).trampled == 5 and seeds_earned(season) == 120
}

test "a move lasts into the next season, where the newcomer can be moved too" {
  var game = pip_moved()
  game.end_season(season_of(game))
  expect game.seeds == 220 and game.places[0] == spot_at(3, 28) and game.places[3] == spot_at(2, 14)
  fed = season_of(game)
  expect report_on(fed).is_all_fed() and steps_of(fed) == [31, 74, 15, 80]
  expect seeds_earned(fed) == 104

  moved = with_move(game, :willow, spot_at(2, 4))
  expect sees(game, :willow) == (58, 17) and sees(moved, :willow) == (20, 5)
  season = season_of(moved)
  expect season.browsing.eaten == [30, 58, 70, 60] and steps_of(season)[3] == 87
  expect seeds_earned(season) == 97
}

test "an animal waits for its wave at its new place" {
  moved = with_move(with_move(Game(first_valley), :pip, spot_at(3, 4)), :sedge, spot_at(2, 28))
  game = in_waves(moved, [1, 2, 1])
  expect sees(game, :pip) == (14, 5) and sees(game, :sedge) == (12, 4)
  var season = game.start_season()
  while season.wave == 1 {
    season.advance()
    expect season.browsing.bodies[1].at == spot_at(2, 28)
  }

  season.finish()
  expect steps_of(season) == [49, 51, 15] and season.animals.all(animal => animal.wasted == 0)
  expect report_on(season).trampled == 2 and seeds_earned(season) == 115
}

test "an animal can be taken by any patch under its body, and by no other" {
  game = Game(first_valley)
  for who, patches in [1, 7, 13] {
    near = offsets_within(2).map(offset => game.places[who].plus(offset))
    expect near.count(spot => animal_for_keyboard(game, spot) == who) == patches
  }

  // Willow has yet to join.
  expect animal_for_keyboard(game, spot_at(2, 14)) is none

  var moved = copy game
  move_animal(edit moved, animal_for_keyboard(game, spot_at(3, 18)), spot_at(3, 18), spot_at(2, 4))
  expect moved.places[..3] == [spot_at(2, 10), spot_at(2, 22), spot_at(2, 4)]
}

test "a patch that's under two bodies goes to the nearer, or else to the first" {
  game = Game { ..Game(first_valley), herd: 4 }
  expect animal_for_keyboard(with_move(game, :willow, spot_at(3, 24)), spot_at(2, 23)) == 1
  expect animal_for_keyboard(with_move(game, :willow, spot_at(2, 15)), spot_at(2, 16)) == 3
}

fn refusal_by_keys(game: Game, from: Spot, to: Spot) -> Refusal? {
  refusal_of(game, animal_for_keyboard(game, from), from, to)
}

test "each move that can't be made has its reason" {
  game = Game(first_valley)
  (pip, sedge, juniper) = (spot_at(2, 10), spot_at(2, 22), spot_at(2, 18))
  expect refusal_by_keys(game, spot_at(2, 28), spot_at(2, 30)) == :no_animal
  expect refusal_of(game, Int(Member.willow), spot_at(2, 14), spot_at(2, 30)) == :no_animal
  expect refusal_by_keys(game, pip, pip) == :same_place
  expect refusal_by_keys(game, spot_at(3, 18), each(spot_at(3, 18), juniper)) == :same_place
  for to in [spot_at(9, 10), spot_at(-1, 10), spot_at(2, 36), Spot { q: 1000, r: 1000 }] {
    expect refusal_by_keys(game, pip, to) == :off_shore
  }

  for to in [spot_at(0, 28), spot_at(4, 28), spot_at(2, 0)] {
    expect refusal_by_keys(game, pip, to) is none and refusal_by_keys(game, sedge, to) == :over_edge
  }

  expect refusal_by_keys(game, pip, spot_at(2, 16)) == :taken
  expect refusal_by_keys(game, pip, spot_at(4, 18)) is none
  expect refusal_by_keys(game, juniper, spot_at(3, 18)) is none
  expect refusal_by_keys(packed_shore(), spot_at(0, 0), spot_at(2, 2)) == :no_room_to_join
}

test "a newcomer has its usual place again once that's been left" {
  game = with_move(Game(first_valley), :pip, spot_at(2, 14))
  expect game.places[3] == spot_at(2, 12)
  expect with_move(game, :pip, spot_at(2, 10)) == Game(first_valley)
}

// This measures in meters, and shares no code with the rules.
fn expect_room(game: Game) {
  herd = bodies_at(game.places)
  for who, body in herd {
    (at, radius) = (center_of(body.at), F64(body.species.width) / 2.0)
    for other in herd[..who] {
      expect at.distance_to(center_of(other.at)) > radius + F64(other.species.width) / 2.0 - 0.001
    }

    for spot in offsets_within(3).map(offset => body.at.plus(offset)) {
      if at.distance_to(center_of(spot)) < radius + 0.35 {
        expect game.valley.ground(spot) == :shore and game.valley.cover(spot) == :nothing
      }
    }
  }
}

test "however the herd is moved about as it grows, and whatever is planted, all nine have room" {
  set_time_limit(120s)
  seed = each(0..6)
  var rng = random.new(seed), game = Game { ..Game(seed), seeds: 9999 }, made = 0
  _ = game.place(Tool.all[seed], List.filled_by(patch_count, index => spot_of(index)))
  game.valley.regrow()
  for herd in 3..=9 {
    game.herd = herd
    for _ in 0..30 {
      (who, to) = (rng.below(herd), spot_at(rng.below(8) - 1, rng.below(38) - 1))
      before = copy game
      _ = move_animal(edit game, who, before.places[who], to) catch _ {
        expect game == before
        continue
      }

      made += 1
      expect game.places[..herd]
        == List.filled_by(herd, i => if i == who { to } else { before.places[i] })
      expect Game { ..game, places: before.places } == before
      expect_room(game)
    }

    expect read_game(json.encode(game)) == game
    expect first_beat(game).browsing.bodies == game.bodies()
  }

  expect made > 30
}
