import ./game { first_valley }
import ./scenes { fenced_game, in_waves, second_season, shuffled_game, starved_game }
import ./wilds { old_grove }

// The food and the steps of each pick.
fn figures(game: Game) -> List<(Int, Int)?> {
  foresee(game).forecasts.map(forecast => {
    if forecast is :sees(trip) {
      some((Int(trip.choice.food), Int(trip.choice.steps)))
    } else {
      none
    }
  })
}

test "a later wave's forecast is of what the earlier ones will have left" {
  expect figures(Game(first_valley)) == [(11, 7), (62, 17), (97, 15)]
  expect figures(in_waves(Game(first_valley), [1, 2, 1])) == [(11, 7), (14, 7), (97, 15)]
  expect figures(in_waves(second_season(), [1, 1, 1, 2]))[3] == (5, 10)
  expect figures(in_waves(starved_game(), [2, 1, 3])) == [none, (34, 17), (42, 26)]
}

test "an animal that's shut in when its wave sets out has no forecast, though it gets out later" {
  expect figures(in_waves(fenced_game(), [1, 2, 1]))[1..] == [some((62, 35)), none]
}

test "in any waves, the forecast is the first pick that each animal really makes" {
  set_time_limit(120s)
  game = shuffled_game(each(0..12))
  var season = game.start_season(), made = List.filled(game.herd, Forecast.thinking)
  while not season.is_over {
    season.advance()
    for who, animal in season.animals {
      if made[who] is not :thinking { continue }
      if animal.activity is :walking(trip) { made[who] = :sees(trip) }
      if animal.activity is :stuck { made[who] = :nothing }
    }
  }

  expect forecasts_for(game, first_beat(game), foresee(game)) == made and not made.has(:thinking)
}

test "foresight into another valley, other waves or another herd is never used" {
  game = in_waves(Game(first_valley), [1, 2, 1])
  var planted = copy game
  _ = planted.place(:fern, [old_grove.next(:southeast)])
  other = each(planted, in_waves(game, [1, 3, 1]), Game { ..game, herd: 4 })
  expect other != game
  shown = forecasts_for(game, first_beat(game), foresee(other))
  expect shown.map(forecast => forecast is :thinking) == [false, true, false]
  expect shown == forecasts_for(game, first_beat(game), none)
}
