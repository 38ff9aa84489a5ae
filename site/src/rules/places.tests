import json
import ./game { Game, first_valley, read_game, report_on, seeds_earned }
import ./hex { spot_at }
import ./scenes { season_of }

fn with_pip_at(place: Spot) -> Game {
  var game = Game(first_valley)
  game.places[0] = place
  game
}

test "a new game has the usual places, and so has one that was saved without any" {
  game = Game { ..Game(first_valley), seeds: 231, herd: 9, waves: [1, 2, 3, 1, 2, 3, 1, 2, 3] }
  expect game.places == [10, 22, 18, 14, 34, 6, 26, 2, 30].map(row => spot_at(2, row))
  valley = json.encode(game.valley)
  older = "\{\"valley\":{valley},\"seeds\":231,\"herd\":9,\"waves\":[1,2,3,1,2,3,1,2,3]}"
  expect read_game(older) == game
}

test "a season begins at the saved places, and they last into the next" {
  var game = with_pip_at(spot_at(4, 28))
  expect game.start_season().browsing.bodies.map(body => body.at) == game.places[..3]
  game.end_season(season_of(game))
  expect game.bodies()[0].at == spot_at(4, 28) and read_game(json.encode(game)) == game
}

test "a save is refused if a place is off the shore, or is in the way of any of the nine" {
  place = each(
    spot_at(9, 10),
    spot_at(-1, 10),
    Spot { q: 1000, r: -1000 },
    spot_at(3, 18),
    spot_at(2, 30),
  )
  expect read_game(json.encode(with_pip_at(place))) is none
}

test "a save is refused if a place is missing" {
  (text, pip) = (json.encode(Game(first_valley)), `{"q":-3,"r":10},`)
  expect text.contains(pip) and read_game(text.replace(pip, "")) is none
}
