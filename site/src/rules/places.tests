import json
import ./game { Game, first_valley, read_game }
import ./hex { spot_at }
import ./scenes { old_save, packed_shore, season_of }

fn with_pip_at(place: Spot) -> Game {
  var game = Game(first_valley)
  game.places[0] = place
  game
}

test "a new game has the usual places, and so has one that was saved without any" {
  game = Game { ..Game(first_valley), seeds: 231, herd: 9, waves: [1, 2, 3, 1, 2, 3, 1, 2, 3] }
  expect game.places == [10, 22, 18, 14, 34, 6, 26, 2, 30].map(row => spot_at(2, row))
  older = old_save(game.valley, [`"seeds":231,"herd":9,"waves":[1,2,3,1,2,3,1,2,3]`])
  expect read_game(older) == game
}

test "a season begins at the saved places, and they last into the next" {
  var game = with_pip_at(spot_at(4, 28))
  expect game.start_season().browsing.bodies.map(body => body.at) == game.places[..3]
  game.end_season(season_of(game))
  expect game.bodies()[0].at == spot_at(4, 28) and read_game(json.encode(game)) == game
}

test "a save is refused if a place is off the shore, or is in the way of any of the nine" {
  place = each(
    spot_at(9, 10),
    spot_at(-1, 10),
    Spot { q: 1000, r: -1000 },
    spot_at(3, 18),
    spot_at(2, 30),
  )
  expect read_game(json.encode(with_pip_at(place))) is none
}

test "a save is refused if a place is missing" {
  (text, pip) = (json.encode(Game(first_valley)), `{"q":-3,"r":10},`)
  expect text.contains(pip) and read_game(text.replace(pip, "")) is none
}

fn places_after(game: Game) -> Places? { with_newcomers(game.valley, game.bodies()) }

test "while nobody is in their way, newcomers have their usual places" {
  expect places_after(Game { ..Game(each(0..5)), herd: each(3..=9) }) == usual_places
}

test "a newcomer whose place is taken has the nearest that's free" {
  places = places_after(with_pip_at(spot_at(2, 14))) else panic("there's no room")
  expect places[3] == spot_at(2, 12) and places[4..] == usual_places[4..]
}

test "a newcomer gives up its usual place if a later one has no other" {
  game = Game { ..packed_shore(), herd: 7 }
  places = places_after(game) else panic("there's no room")
  expect has_room_for_all(game.valley, places) and places[8].r < 5
  expect places[7].distance_squared(usual_places[7]) == 1
}

test "a shore can be too full for the last newcomer" {
  var game = packed_shore()
  expect places_after(game) == game.places
  game.places[7] = spot_at(2, 2)
  expect places_after(game) is none
}
