// Valleys for the other tests to use.
import json
import random
import ./body { Body }
import ./game { Game, first_valley }
import ./herd { Member, Wave }
import ./hex { Spot, spot_at }
import ./moving { move_animal }
import ./season { Season }
import ./sweep { arc }
import ./valley { Cover, Ground, Patch, Plant, Valley, patch_count, rows, spot_of, whole }
import ./wilds { old_grove }

pub const middle = spot_at(20, 18)

pub fn east_of_middle(meters: Int) -> Spot { spot_at(20 + meters, 18) }

// It's all soil, apart from the shore that a saved game must have under each animal.
pub fn bare_valley() -> Valley {
  var valley = Valley()
  for member in Member.all {
    for spot in member.usual_body().footprint() { valley.set_ground(spot, :shore) }
  }

  valley
}

pub fn bare_game() -> Game { Game { valley: bare_valley() } }

pub fn valley_with(things: [(Spot, Cover)]) -> Valley {
  var valley = Valley()
  for (spot, cover) in things { valley.set_cover(spot, cover) }

  valley
}

// A straight wall of boulders crosses the valley, with `missing` of them left out from the middle.
pub fn walled_valley(missing: Int) -> Valley {
  var valley = Valley()
  for r in 0..rows {
    if not middle.r <= r < middle.r + missing {
      valley.set_cover(Spot { q: middle.q, r }, :boulder)
    }
  }

  valley
}

// Every kind of ground and cover, scattered thinly enough for the widest body to get about.
pub fn cluttered_valley(seed: Int) -> Valley {
  var rng = random.new(seed), valley = Valley()
  for edit patch in valley.patches {
    plant = Plant.all[rng.below(3)]
    cover: Cover = match rng.below(60) {
      0 => :boulder
      1..=3 => whole(plant)
      4..=12 => :seedling(plant)
      13..=27 => whole(:fern)
      else => :nothing
    }

    patch = Patch { ground: Ground.all[rng.below(4)], cover }
  }

  valley
}

// A new game, after the player has cleared some of its plants.
pub fn cleared_game(is_cleared: fn(Plant, Spot) -> Bool) -> Game {
  var game = Game(first_valley)
  spots = List
    .filled_by(patch_count, index => spot_of(index))
    .filter(spot => game.valley.cover(spot) is :grown(plant, _) and is_cleared(plant, spot))

  _ = game.place(:clear, spots)
  game
}

// Only the old grove's trees are left, so Pip and Sedge will go hungry.
pub fn starved_game() -> Game {
  cleared_game((plant, spot) => plant == :fern or not spot.minus(old_grove).is_in_band(1, 7))
}

// There are ferns everywhere, and for each giant a grove that's too far off to tempt the others.
pub fn land_of_plenty() -> Valley {
  var valley = bare_valley()
  for edit patch in valley.patches {
    if patch.ground == :soil { patch.cover = whole(:fern) }
  }

  for member in Member.all.filter(member => member.species == :brachiosaurus) {
    center = spot_at(30, member.usual_row)
    for offset in arc(:east, 6, 6) { valley.set_cover(center.plus(offset), whole(:tree_fern)) }
    for offset in arc(:east, 7, 7) { valley.set_cover(center.plus(offset), whole(:conifer)) }
  }

  // Those groves overlap, so a row of conifers along each wall makes up what they lose.
  for column in 8..28 {
    for row in [0, 35] { valley.set_cover(spot_at(column, row), whole(:conifer)) }
  }

  valley
}

pub fn all_at_once(valley: Valley, herd: [Body]) -> Season {
  Season(valley, herd, herd.map(_ => Wave(1)))
}

// The waves are in the list's order, and anyone who's left out keeps theirs.
pub fn in_waves(take game: Game, waves: [Wave]) -> Game {
  for who, wave in waves { game.waves[who] = wave }

  game
}

pub fn with_move(take game: Game, member: Member, to: Spot) -> Game {
  from = game.places[Int(member)]
  _ = move_animal(edit game, Int(member), from, to) catch _ { panic("the move was refused") }
  game
}

pub fn season_of(game: Game) -> Season {
  var season = game.start_season()
  season.finish()
  season
}

pub fn steps_of(season: Season) -> List<Int> { season.animals.map(animal => animal.steps) }

// Nothing has been planted in the first valley, and Willow has just joined.
pub fn second_season() -> Game {
  var game = Game(first_valley)
  game.end_season(season_of(game))
  game
}

// Juniper's only way round the wall is past Sedge's starting place.
pub fn fenced_game() -> Game {
  var game = Game(first_valley)
  _ = game.place(:boulder, List.filled_by(27, row => spot_at(6, row)))
  game
}

// Eight stand so evenly along the shore that Sequoia has room only at its north end.
pub fn packed_shore() -> Game {
  places = [(2, 6), (2, 10), (2, 16), (2, 25), (4, 4), (2, 31), (3, 20), (0, 0), (1, 3)]
  Game {
    ..Game(first_valley),
    herd: 8,
    places: places.map(((column, row)) => spot_at(column, row)),
  }
}

// A wild valley, with a herd of any size in any waves.
pub fn shuffled_game(seed: Int) -> Game {
  var rng = random.new(seed)
  game = Game { ..Game(seed), herd: 3 + seed % 7 }
  in_waves(game, List.filled_by(game.herd, _ => Wave(1 + rng.below(3))))
}

// The text of a save from an earlier version, which has a valley and just these other fields.
pub fn old_save(valley: Valley, fields: [Str]) -> Text {
  "\{\"valley\":{json.encode(valley)},{fields.join(",")}}"
}
