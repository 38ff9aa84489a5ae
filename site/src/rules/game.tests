import ./herd { Member }
import ./hex { offsets_within, spot_at }
import ./scenes { all_at_once, cleared_game, east_of_middle, middle, season_of, starved_game }
import ./sweep { arc }
import ./valley { whole }
import ./wilds { old_grove }

fn Game.play_season(edit self) { @end_season(season_of(self)) }

expect seeds_for(210, 100) == 144

test "only the patches that change are paid for" {
  var game = Game { valley: Valley() }
  expect game.place(:conifer, [middle, middle, spot_at(-1, 0)]) == [middle]
  expect game.seeds == 97
}

test "planting stops where the seeds run out, but clearing is free" {
  var game = Game { valley: Valley(), seeds: 6 }
  row = [0, 1, 2].map(east_of_middle)
  expect game.place(:conifer, row) == row[..2] and game.seeds == 0
  expect game.place(:clear, row).size == 2 and game.seeds == 0
}

test "a hungry season brings no newcomer, but earns seeds and grows the seedlings" {
  var game = Game { valley: Valley() }
  _ = game.place(:conifer, [middle])
  game.play_season()
  expect game.journal == [Report { herd: 3, fed: 0, mouthfuls: 0, steps: 0, trampled: 0 }]
  expect game.herd == 3 and game.seeds == 97 + 60 and game.valley.cover(middle) == whole(:conifer)
}

// Each animal's mouthfuls and steps, and the seeds that the season earns.
fn outcome(take game: Game) -> (List<(Int, Int)>, Int) {
  season = season_of(game)
  before = game.seeds
  game.end_season(season)
  meals = List.filled_by(
    game.journal[0].herd,
    who => (season.browsing.eaten[who], season.animals[who].steps),
  )
  (meals, game.seeds - before)
}

test "feeding all three in the first valley earns 106 seeds" {
  (meals, seeds) = outcome(Game(first_valley))
  expect meals.sum(meal => meal.0) == 160 and meals.sum(meal => meal.1) == 139 and seeds == 106
}

test "starving some of them earns less, since each counts as having walked its whole stamina" {
  expect outcome(starved_game()) == ([(0, 0), (25, 38), (70, 15)], 79)
  expect outcome(cleared_game((plant, _) => plant != :conifer)) == ([(0, 0), (0, 0), (70, 47)], 72)
  expect outcome(cleared_game((plant, _) => plant == :fern)) == ([(0, 0), (29, 100), (70, 15)], 80)
}

fn Game.plant_arcs(edit self, tool: Tool, center: Spot, near: Int, far: Int) {
  _ = @place(tool, arc(:east, near, far).map(offset => center.plus(offset)))
}

// Plants a tiered grove like the old one, with a firm trail to it, as far as the seeds go.
fn Game.tend_grove(edit self, center: Spot) {
  @plant_arcs(:conifer, center, 7, 7)
  @plant_arcs(:tree_fern, center, 6, 6)
  _ = @place(:firm_ground, List.filled_by(center.column() + 1, column => spot_at(column, center.r)))
  @plant_arcs(:fern, center, 4, 5)
}

// Fells the wild trees where a grove will go, but spares the old grove's.
fn Game.open_glade(edit self, center: Spot) {
  glade = offsets_within(6).map(offset => center.plus(offset))
  wild = glade.filter(
    spot => @valley.cover(spot).is_solid() and not spot.minus(old_grove).is_in_band(1, 7)
  )
  _ = @place(:clear, wild)
}

test "three tiered groves and some arcs of ferns win the first valley in eight seasons" {
  set_time_limit(120s)
  groves = [spot_at(19, 6), spot_at(19, 30)]
  var game = Game(first_valley)
  for center in groves { game.open_glade(center) }
  for _ in 0..8 {
    for row in [12, 24] { game.plant_arcs(:fern, spot_at(7, row), 3, 5) }
    for center in groves { game.tend_grove(center) }
    game.plant_arcs(:fern, old_grove, 4, 5)
    if game.herd > 6 {
      for row in [3, 12, 24, 33] { game.plant_arcs(:fern, spot_at(7, row), 3, 6) }
    }

    game.play_season()
  }

  expect game.journal.map(report => report.herd) == [3, 4, 5, 6, 7, 8, 9, 9]
  expect game.journal[7].is_triumph() and game.herd == 9
}

test "left to itself, the first valley supports only one newcomer" {
  var game = Game(first_valley)
  for _ in 0..6 { game.play_season() }
  expect game.herd == 4
}

test "a seedling that was trampled is still gone in the next season" {
  var game = Game { valley: Valley() }
  (near, far) = (spot_at(4, 10), spot_at(11, 10))
  _ = game.place(:fern, [near, far])

  // Of these three, only Pip eats ferns.
  var season =
    all_at_once(game.valley, [Member.pip, :juniper, :atlas].map(member => member.usual_body()))
  season.finish()
  game.end_season(season)
  expect game.valley.cover(near) == :nothing and game.valley.cover(far) == whole(:fern)
}

test "any save that's accepted leaves the whole herd room to start, whatever is planted later" (
  member: Member,
  under: u8,
  damage: Patch,
  tool: Tool?,
) {
  footprint = member.usual_body().footprint()
  spot = footprint[Int(under) % footprint.size]
  var damaged = Game(first_valley)
  damaged.valley.set_ground(spot, damage.ground)
  damaged.valley.set_cover(spot, damage.cover)

  var game = read_game(json.encode(damaged)) else return
  if tool is some(used) { _ = game.place(used, footprint) }
  game.valley.regrow()
  expect bodies_at(game.places).all(body => body.fits(game.valley))
}

test "a game that was played is read back as it was, whatever was planted" {
  var game = Game { ..Game(each(0..4)), seeds: 9999 }
  if each(Tool.all.map(tool => some(tool)) + [none]) is some(tool) {
    _ = game.place(tool, List.filled_by(patch_count, index => spot_of(index)))
  }

  expect read_game(json.encode(game)) == game
  game.play_season()
  expect read_game(json.encode(game)) == game
}
