import ./hex { spot_at }
import ./scenes { east_of_middle, middle }
import ./sweep { arc }
import ./valley { whole }

fn Game.play_season(edit self) {
  var season = @start_season()
  season.finish()
  @end_season(season)
}

expect Report { herd: 3, fed: 3, mouthfuls: 210, steps: 100, trampled: 0 }.seeds_earned() == 144

test "only the patches that change are paid for" {
  var game = Game { valley: Valley() }
  expect game.place(:conifer, [middle, middle, spot_at(-1, 0)]) == [middle]
  expect game.seeds == 97
}

test "planting stops where the seeds run out, but clearing is free" {
  var game = Game { valley: Valley(), seeds: 6 }
  row = [0, 1, 2].map(east_of_middle)
  expect game.place(:conifer, row) == row[..2] and game.seeds == 0
  expect game.place(:clear, row).size == 2 and game.seeds == 0
}

test "a hungry season brings no newcomer, but earns seeds and grows the seedlings" {
  var game = Game { valley: Valley() }
  _ = game.place(:conifer, [middle])
  game.play_season()
  expect game.journal == [Report { herd: 3, fed: 0, mouthfuls: 0, steps: 0, trampled: 0 }]
  expect game.herd == 3 and game.seeds == 97 + 60 and game.valley.cover(middle) == whole(:conifer)
}

// Spends the seeds in hand on a tiered grove like the old one, with a firm trail to it.
fn Game.tend_grove(edit self, column: Int, row: Int) {
  center = spot_at(column, row)
  for (tool, near, far) in [(Tool.fern, 3, 5), (Tool.tree_fern, 6, 6), (Tool.conifer, 7, 7)] {
    _ = @place(tool, arc(:east, near, far).map(offset => center.plus(offset)))
  }

  _ = @place(:firm_ground, List.filled_by(column + 1, along => spot_at(along, row)))
}

fn played_to_plan(seed: Int, seasons: Int) -> Game {
  var game = Game(seed)
  for _ in 0..seasons {
    for row in [12, 24] {
      _ = game.place(:fern, arc(:east, 3, 6).map(offset => spot_at(4, row).plus(offset)))
    }

    game.tend_grove(10, 5)
    game.tend_grove(10, 31)
    game.play_season()
  }

  game
}

test "a well-fed season brings one more animal" {
  expect played_to_plan(2, 3).journal.map(report => report.herd) == [3, 4, 5]
}
