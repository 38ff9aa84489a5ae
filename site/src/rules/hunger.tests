import ./body { Body }
import ./game { Game, first_valley }
import ./hex { spot_at }
import ./scenes {
  all_at_once, east_of_middle, in_waves, middle, season_of, second_season, shuffled_game,
  starved_game, walled_valley,
}
import ./stands { plan_trip }
import ./valley { Plant, Valley, columns, rows, whole }

fn reasons(take season: Season) -> List<Hunger?> {
  season.finish()
  List.filled_by(season.animals.size, who => why_hungry(season, who))
}

test "in the first valley, some run out of steps and some have nothing left to walk to" {
  expect reasons(season_of(second_season())) == [:out_of_steps, none, none, :out_of_steps]
  expect reasons(season_of(in_waves(starved_game(), [2, 1, 3]))).all(it => it == :no_way_to_food)
  nine = season_of(Game { ..Game(first_valley), herd: 9 })
  expect reasons(nine)[1..3] == [some(Hunger.out_of_steps), some(Hunger.no_way_to_food)]
}

test "the reason agrees with the search for a pick, when that's given all the steps it can count" {
  set_time_limit(120s)
  season = season_of(shuffled_game(each(0..7)))
  for who, body in season.browsing.bodies {
    walker = Walker { valley: season.browsing.valley, body, others: season.browsing.others(who) }
    expect finds_food(walker) == (plan_trip(walker, 999) is not none)
  }
}

test "there's no way through a gap that's too narrow, or that another body stops up" {
  var valley = walled_valley(1)
  valley.set_cover(spot_at(47, 0), whole(:fern))
  for edit patch in valley.patches { patch.ground = :marsh }
  small = Body { species: :europasaurus, at: east_of_middle(-4) }
  expect reasons(all_at_once(valley, [small])) == [:out_of_steps]
  expect reasons(all_at_once(valley, [Body { ..small, species: :diplodocus }])) == [:no_way_to_food]
  expect reasons(all_at_once(valley, [small, Body { ..small, at: middle }]))
    == [:no_way_to_food, :out_of_steps]
}

test "food at the end of a maze is only a matter of steps, even if it's thousands of them" {
  var valley = Valley()
  for edit patch in valley.patches { patch.ground = :marsh }
  for row in 1..rows - 1 by 2 {
    gap = if row % 4 == 1 { columns - 2 } else { 1 }
    for column in 0..columns {
      if column != gap { valley.set_cover(spot_at(column, row), :boulder) }
    }
  }

  (plant, reason) = each((Plant.fern, Hunger.out_of_steps), (Plant.conifer, Hunger.no_way_to_food))
  valley.set_cover(spot_at(20, 35), whole(plant))
  expect reasons(all_at_once(valley, [Body { species: :europasaurus, at: spot_at(0, 0) }]))
    == [reason]
}
