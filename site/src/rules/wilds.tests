import ./places { bodies_at, usual_places }
import ./scenes { all_at_once }

test "a seed always gives the same valley, and another seed gives another" {
  expect wild_valley(1) == wild_valley(1) and wild_valley(1) != wild_valley(2)
}

test "in any valley the whole herd has room to start, with only shore beneath it" {
  valley = wild_valley(each(0..40))
  expect all_at_once(valley, bodies_at(usual_places)).animals.size == 9
  for index, patch in valley.patches {
    if bodies_at(usual_places).any(body => body.covers(spot_of(index))) {
      expect patch.ground == :shore
    }
  }
}

test "no wild valley feeds the whole herd without help" {
  var season = all_at_once(wild_valley(each(0..3)), bodies_at(usual_places))
  season.finish()
  expect season.animals.any(animal => animal.activity is :stuck)
}
