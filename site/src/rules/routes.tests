import ./body { Body }
import ./hex { spot_at }
import ./scenes { cluttered_valley, east_of_middle, middle, valley_with, walled_valley }
import ./species { Species }
import ./valley { Valley }

fn steps_to(routes: Routes, goal: Spot) -> Int {
  routes.steps[index_of(goal) else panic("the goal is outside the valley")]
}

fn who_gets_through(valley: Valley, others: [Body]) -> List<Species> {
  Species.all.filter(species => {
    body = Body { species, at: east_of_middle(-5) }
    routes = routes_from(Walker { valley, body, others }, 200)
    steps_to(routes, east_of_middle(5)) < out_of_range
  })
}

test "a gap in a wall lets through only those who fit" {
  expect who_gets_through(walled_valley(0), []) == []
  expect who_gets_through(walled_valley(1), []) == [:europasaurus]
  expect who_gets_through(walled_valley(3), []) == [:europasaurus, :diplodocus]
  expect who_gets_through(walled_valley(4), []) == Species.all
}

test "a giant needs a wider gap in a wall that runs due north, and so zigzags" {
  (missing, passing) = each((0, 0), (1, 1), (2, 1), (3, 2), (4, 2), (5, 3))
  var valley = Valley()
  for row in 0..36 {
    if not 18 <= row < 18 + missing { valley.set_cover(spot_at(20, row), :boulder) }
  }

  expect who_gets_through(valley, []) == Species.all[..passing]
}

test "another animal can stop up a gap" {
  expect who_gets_through(walled_valley(1), [Body { species: :europasaurus, at: middle }]) == []
}

test "a route goes round a narrow gap between a boulder and an animal" {
  valley = valley_with([(middle.next(:northeast), :boulder)])
  body = Body { species: :europasaurus, at: middle }
  others = [Body { ..body, at: middle.next(:southeast) }]
  routes = routes_from(Walker { valley, body, others }, 50)
  expect steps_to(routes, east_of_middle(1)) == 5 * 2
  expect routes.way_to(east_of_middle(1)).last() == middle.next(:northwest)
}

test "a meter is one step on firm ground, two on soil and four in marsh" {
  var valley = Valley()
  valley.set_ground(east_of_middle(1), :firm)
  valley.set_ground(east_of_middle(3), :marsh)
  body = Body { species: :diplodocus, at: middle }
  routes = routes_from(Walker { valley, body, others: [] }, 50)
  expect [0, 1, 2, 3].map(meters => steps_to(routes, east_of_middle(meters))) == [0, 1, 3, 7]
}

test "a way is unbroken, has room all along, and takes the steps that were counted" {
  valley = cluttered_valley(each(0..4))
  body = Body { species: each(Species.all), at: middle }
  routes = routes_from(Walker { valley, body, others: [] }, 30)
  for index, expected in routes.steps {
    if expected > 30 { continue }
    var at = middle, steps = 0
    for spot in routes.way_to(spot_of(index)).reversed() {
      expect at.distance_squared(spot) == 1 and Body { ..body, at: spot }.fits(valley)
      steps += valley.ground(spot).steps
      at = spot
    }

    expect at == spot_of(index) and steps == expected
  }
}
