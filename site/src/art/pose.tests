import ../rules/game { Game }
import ../rules/hex { Spot }
import ../rules/scenes { all_at_once, east_of_middle, middle, valley_with }
import ../rules/valley { whole }

test "a walk over soil is drawn at a steady half meter a beat" {
  valley = valley_with([(east_of_middle(10), whole(:fern))])
  var season = all_at_once(valley, [Body { species: :europasaurus, at: middle }])
  season.advance()
  for beat in 0..12 {
    season.advance()
    at = position(season, 0, 0.5)
    expect at.x == center_of(middle).x + (F64(beat) + 0.5) / 2.0
  }
}

test "the head goes to the plant that was bitten, whichever way the body faces" {
  (facing, bitten) = (each(Facing.all), middle.plus(Spot { q: 2, r: 4 }))
  body = Body { species: :brachiosaurus, at: middle }
  animal = Animal { facing, activity: :feeding(bitten) }
  var pose = Pose(body)
  pose.follow(center_of(middle), facing, wanted_neck(Valley(), body, animal, 0.0), 100.0)
  expect pose.at.moved(pose.heading, 1.0).nearest_spot() == middle.next(facing)
  expect pose.at.moved(pose.heading + pose.neck.swing, pose.neck.reach).nearest_spot() == bitten
}

// In the first of these, Pip once brushed through Pebble at beat 74. In the second, one Diplodocus
// walked into the back of another at beat 17.
test "no two bodies are drawn overlapping, at any moment of a season" {
  (seed, herd) = each((4, 8), (1, 4), (1, 7), (2, 9))
  var season = Game { ..Game(seed), herd }.start_season()
  widths = season.browsing.bodies.map(body => F64(body.species.width))
  while not season.is_over {
    season.advance()
    for quarter in 0..=4 {
      points = List.filled_by(herd, who => position(season, who, F64(quarter) / 4.0))
      for a in 0..herd {
        for b in 0..a {
          expect points[a].distance_to(points[b]) > (widths[a] + widths[b]) / 2.0 - 0.000001
        }
      }
    }
  }
}
