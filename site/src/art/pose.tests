import ../rules/hex { Spot }
import ../rules/scenes { east_of_middle, middle, valley_with }
import ../rules/season { Season }
import ../rules/valley { whole }

test "a walk over soil is drawn at a steady half meter a beat" {
  valley = valley_with([(east_of_middle(10), whole(:fern))])
  var season = Season(valley, [Body { species: :europasaurus, at: middle }])
  season.advance()
  for beat in 0..12 {
    season.advance()
    at = position(valley, season.browsing.bodies[0], season.animals[0], 0.5)
    expect at.x == center_of(middle).x + (F64(beat) + 0.5) / 2.0
  }
}

test "the head goes to the plant that was bitten, whichever way the body faces" {
  (facing, bitten) = (each(Facing.all), middle.plus(Spot { q: 2, r: 4 }))
  body = Body { species: :brachiosaurus, at: middle }
  animal = Animal { came_from: middle, facing, activity: :feeding(bitten) }
  var pose = Pose(body)
  pose.follow(center_of(middle), facing, wanted_neck(Valley(), body, animal, 0.0), 100.0)
  expect pose.at.moved(pose.heading, 1.0).nearest_spot() == middle.next(facing)
  expect pose.at.moved(pose.heading + pose.neck.swing, pose.neck.reach).nearest_spot() == bitten
}
