import ./scenes { east_of_middle, middle, valley_with }
import ./valley { whole }

const small = Body { species: :europasaurus, at: middle }

test "a walker keeps its pick while half the food is left, and no longer" {
  var browsing =
    Browsing(valley_with([9, 10].map(meters => (east_of_middle(meters), whole(:fern)))))
  expect browsing.admit(small) and browsing.admit(Body { ..small, at: east_of_middle(13) })
  var animal = Animal {}
  animal.act(edit browsing, 0)
  expect animal.activity is :walking(trip) and trip.choice.food == 2

  stolen = each(1, 2)
  for _ in 0..stolen { expect browsing.bite(1, :west) is not none }
  animal.act(edit browsing, 0)
  expect (animal.activity is :choosing) == (stolen == 2)
  expect browsing.bodies[0].at == east_of_middle(if stolen == 2 { 0 } else { 1 })
}

test "a walker that would brush a newcomer picks again, with the steps that it has left" {
  var browsing = Browsing(valley_with([(east_of_middle(10), whole(:fern))]))
  expect browsing.admit(small)

  // The straight way takes 16 steps of its 80, and the way round takes 18.
  var animal = Animal { steps: each(62, 63) }
  animal.act(edit browsing, 0)
  expect animal.activity is :walking(straight) and straight.choice.steps == 16
  expect browsing.admit(Body { ..small, at: middle.next(:southeast) })
  animal.act(edit browsing, 0)
  expect animal.activity is :choosing and browsing.bodies[0] == small

  animal.act(edit browsing, 0)
  if animal.steps == 63 {
    expect animal.activity is :stuck
  } else {
    expect animal.activity is :walking(round) and round.choice.steps == 18
  }
}
