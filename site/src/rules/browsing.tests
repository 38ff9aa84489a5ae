import ./scenes { east_of_middle, middle, valley_with }
import ./valley { whole }

const diplodocus = Body { species: :diplodocus, at: middle }

test "two necks that reach one fern get one mouthful between them" {
  var browsing = Browsing(valley_with([(east_of_middle(4), whole(:fern))]))
  expect browsing.admit(diplodocus)
  expect browsing.admit(Body { species: :europasaurus, at: east_of_middle(8) })
  (first, facings) = (each(0, 1), [Facing.east, Facing.west])
  expect browsing.bite(first, facings[first]) == east_of_middle(4)
  expect browsing.bite(1 - first, facings[1 - first]) is none
  expect browsing.eaten[first] == 1 and browsing.eaten[1 - first] == 0
}

test "a step tramples the seedlings under the body, and spares grown ferns" {
  var browsing = Browsing(valley_with([
    (east_of_middle(1), whole(:fern)),
    (east_of_middle(2), :seedling(:conifer)),
    (east_of_middle(3), :seedling(:conifer)),
  ]))
  expect browsing.admit(diplodocus)
  expect browsing.step(0, :east) is some(trampled) and trampled == [east_of_middle(2)]
  covers = [1, 2, 3].map(meters => browsing.valley.cover(east_of_middle(meters)))
  expect covers == [whole(:fern), :nothing, :seedling(:conifer)]
}

test "nobody walks into a boulder, or is let in on top of another" {
  var browsing = Browsing(valley_with([(east_of_middle(2), :boulder)]))
  expect browsing.admit(diplodocus)
  expect not browsing.admit(diplodocus)
  expect browsing.step(0, :east) is none
  expect browsing.step(0, :west) is not none
}

test "a body a meter wide can't step through 0.88 m between a boulder and an animal" {
  small = Body { species: :europasaurus, at: middle }
  var browsing = Browsing(valley_with([(middle.next(:northeast), :boulder)]))
  expect browsing.admit(small)
  expect browsing.admit(Body { ..small, at: middle.next(:southeast) })
  expect browsing.step(0, :east) is none
  expect browsing.step(0, :west) is not none
}

test "a patch isn't free until the animal that's leaving it has finished its step" {
  var browsing = Browsing(Valley())
  expect browsing.admit(diplodocus) and browsing.admit(Body { ..diplodocus, at: east_of_middle(2) })
  expect browsing.step(1, :east) is not none
  expect browsing.step(0, :east) is none
  browsing.finish_step(1)
  expect browsing.step(0, :east) is not none
  expect not browsing.admit(Body { ..diplodocus, at: east_of_middle(-1) })
}
