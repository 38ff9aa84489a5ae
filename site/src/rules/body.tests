import ./hex { Facing, offsets_within, spot_at }
import ./point { center_of }
import ./scenes { east_of_middle, middle, valley_with }
import ./valley { whole }

fn body_in_middle(species: Species) -> Body { Body { species, at: middle } }

test "the three bodies cover 1, 7 and 13 patches" {
  sizes = Species.all.map(species => {
    offsets_within(5).count(offset => body_in_middle(species).covers(middle.plus(offset)))
  })

  expect sizes == [1, 7, 13]
}

test "trunks and boulders are in the way, and ferns and seedlings aren't" {
  body = body_in_middle(:diplodocus)
  beside = east_of_middle(1)
  expect not body.fits(valley_with([(beside, :boulder)]))
  expect not body.fits(valley_with([(beside, :grown(:tree_fern, 0))]))
  expect body.fits(valley_with([(beside, whole(:fern)), (middle, :seedling(:conifer))]))
}

test "only the smallest body fits against the valley's wall" {
  fitting = Species.all.filter(species => Body { species, at: spot_at(9, 0) }.fits(Valley()))
  expect fitting == [:europasaurus]
}

test "two giants can stand three meters apart, and no closer" {
  giant = body_in_middle(:brachiosaurus)
  expect not giant.overlaps(Body { ..giant, at: east_of_middle(3) })
  expect giant.overlaps(Body { ..giant, at: east_of_middle(2) })
}

test "a body that clears an obstacle at both ends of a step clears it all the way" {
  from = body_in_middle(each(Species.all))
  to = Body { ..from, at: middle.next(each(Facing.all)) }
  for offset in offsets_within(5) {
    obstacle = middle.plus(offset)
    if from.covers(obstacle) or to.covers(obstacle) { continue }
    for part in 0..=20 {
      on_the_way = center_of(from.at).toward(center_of(to.at), F64(part) / 20.0)
      expect on_the_way.distance_to(center_of(obstacle)) >= F64(from.species.width) / 2.0 + 0.35
    }
  }
}
