import ./body { Body }
import ./scenes { cluttered_valley, east_of_middle, middle, valley_with, walled_valley }
import ./sweep { arc }
import ./valley { whole }

const small = Body { species: :europasaurus, at: middle }

// The ferns are at the full stretch of a small neck, so only one stand reaches them all.
fn plant_arc(edit valley: Valley, stand: Stand) {
  for offset in arc(stand.facing, 4, 4) { valley.set_cover(stand.at.plus(offset), whole(:fern)) }
}

fn pick(valley: Valley, stamina: Int = 60) -> Choice? {
  plan_trip(Walker { valley, body: small, others: [] }, stamina)?.choice
}

test "with nothing to eat, there's no stand to pick" {
  expect pick(valley_with([(east_of_middle(3), whole(:conifer))])) is none
}

test "an animal walks only until its neck can do the rest" {
  valley = valley_with([(east_of_middle(10), whole(:fern))])
  expect pick(valley)?.stand.at == east_of_middle(6)
  expect pick(valley, stamina: 16)?.steps == 6 * 2 + 4
  expect pick(valley, stamina: 15) is none
}

test "a rich stand further off wins until the near one gives more for each step" {
  grove = Stand { at: east_of_middle(8), facing: :east }
  var valley = valley_with([(east_of_middle(-2), whole(:fern)), (east_of_middle(-3), whole(:fern))])
  plant_arc(edit valley, grove)
  expect pick(valley) == Choice { stand: grove, food: 13, steps: 20 }

  valley.set_cover(east_of_middle(-4), whole(:fern))
  expect pick(valley) is some(choice) and choice.stand.at == middle and choice.food == 3
}

test "firm ground draws an animal to the further of two equal groves" {
  (near, far) = (
    Stand { at: east_of_middle(-8), facing: :west },
    Stand { at: east_of_middle(10), facing: :east },
  )
  var valley = Valley()
  plant_arc(edit valley, near)
  plant_arc(edit valley, far)
  expect pick(valley)?.stand == near

  for meters in 1..=10 { valley.set_ground(east_of_middle(meters), :firm) }
  expect pick(valley)?.stand == far
}

test "food beyond a narrow gap is only for the narrow" {
  var valley = walled_valley(1)
  valley.set_cover(east_of_middle(12), whole(:fern))
  fed = Species.all.filter(species => {
    body = Body { species, at: east_of_middle(-4) }
    plan_trip(Walker { valley, body, others: [] }, 60) is not none
  })

  expect fed == [:europasaurus]
}
