// The herd and the valley together. Animals move and eat only through this file, so its claims hold
// whatever they decide to do.
import ./body { Body }
import ./hex { Facing, Spot }
import ./stride { Stride, Walker, are_apart, standing }
import ./sweep { Stand, can_bite, crescent, is_on_offer }
import ./valley { Cover, Valley }

pub type Browsing {
  pub readonly valley: Valley,
  pub readonly bodies: List<Body>,
  // A step takes time. `bodies` has where each one ends, and this has all of it until it's
  // finished.
  pub readonly strides: List<Stride>,
  pub readonly eaten: List<Int>,
  food_at_start: Int,
} where eaten.size == bodies.size and strides.size == bodies.size
  claim every i in 0..@bodies.size { @bodies[i] == @strides[i].end() }
  // No body ever touches a trunk, a boulder, the valley's wall or another body. gaps.stet shows
  // that these two claims cover every point of a step.
  claim every stride in @strides {
    stride.start().is_clear(@valley) and stride.end().is_clear(@valley)
  }
  claim every i in 0..@strides.size {
    every j in 0..@strides.size { i == j or are_apart(@strides[i], @strides[j]) }
  }
  // Each mouthful is either still on its plant or in one stomach.
  claim @valley.food() + @eaten.sum() == @food_at_start

// The same animals, later in the same season. Just what the plants have lost has been eaten, no
// plant has gained a mouthful, and no stomach has lost one.
pub spec fn Browsing.follows(self, earlier: Browsing) -> Bool {
  @valley.food() + @eaten.sum() == earlier.valley.food() + earlier.eaten.sum()
    and @valley.is_worn_from(earlier.valley)
    and @bodies.size == earlier.bodies.size
    and every i in 0..@bodies.size {
      @bodies[i].species == earlier.bodies[i].species and @eaten[i] >= earlier.eaten[i]
    }
}

pub fn Browsing.new(valley: Valley) -> Browsing {
  claim result.food_at_start == valley.food()
    and result.valley == valley
    and result.bodies.is_empty()

  Browsing { valley, bodies: [], strides: [], eaten: [], food_at_start: valley.food() }
}

// Returns false if there's no room for the body.
pub fn Browsing.admit(edit self, body: Body) -> Bool {
  claim result == (body.is_clear(@valley) and (old self).has_room(old @bodies.size, standing(body)))
  claim @valley == old @valley
  claim if result {
    @bodies == old @bodies + [body] and @eaten == old @eaten + [0]
  } else {
    identical(self, old self)
  }

  if not body.fits(@valley) or not @has_room(@bodies.size, standing(body)) { return false }
  @bodies.push(body)
  @strides.push(standing(body))
  @eaten.push(0)
  true
}

pub fn Browsing.others(self, who: Int) -> List<Body> {
  require 0 <= who < @bodies.size
  claim result == @bodies.without(who)

  var others = copy @bodies
  _ = others.remove(who)
  others
}

// Whether a stride of `who`'s keeps clear of every other animal, wherever that has got to.
fn Browsing.has_room(self, who: Int, stride: Stride) -> Bool {
  claim result == every other in 0..@strides.size {
    other == who or (are_apart(stride, @strides[other]) and are_apart(@strides[other], stride))
  }

  for other, under_way in @strides {
    if other != who and stride.meets(under_way) { return false }
  }

  true
}

// Starts to walk one meter, and returns where it trampled seedlings. It's none if there's no room
// to move, or won't be until another animal has finished its step.
pub fn Browsing.step(edit self, who: Int, facing: Facing) -> List<Spot>? {
  require 0 <= who < @bodies.size
  spec before = old @bodies[who]
  spec after = Body { ..before, at: before.at.next(facing) }
  spec taken = Stride { species: before.species, from: before.at, to: after.at }

  // A step that has room is never refused.
  claim (result is not none) == (after.is_clear(old @valley) and (old self).has_room(who, taken))
  claim if result is none { identical(self, old self) }
  claim if result is some(trampled) {
    @bodies == (old @bodies).with_item_at(who, after)
      and @strides == (old @strides).with_item_at(who, taken)
      and is_trampled(old @valley, @valley, after, trampled)
  }

  claim @eaten == old @eaten and @valley.food() == old @valley.food()
  claim @follows(old self)

  body = @bodies[who]
  stride = Stride { species: body.species, from: body.at, to: body.at.next(facing) }
  if not stride.end().fits(@valley) or not @has_room(who, stride) { return none }
  @strides[who] = stride
  @bodies[who] = stride.end()
  trample_under(edit @valley, stride.end())
}

// A step that the search allows is only ever held up by an animal that's in mid-step.
pub proof fn planned_steps_have_room(browsing: Browsing, who: Int, to: Spot) {
  require 0 <= who < browsing.bodies.size

  spec body = browsing.bodies[who]

  require Walker { valley: browsing.valley, body, others: browsing.others(who) }.can_step(
    body.at, to,
  )
  require every stride in browsing.strides { stride.from == stride.to }

  claim browsing.has_room(who, Stride { species: body.species, from: body.at, to })

  stride = Stride { species: body.species, from: body.at, to }
  prove every other in 0..browsing.bodies.size {
    other == who or not stride.meets(browsing.strides[other])
  } by {
    prove browsing.others(who)[if other < who { other } else { other - 1 }]
      == browsing.bodies[other]
  }
}

// Gives up the patch that the animal was leaving.
pub fn Browsing.finish_step(edit self, who: Int) {
  require 0 <= who < @bodies.size
  claim @strides == (old @strides).with_item_at(who, standing(@bodies[who]))
  claim @valley == old @valley and @bodies == old @bodies and @eaten == old @eaten

  @strides[who] = standing(@bodies[who])
}

// The seedlings under the body are gone, and are listed. Every other patch is as it was.
spec fn is_trampled(before: Valley, after: Valley, body: Body, trampled: [Spot]) -> Bool {
  every spot: Spot {
    trampled.has(spot) == (body.covers(spot) and before.cover(spot) is :seedling(_))
      and after.cover(spot) == if trampled.has(spot) { Cover.nothing } else { before.cover(spot) }
  }
}

fn trample_under(edit valley: Valley, body: Body) -> List<Spot> {
  claim valley.food() == old valley.food() and valley.is_worn_from(old valley)
  claim is_trampled(old valley, valley, body, result)

  var trampled = List<Spot>()
  under = body.footprint()
  for done, spot in under {
    invariant every it: Spot {
      trampled.has(it) == (under[..done].has(it) and (old valley).cover(it) is :seedling(_))
        and valley.cover(it)
          == if trampled.has(it) { Cover.nothing } else { (old valley).cover(it) }
    }

    if valley.trample(spot) { trampled.push(spot) }
  }

  trampled
}

// Takes a mouthful from the first plant in the sweep that still has one, and returns where that is.
pub fn Browsing.bite(edit self, who: Int, facing: Facing) -> Spot? {
  require 0 <= who < @bodies.size
  spec body = old @bodies[who]
  spec here = Stand { at: body.at, facing }
  claim @bodies == old @bodies and @strides == old @strides and @follows(old self)

  // One mouthful goes from that plant to that animal, and no other plant or animal changes.
  claim if result is some(spot) {
    @eaten == (old @eaten).with_item_at(who, old @eaten[who] + 1)
      and @valley.cover(spot).food() == (old @valley).cover(spot).food() - 1
      and @valley.food() == old @valley.food() - 1
      and every other: Spot {
        other == spot or @valley.cover(other) == (old @valley).cover(other)
      }
  }

  // Nothing is bitten that's out of reach, behind a trunk, or not the animal's food.
  claim if result is some(spot) {
    can_bite(old @valley, body.species, here, spot.minus(body.at))
      and is_on_offer(old @valley, body.species, body.at, spot.minus(body.at))
  }

  // It only goes without if there's nothing in its crescent to bite.
  claim if result is none {
    identical(self, old self) and every offset in crescent(body.species, facing) {
      not can_bite(@valley, body.species, here, offset)
    }
  }

  Body { species, at } = @bodies[who]
  stand = Stand { at, facing }
  offset = try crescent(species, facing).first_where(it => can_bite(@valley, species, stand, it))
  @valley.bite(at.plus(offset))
  @eaten[who] += 1
  at.plus(offset)
}
