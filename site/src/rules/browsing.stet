// The herd and the valley together. Animals move and eat only through this file, so its claims hold
// whatever they decide to do.
import ./body { Body }
import ./hex { Facing, Spot, offsets_within }
import ./stride { Stride, Walker, are_apart, standing }
import ./sweep { crescent, food_at }
import ./valley { Valley }

pub type Browsing {
  pub readonly valley: Valley,
  pub readonly bodies: List<Body>,
  // A step takes time. `bodies` has where each one ends, and this has all of it until it's
  // finished.
  pub readonly strides: List<Stride>,
  pub readonly eaten: List<Int>,
  food_at_start: Int,
} where eaten.size == bodies.size and strides.size == bodies.size
  claim every i in 0..@bodies.size { @bodies[i] == @strides[i].end() }
  // No body ever touches a trunk, a boulder, the valley's wall or another body. gaps.stet shows
  // that these two claims cover every point of a step.
  claim every stride in @strides {
    stride.start().is_clear(@valley) and stride.end().is_clear(@valley)
  }
  claim every i in 0..@strides.size {
    every j in 0..@strides.size { i == j or are_apart(@strides[i], @strides[j]) }
  }
  // Each mouthful is either still on its plant or in one stomach.
  claim @valley.food() + @eaten.sum() == @food_at_start

pub fn Browsing.new(valley: Valley) -> Browsing {
  claim result.food_at_start == valley.food()

  Browsing { valley, bodies: [], strides: [], eaten: [], food_at_start: valley.food() }
}

// Returns false if there's no room for the body.
pub fn Browsing.admit(edit self, body: Body) -> Bool {
  if not body.fits(@valley) or not @has_room(@bodies.size, standing(body)) { return false }
  @bodies.push(body)
  @strides.push(standing(body))
  @eaten.push(0)
  true
}

pub fn Browsing.others(self, who: Int) -> List<Body> {
  var others = copy @bodies
  _ = others.remove(who)
  others
}

// Whether a stride of `who`'s keeps clear of every other animal, wherever that has got to.
fn Browsing.has_room(self, who: Int, stride: Stride) -> Bool {
  claim result == every other in 0..@strides.size {
    other == who or (are_apart(stride, @strides[other]) and are_apart(@strides[other], stride))
  }

  for other, under_way in @strides {
    if other != who and stride.meets(under_way) { return false }
  }

  true
}

// Starts to walk one meter, and returns where it trampled seedlings. It's none if there's no room
// to move, or won't be until another animal has finished its step.
pub fn Browsing.step(edit self, who: Int, facing: Facing) -> List<Spot>? {
  require 0 <= who < @bodies.size
  spec before = old @bodies[who]
  claim @bodies[who]
    == if result is none { before } else { Body { ..before, at: before.at.next(facing) } }
  claim every i in 0..@bodies.size { i == who or @bodies[i] == (old @bodies)[i] }
  claim @eaten == old @eaten and @valley.food() == old @valley.food()

  (body, others) = (@bodies[who], @others(who))
  stride = Stride { species: body.species, from: body.at, to: body.at.next(facing) }
  if not Walker { valley: @valley, body, others }.can_step(stride.from, stride.to) { return none }
  if not @has_room(who, stride) { return none }
  @strides[who] = stride
  @bodies[who] = stride.end()
  trample_under(edit @valley, stride.end())
}

// Gives up the patch that the animal was leaving.
pub fn Browsing.finish_step(edit self, who: Int) { @strides[who] = standing(@bodies[who]) }

fn trample_under(edit valley: Valley, body: Body) -> List<Spot> {
  claim valley.food() == old valley.food()
  claim every spot: Spot {
    valley.cover(spot).is_solid() == (old valley).cover(spot).is_solid()
  }

  var trampled = List<Spot>()
  for offset in offsets_within(body.species.width) {
    spot = body.at.plus(offset)
    if body.covers(spot) and valley.trample(spot) { trampled.push(spot) }
  }

  trampled
}

// Takes a mouthful from the first plant in the sweep that still has one, and returns where that is.
pub fn Browsing.bite(edit self, who: Int, facing: Facing) -> Spot? {
  require 0 <= who < @bodies.size
  claim @bodies == old @bodies
  claim every i in 0..@eaten.size { i == who or @eaten[i] == (old @eaten)[i] }
  claim match result {
    none => identical(self, old self)
    some(spot) => @eaten[who] == old @eaten[who] + 1
      and @valley.cover(spot).food() == (old @valley).cover(spot).food() - 1
      and @valley.food() == old @valley.food() - 1
  }

  Body { species, at } = @bodies[who]
  offset = try crescent(species, facing).first_where(it => food_at(@valley, species, at, it) > 0)
  @valley.bite(at.plus(offset))
  @eaten[who] += 1
  at.plus(offset)
}
