// The herd and the valley together. Animals move and eat only through this file, so its claims hold
// whatever they decide to do.
import ./body { Body }
import ./hex { Facing, Spot, offsets_within }
import ./stride { Stride, Walker }
import ./sweep { crescent, food_at }
import ./valley { Valley }

pub type Browsing {
  pub readonly valley: Valley,
  // A step takes time. Until it's finished, a body is on its way here from `came_from`.
  pub readonly bodies: List<Body>,
  came_from: List<Spot>,
  pub readonly eaten: List<Int>,
  food_at_start: Int,
} where eaten.size == bodies.size and came_from.size == bodies.size
  // No body ever touches a trunk, a boulder, the valley's wall or another body.
  claim every body in @bodies { body.is_clear(@valley) }
  claim every i in 0..@bodies.size {
    every j in 0..@bodies.size { i == j or not @bodies[i].overlaps(@bodies[j]) }
  }
  // Each mouthful is either still on its plant or in one stomach.
  claim @valley.food() + @eaten.sum() == @food_at_start

pub fn Browsing.new(valley: Valley) -> Browsing {
  claim result.food_at_start == valley.food()

  Browsing { valley, bodies: [], came_from: [], eaten: [], food_at_start: valley.food() }
}

// Returns false if there's no room for the body.
pub fn Browsing.admit(edit self, body: Body) -> Bool {
  standing = Stride { species: body.species, from: body.at, to: body.at }
  if not body.fits(@valley) or @is_crowded(@bodies.size, standing) { return false }
  @bodies.push(body)
  @came_from.push(body.at)
  @eaten.push(0)
  true
}

pub fn Browsing.others(self, who: Int) -> List<Body> {
  var others = copy @bodies
  _ = others.remove(who)
  others
}

pub fn Browsing.stride(self, who: Int) -> Stride {
  Stride { species: @bodies[who].species, from: @came_from[who], to: @bodies[who].at }
}

// Whether a stride of `who`'s could touch another animal, wherever that has got to.
fn Browsing.is_crowded(self, who: Int, stride: Stride) -> Bool {
  any other in 0..@bodies.size { other != who and stride.meets(@stride(other)) }
}

// Starts to walk one meter, and returns where it trampled seedlings. It's none if there's no room
// to move, or won't be until another animal has finished its step.
pub fn Browsing.step(edit self, who: Int, facing: Facing) -> List<Spot>? {
  require 0 <= who < @bodies.size
  spec before = old @bodies[who]
  claim @bodies[who]
    == if result is none { before } else { Body { ..before, at: before.at.next(facing) } }
  claim every i in 0..@bodies.size { i == who or @bodies[i] == (old @bodies)[i] }
  claim @eaten == old @eaten and @valley.food() == old @valley.food()

  (body, others) = (@bodies[who], @others(who))
  stride = Stride { species: body.species, from: body.at, to: body.at.next(facing) }
  if not Walker { valley: @valley, body, others }.can_step(stride.from, stride.to) { return none }
  if @is_crowded(who, stride) { return none }
  @came_from[who] = stride.from
  @bodies[who] = stride.end()
  trample_under(edit @valley, stride.end())
}

// Gives up the patch that the animal was leaving.
pub fn Browsing.finish_step(edit self, who: Int) { @came_from[who] = @bodies[who].at }

fn trample_under(edit valley: Valley, body: Body) -> List<Spot> {
  claim valley.food() == old valley.food()
  claim every spot: Spot {
    valley.cover(spot).is_solid() == (old valley).cover(spot).is_solid()
  }

  var trampled = List<Spot>()
  for offset in offsets_within(body.species.width) {
    spot = body.at.plus(offset)
    if body.covers(spot) and valley.trample(spot) { trampled.push(spot) }
  }

  trampled
}

// Takes a mouthful from the first plant in the sweep that still has one, and returns where that is.
pub fn Browsing.bite(edit self, who: Int, facing: Facing) -> Spot? {
  require 0 <= who < @bodies.size
  claim @bodies == old @bodies
  claim every i in 0..@eaten.size { i == who or @eaten[i] == (old @eaten)[i] }
  claim match result {
    none => identical(self, old self)
    some(spot) => @eaten[who] == old @eaten[who] + 1
      and @valley.cover(spot).food() == (old @valley).cover(spot).food() - 1
      and @valley.food() == old @valley.food() - 1
  }

  Body { species, at } = @bodies[who]
  offset = try crescent(species, facing).first_where(it => food_at(@valley, species, at, it) > 0)
  @valley.bite(at.plus(offset))
  @eaten[who] += 1
  at.plus(offset)
}
