// The proof that a body never overlaps anything in mid-step, and so never crosses a gap narrower
// than itself. The game only looks at the ends and the middle of a step, and this file shows that
// that's enough.
import ./body { Body, obstacle_decimeters }
import ./browsing { Browsing }
import ./hex { Spot }
import ./stride { Stride }

// To reach the places between patches in whole numbers, a meter is cut into any number of `parts`.
pub spec data Place { q: Int, r: Int }

pub spec data Disc { center: Place, decimeters: Int }

// Something that takes up room. An animal has got `done` parts of the way through its step.
pub spec type Thing = obstacle(Spot) | animal(who: Int, done: Int)

pub spec fn is_there(browsing: Browsing, parts: Int, thing: Thing) -> Bool {
  match thing {
    :obstacle(spot) => browsing.valley.cover(spot).is_solid()
    :animal(who, done) => 0 <= who < browsing.bodies.size and 0 <= done <= parts
  }
}

pub spec fn is_another(thing: Thing, who: Int) -> Bool {
  if thing is :animal(other, _) { other != who } else { true }
}

pub spec fn disc_of(browsing: Browsing, parts: Int, thing: Thing) -> Disc {
  require is_there(browsing, parts, thing)

  match thing {
    :obstacle(spot) => Disc { center: place_of(spot).times(parts), decimeters: obstacle_decimeters }
    :animal(who, done) => Disc {
      center: along(browsing.strides[who], parts, done),
      decimeters: 10 * browsing.bodies[who].species.width,
    }
  }
}

// Whether there are at least this many decimeters between two discs' edges.
pub spec fn has_gap(a: Disc, b: Disc, parts: Int, decimeters: Int) -> Bool {
  spans(b.center.minus(a.center), (a.decimeters + b.decimeters + 2 * decimeters) * parts)
}

// However far a body has got through its step, it doesn't overlap a trunk, a boulder or the wall,
// or another body, however far that has got through its own.
pub proof fn nothing_is_overlapped(
  browsing: Browsing,
  parts: Int,
  who: Int,
  done: Int,
  thing: Thing,
) {
  require is_there(browsing, parts, :animal(who, done))
  require is_there(browsing, parts, thing) and is_another(thing, who)

  spec body = disc_of(browsing, parts, :animal(who, done))
  claim has_gap(body, disc_of(browsing, parts, thing), parts, 0)

  if thing is :obstacle(spot) { clears_obstacle(browsing.strides[who], parts, done, spot) }
  if thing is :animal(other, other_done) {
    clears_stride(browsing.strides[who], browsing.strides[other], parts, done, other_done)
  }
}

// Whenever the middle of a body is on the line between two other things, the gap between them is at
// least as wide as it is. Each may be a trunk, a boulder, the wall, or an animal that stands or
// walks.
pub proof fn no_narrow_gap_is_crossed(
  browsing: Browsing,
  parts: Int,
  who: Int,
  done: Int,
  left: Thing,
  right: Thing,
) {
  require is_there(browsing, parts, :animal(who, done))
  require is_there(browsing, parts, left) and is_another(left, who)
  require is_there(browsing, parts, right) and is_another(right, who)

  spec body = disc_of(browsing, parts, :animal(who, done))
  spec a = disc_of(browsing, parts, left)
  spec b = disc_of(browsing, parts, right)
  claim if are_opposite(a.center.minus(body.center), b.center.minus(body.center)) {
    has_gap(a, b, parts, body.decimeters)
  }

  // The body clears the left side,
  nothing_is_overlapped(browsing, parts, who, done, left)

  // and the right, and those two distances add up.
  nothing_is_overlapped(browsing, parts, who, done, right)
  opposite_spans_add(
    a.center.minus(body.center),
    b.center.minus(body.center),
    (body.decimeters + a.decimeters) * parts,
    (body.decimeters + b.decimeters) * parts,
  )
}

spec fn place_of(spot: Spot) -> Place { Place { q: spot.q, r: spot.r } }

spec fn Place.plus(self, other: Place) -> Place { Place { q: @q + other.q, r: @r + other.r } }

spec fn Place.minus(self, other: Place) -> Place { Place { q: @q - other.q, r: @r - other.r } }

spec fn Place.times(self, factor: Int) -> Place { Place { q: @q * factor, r: @r * factor } }

spec fn twice_dot(a: Place, b: Place) -> Int {
  2 * a.q * b.q + a.q * b.r + a.r * b.q + 2 * a.r * b.r
}

spec fn are_opposite(a: Place, b: Place) -> Bool { a.q * b.r == a.r * b.q and twice_dot(a, b) <= 0 }

spec fn along(stride: Stride, parts: Int, done: Int) -> Place {
  place_of(stride.from).times(parts - done).plus(place_of(stride.to).times(done))
}

// Whether an offset is long enough to keep two discs apart, given the sum of their widths.
spec fn spans(offset: Place, decimeters: Int) -> Bool { span_together(offset, offset, decimeters) }

// If two offsets do this, and each spans by itself, then so does every offset between them.
spec fn span_together(a: Place, b: Place, decimeters: Int) -> Bool {
  200 * twice_dot(a, b) >= decimeters * decimeters
}

spec fn offset(from: Spot, to: Spot) -> Place { place_of(to).minus(place_of(from)) }

proof fn opposite_spans_add(a: Place, b: Place, x: Int, y: Int) {
  require x >= 0 and y >= 0 and spans(a, x) and spans(b, y)
  claim if are_opposite(a, b) { spans(b.minus(a), x + y) }

  if are_opposite(a, b) {
    // Along one line, the dot product is the product of the lengths, apart from its sign.
    prove twice_dot(a, b) * twice_dot(a, b) == twice_dot(a, a) * twice_dot(b, b)
    product_grows(x * x, y * y, 200 * twice_dot(a, a), 200 * twice_dot(b, b))
    roots_keep_order(x * y, -200 * twice_dot(a, b))
  }
}

proof fn roots_keep_order(a: Int, b: Int) {
  require b >= 0 and a * a <= b * b
  claim a <= b
}

proof fn clears_obstacle(stride: Stride, parts: Int, done: Int, spot: Spot) {
  require 0 <= done <= parts and not stride.start().covers(spot) and not stride.end().covers(spot)

  spec widths = 10 * stride.species.width + obstacle_decimeters
  claim spans(place_of(spot).times(parts).minus(along(stride, parts, done)), widths * parts)

  (a, b) = (offset(stride.from, spot), offset(stride.to, spot))

  // Squared distances between patches are whole, which leaves each species a quarter to spare.
  prove 200 * twice_dot(a, a) >= widths * widths + 100
  prove 200 * twice_dot(b, b) >= widths * widths + 100
  sags_little(a, b, parts - done, done, widths)
}

// Along one step, a squared distance drops at most a quarter below the lesser of its two ends.
proof fn sags_little(a: Place, b: Place, x: Int, y: Int, widths: Int) {
  require x >= 0 and y >= 0 and twice_dot(a.minus(b), a.minus(b)) <= 2
  require 200 * twice_dot(a, a) >= widths * widths + 100
  require 200 * twice_dot(b, b) >= widths * widths + 100
  claim spans(a.times(x).plus(b.times(y)), widths * (x + y))

  mul_monotonic(widths * widths + 100, 200 * twice_dot(a, a), x * x)
  mul_monotonic(widths * widths + 100, 200 * twice_dot(b, b), y * y)
  mul_monotonic(widths * widths - 100, 200 * twice_dot(a, b), x * y)
  prove (x - y) * (x - y) >= 0
}

spec fn is_clear_edge(a: Place, b: Place, widths: Int) -> Bool {
  spans(a, widths) and spans(b, widths) and span_together(a, b, widths)
}

proof fn edge_is_clear(stride: Stride, other: Body) {
  require not stride.bumps(other)
  claim is_clear_edge(
    offset(stride.from, other.at),
    offset(stride.to, other.at),
    10 * (stride.species.width + other.species.width),
  )
}

proof fn triangle_is_clear(a: Place, b: Place, c: Place, x: Int, y: Int, z: Int, widths: Int) {
  require is_clear_edge(a, b, widths)
    and is_clear_edge(b, c, widths)
    and is_clear_edge(a, c, widths)
  require x >= 0 and y >= 0 and z >= 0
  claim spans(a.times(x).plus(b.times(y)).plus(c.times(z)), widths * (x + y + z))

  mul_monotonic(widths * widths, 200 * twice_dot(a, a), x * x)
  mul_monotonic(widths * widths, 200 * twice_dot(b, b), y * y)
  mul_monotonic(widths * widths, 200 * twice_dot(c, c), z * z)
  mul_monotonic(widths * widths, 200 * twice_dot(a, b), x * y)
  mul_monotonic(widths * widths, 200 * twice_dot(b, c), y * z)
  mul_monotonic(widths * widths, 200 * twice_dot(a, c), x * z)
}

// As two bodies step, the offset between them stays in a rhombus. Its corners are named for which
// of them has arrived, and a diagonal cuts it into two triangles that are clear.
proof fn clears_stride(a: Stride, b: Stride, parts: Int, x: Int, y: Int) {
  require 0 <= x <= parts and 0 <= y <= parts and not a.meets(b)

  spec widths = 10 * (a.species.width + b.species.width)
  claim spans(along(b, parts, y).minus(along(a, parts, x)), widths * parts)

  (neither, both) = (offset(a.from, b.from), offset(a.to, b.to))
  (first, second) = (offset(a.to, b.from), offset(a.from, b.to))
  edge_is_clear(a, b.start())
  edge_is_clear(a, b.end())
  edge_is_clear(b, a.start())
  edge_is_clear(b, a.end())
  a_diagonal_is_clear(neither, first, second, both, widths)
  if span_together(neither, both, widths) {
    if x >= y {
      triangle_is_clear(neither, first, both, parts - x, x - y, y, widths)
    } else {
      triangle_is_clear(neither, second, both, parts - y, y - x, x, widths)
    }
  } else {
    if x + y <= parts {
      triangle_is_clear(first, neither, second, x, parts - x - y, y, widths)
    } else {
      triangle_is_clear(first, both, second, parts - y, x + y - parts, parts - x, widths)
    }
  }
}

spec fn is_short(a: Place) -> Bool { twice_dot(a, a) <= 2 }

// In a rhombus whose edges are clear, `a` is opposite `d`, and `b` is opposite `c`.
proof fn a_diagonal_is_clear(a: Place, b: Place, c: Place, d: Place, widths: Int) {
  require a.plus(d) == b.plus(c) and is_short(b.minus(a)) and is_short(c.minus(a))
  require is_clear_edge(a, b, widths) and is_clear_edge(a, c, widths)
  require is_clear_edge(b, d, widths) and is_clear_edge(c, d, widths)
  claim span_together(a, d, widths) or span_together(b, c, widths)

  (u, v) = (b.minus(a), c.minus(a))
  no_right_angles(u, v)
  if a != b and a != c and not span_together(a, d, widths) {
    prove twice_dot(a, d) == twice_dot(a, b) + twice_dot(a, c) - twice_dot(a, a)
    prove twice_dot(b, c) == twice_dot(a, d) + twice_dot(u, v)
    prove twice_dot(b, d) == twice_dot(b, c) + twice_dot(a, b) - twice_dot(a, a) + twice_dot(u, u)
  }
}

proof fn no_right_angles(a: Place, b: Place) {
  require is_short(a) and is_short(b)

  spec nowhere = Place { q: 0, r: 0 }
  claim a == nowhere or b == nowhere or twice_dot(a, b) != 0
}
