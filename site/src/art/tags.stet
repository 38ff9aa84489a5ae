// The animals' name tags, and how they keep out of each other's way.
import browser
import ../rules/herd { Member }
import ../rules/hex { offsets_within }
import ../rules/point { Point, center_of }
import ../rules/species { Species }
import ./paint {
  Pen, chalk, disc, line, meters_across, meters_down, raised, text_width, top_left, write,
}
import ./pose { Pose, is_faded }
import ./sauropod { hue_of }

const height = 0.8
const gap = 0.1
const clearance = 0.2

// A tag that's within this many meters of an animal could be taken for that one's.
const mistakable_distance = 3.3

// `at` is its middle.
pub data Tag { at: Point, width: F64 }

// Tags keep at least half a gap between them, so that their edges don't run together.
fn Tag.crowds(self, other: Tag) -> Bool {
  (@at.x - other.at.x).abs() < (@width + other.width + gap) / 2.0
    and (@at.y - other.at.y).abs() < height + gap / 2.0
}

// A tag belongs beside its animal's hind feet.
fn usual_place(species: Species, pose: Pose) -> Point {
  eastward = (2.0 * pose.heading.cos()).clamp(-1.0, 1.0)
  raised(pose.at.moved(0.0, -eastward * (1.5 + 0.4 * F64(species.width))), -0.3)
}

fn Tag.in_picture(self) -> Tag {
  (across, down) = (@width / 2.0 + gap, height / 2.0 + gap)
  x = @at.x.clamp(top_left.x + across, top_left.x + meters_across - across)
  y = @at.y.clamp(top_left.y + down, top_left.y + meters_down - down)
  Tag { ..self, at: Point { x, y } }
}

// The nearest clear place is in line with the tag's own, or else with the edges of the others.
fn Tag.places_among(self, others: [Tag]) -> List<Tag> {
  var xs: List<F64> = [@at.x], ys: List<F64> = [@at.y]
  for other in others {
    (across, down) = ((@width + other.width) / 2.0 + gap, height + gap)
    xs.extend([other.at.x - across, other.at.x + across])
    ys.extend([other.at.y + down, other.at.y - down])
  }

  xs.flat_map(x => ys.map(y => Tag { ..self, at: Point { x, y } }.in_picture()))
}

// Each tag takes the nearest place that's clear of those before it. There's always one above or
// below, since eight tags can block less than half of the picture's height.
fn spread_out(wanted: [Tag]) -> List<Tag> {
  var placed = List<Tag>()
  for tag in wanted {
    clear = tag.places_among(placed).filter(it => placed.all(other => not it.crowds(other)))
    placed.push(clear.min_by(it => it.at.distance_to(tag.at)) else panic("a tag has no room"))
  }

  placed
}

// Where a tag's line ends.
fn back_of(species: Species, pose: Pose) -> Point {
  raised(pose.at, 0.3 + 0.45 * F64(species.width))
}

// Whether a line runs under the tag, or so near that it could seem to.
fn Tag.is_over(self, from: Point, to: Point) -> Bool {
  (across, down) = (@width / 2.0 + clearance, height / 2.0 + clearance)
  (middle, east, south) = (from.toward(to, 0.5), to.x - from.x, to.y - from.y)

  // A line that misses a box is to one side of it, or above or below it, or passes a corner.
  (middle.x - @at.x).abs() <= across + east.abs() / 2.0
    and (middle.y - @at.y).abs() <= down + south.abs() / 2.0
    and side_of(from, to, @at).abs() <= across * south.abs() + down * east.abs()
}

// Its sign says which side of a line a point is on.
fn side_of(from: Point, to: Point, at: Point) -> F64 {
  (to.x - from.x) * (at.y - from.y) - (to.y - from.y) * (at.x - from.x)
}

fn lines_cross(a: Point, b: Point, c: Point, d: Point) -> Bool {
  side_of(a, b, c) * side_of(a, b, d) < 0.0 and side_of(c, d, a) * side_of(c, d, b) < 0.0
}

// How badly `who`'s tag would be mixed up with the others. A line that runs under the wrong tag is
// worse than two that cross, and a tag that hides the end of any line, even its own, is worst.
fn tangle(tag: Tag, who: Int, tags: [Tag], backs: [Point]) -> Int {
  var total = 4 * backs.count(back => tag.is_over(back, back))
  for other, theirs in tags {
    if other == who { continue }
    if tag.is_over(theirs.at, backs[other]) { total += 3 }
    if theirs.is_over(tag.at, backs[who]) { total += 3 }
    if lines_cross(tag.at, backs[who], theirs.at, backs[other]) { total += 1 }
  }

  total
}

// The ways that a tag can be shifted from where it belongs, shortest first.
const shifts: List<Point> = offsets_within(18)
  .sorted_by(offset => offset.length_squared())
  .map(offset => Point { x: 0.3 * center_of(offset).x, y: 0.3 * center_of(offset).y })

// Moves one tag at a time to the nearest place where it's least tangled. Each move leaves less
// tangle in all, so this ends.
fn untangle(edit tags: List<Tag>, wanted: [Tag], backs: [Point]) {
  var has_moved = true
  while has_moved {
    has_moved = false
    for who, home in wanted {
      var least = tangle(tags[who], who, tags, backs)
      for shift in shifts {
        if least == 0 { break }
        tag = Tag {
          ..home,
          at: Point { x: home.at.x + shift.x, y: home.at.y + shift.y },
        }.in_picture()

        if tags[..who].any(it => tag.crowds(it)) or tags[who + 1..].any(it => tag.crowds(it)) {
          continue
        }

        here = tangle(tag, who, tags, backs)
        if here < least {
          tags[who] = tag
          least = here
          has_moved = true
        }
      }
    }
  }
}

// `home` is where the tag belongs, and `back` is where its line ends, if it has one.
data Placement { tag: Tag, home: Tag, back: Point, has_line: Bool }

fn lay_out(poses: [Pose], width_of: fn(Str) -> F64) -> List<Placement> {
  wanted = List.filled_by(poses.size, who => Tag {
    at: usual_place(Member.all[who].species, poses[who]),
    width: width_of(Member.all[who].label) + 0.7,
  })

  backs = List.filled_by(poses.size, who => back_of(Member.all[who].species, poses[who]))
  var tags = spread_out(wanted)
  untangle(edit tags, wanted, backs)
  List.filled_by(poses.size, who => Placement {
    tag: tags[who],
    home: wanted[who],
    back: backs[who],
    has_line: needs_line(tags[who], wanted[who], poses[who], poses),
  })
}

// A tag that's been pushed aside, or is close to another animal, is tied to its own animal's back.
fn needs_line(tag: Tag, home: Tag, own: Pose, herd: [Pose]) -> Bool {
  tag.at.distance_to(home.at) > height
    or herd.any(other => other.at != own.at and other.at.distance_to(tag.at) < mistakable_distance)
}

pub fn draw_name_tags(pen: Pen, poses: [Pose], picked: Int?) {
  layout = lay_out(poses, name => text_width(pen, name))
  pen.save()
  for who, Placement { tag, back, has_line, .. } in layout {
    if not has_line { continue }
    pen.global_alpha = strength(who, picked)
    line(pen, tag.at, back, 0.15, ink(who))
    line(pen, tag.at, back, 0.06, chalk)
    disc(pen, back, 0.12, chalk)
  }

  for who, Placement { tag, .. } in layout {
    half = (tag.width - height) / 2.0
    pen.global_alpha = strength(who, picked)
    line(pen, tag.at.moved(0.0, -half), tag.at.moved(0.0, half), height, ink(who))
    write(pen, Member.all[who].label, tag.at, chalk)
  }

  pen.restore()
}

fn ink(who: Int) -> Text { "hsl({hue_of(Member.all[who].species)} 35% 20%)" }

fn strength(who: Int, picked: Int?) -> F64 {
  if is_faded(who, picked) { 0.6 } else { 1.0 }
}
