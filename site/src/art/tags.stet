// The animals' name tags, and how they keep out of each other's way.
import browser
import ../rules/herd { Member }
import ../rules/point { Point }
import ../rules/species { Species }
import ./paint { Pen, disc, line, meters_across, meters_down, raised, text_width, top_left, write }
import ./pose { Pose }
import ./sauropod { hue_of }

const height = 0.8
const gap = 0.1
const chalk = "#fffbe9"

// `at` is its middle.
pub data Tag { at: Point, width: F64 }

// Tags keep at least half a gap between them, so that their edges don't run together.
fn Tag.crowds(self, other: Tag) -> Bool {
  (@at.x - other.at.x).abs() < (@width + other.width + gap) / 2.0
    and (@at.y - other.at.y).abs() < height + gap / 2.0
}

// A tag belongs beside its animal's hind feet.
fn usual_place(species: Species, pose: Pose) -> Point {
  eastward = (2.0 * pose.heading.cos()).clamp(-1.0, 1.0)
  raised(pose.at.moved(0.0, -eastward * (1.5 + 0.4 * F64(species.width))), -0.3)
}

fn Tag.in_picture(self) -> Tag {
  (across, down) = (@width / 2.0 + gap, height / 2.0 + gap)
  x = @at.x.clamp(top_left.x + across, top_left.x + meters_across - across)
  y = @at.y.clamp(top_left.y + down, top_left.y + meters_down - down)
  Tag { ..self, at: Point { x, y } }
}

// The nearest clear place is in line with the tag's own, or else with the edges of the others.
fn Tag.places_among(self, others: [Tag]) -> List<Tag> {
  var xs: List<F64> = [@at.x], ys: List<F64> = [@at.y]
  for other in others {
    (across, down) = ((@width + other.width) / 2.0 + gap, height + gap)
    xs.extend([other.at.x - across, other.at.x + across])
    ys.extend([other.at.y + down, other.at.y - down])
  }

  xs.flat_map(x => ys.map(y => Tag { ..self, at: Point { x, y } }.in_picture()))
}

// Each tag takes the nearest place that's clear of those before it. There's always one above or
// below, since eight tags can block less than half of the picture's height.
fn spread_out(wanted: [Tag]) -> List<Tag> {
  var placed = List<Tag>()
  for tag in wanted {
    clear = tag.places_among(placed).filter(it => placed.all(other => not it.crowds(other)))
    placed.push(clear.min_by(it => it.at.distance_to(tag.at)) else panic("a tag has no room"))
  }

  placed
}

pub fn draw_name_tags(pen: Pen, poses: [Pose], faded: [Int]) {
  wanted = List.filled_by(poses.size, who => Tag {
    at: usual_place(Member.all[who].species, poses[who]),
    width: text_width(pen, Member.all[who].label) + 0.7,
  })

  tags = spread_out(wanted)
  pen.save()

  // A tag that could be taken for another's is tied to its own animal's back.
  for who, tag in tags {
    if poses.any(other => other.at != poses[who].at and other.at.distance_to(tag.at) < 3.3) {
      back = raised(poses[who].at, 0.3 + 0.45 * F64(Member.all[who].species.width))
      pen.global_alpha = strength(faded, who)
      line(pen, tag.at, back, 0.15, ink(who))
      line(pen, tag.at, back, 0.06, chalk)
      disc(pen, back, 0.12, chalk)
    }
  }

  for who, tag in tags {
    half = (tag.width - height) / 2.0
    pen.global_alpha = strength(faded, who)
    line(pen, tag.at.moved(0.0, -half), tag.at.moved(0.0, half), height, ink(who))
    write(pen, Member.all[who].label, tag.at, chalk)
  }

  pen.restore()
}

fn ink(who: Int) -> Text { "hsl({hue_of(Member.all[who].species)} 35% 20%)" }

fn strength(faded: [Int], who: Int) -> F64 {
  if faded.has(who) { 0.6 } else { 1.0 }
}
