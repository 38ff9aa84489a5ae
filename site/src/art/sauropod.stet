// A sauropod is a spine of beads, from the tip of its tail to its snout, on four legs.
import browser
import math { tau }
import ../rules/point { Point }
import ../rules/species { Species }
import ./paint { Pen, disc, line, outline, oval, raised, trace_path }
import ./pose { Pose }

const outline_width = 0.05

// `girth` is the body's radius, and `hip` and `shoulder` are heights.
data Build { hue: Int, girth: F64, hip: F64, shoulder: F64, tail: F64 }

table build_of(species: Species) -> Build {
  :europasaurus  => Build { hue: 17, girth: 0.44, hip: 0.7, shoulder: 0.8, tail: 2.2 }
  :diplodocus    => Build { hue: 208, girth: 0.74, hip: 1.2, shoulder: 1.1, tail: 4.4 }
  :brachiosaurus => Build { hue: 312, girth: 1.05, hip: 1.45, shoulder: 1.95, tail: 3.3 }
}

data Bead { ground: Point, height: F64, radius: F64 }

fn Bead.seen(self) -> Point { raised(@ground, @height) }

pub fn hue_of(species: Species) -> Int { build_of(species).hue }

pub fn draw_sauropod(pen: Pen, species: Species, pose: Pose, clock: F64) {
  build = build_of(species)
  spine = tail(build, pose, clock) + torso(build, pose) + neck(build, pose)
  draw_shadow(pen, build, pose, spine)
  draw_legs(pen, build, pose)
  draw_spine(pen, spine, 1.0, outline_width, "hsl({build.hue} 40% 22%)")
  draw_spine(pen, spine, 1.0, 0.0, "hsl({build.hue} 34% 45%)")
  draw_spine(pen, spine, 0.72, 0.0, "hsl({build.hue} 46% 62%)")
  draw_markings(pen, build, spine)
}

// Whether a point of the picture is on the torso as it's drawn, with its outline.
pub fn is_on_torso(species: Species, pose: Pose, at: Point) -> Bool {
  beads = torso(build_of(species), pose)
  for i in 1..beads.size {
    (back, front) = (beads[i - 1], beads[i])
    reach = (back.radius + front.radius) / 2.0 + outline_width
    if at.distance_to_line(back.seen(), front.seen()) <= reach { return true }
  }

  false
}

fn tail(build: Build, pose: Pose, clock: F64) -> List<Bead> {
  hips = pose.at.moved(pose.heading, -0.75 * build.girth)
  List.filled_by(14, i => {
    out = 1.0 - F64(i) / 13.0
    sway = out * (0.2 * (1.3 * clock + pose.stride - 2.5 * out).sin() - 0.3 * pose.neck.swing)
    Bead {
      ground: hips.moved(pose.heading + sway, -out * build.tail),
      height: build.hip * (1.0 - 0.45 * out),
      radius: 0.04 + 0.72 * build.girth * (1.0 - out).pow(2.2),
    }
  })
}

fn torso(build: Build, pose: Pose) -> List<Bead> {
  List.filled_by(5, i => {
    along = F64(i - 2) / 4.0
    Bead {
      ground: pose.at.moved(pose.heading, along * build.girth),
      height: build.hip + (build.shoulder - build.hip) * (0.5 + along / 1.5),
      radius: build.girth * (1.0 - 0.45 * along * along),
    }
  })
}

// The neck leaves the shoulders straight ahead, and curves round to the head.
fn neck(build: Build, pose: Pose) -> List<Bead> {
  shoulders = pose.at.moved(pose.heading, 0.75 * build.girth)
  bend = pose.at.moved(pose.heading + 0.4 * pose.neck.swing, 0.55 * pose.neck.reach)
  head = pose.at.moved(pose.heading + pose.neck.swing, pose.neck.reach)
  throat = 0.07 + 0.11 * build.girth
  var beads = List.filled_by(16, i => {
    out = F64(i) / 15.0
    rise = out * out * (3.0 - 2.0 * out)
    Bead {
      ground: shoulders.toward(bend, out).toward(bend.toward(head, out), out),
      height: build.shoulder + (pose.neck.lift - build.shoulder) * rise,
      radius: throat + 0.58 * build.girth * (1.0 - out).pow(3.0),
    }
  })

  for (ahead, size) in [(0.8, 1.5), (1.6, 1.5), (3.0, 0.7)] {
    ground = head.moved(bend.angle_to(head), ahead * throat)
    beads.push(Bead { ground, height: pose.neck.lift - 0.02 * ahead, radius: size * throat })
  }

  beads
}

fn draw_shadow(pen: Pen, build: Build, pose: Pose, spine: [Bead]) {
  shade = "rgb(30 40 20 / 0.18)"
  oval(pen, pose.at, 1.5 * build.girth, 1.05 * build.girth, shade, tilt: pose.heading)
  trace_path(pen, spine.map(bead => bead.ground))
  outline(pen, 0.4 * build.girth, shade)
}

// Legs at opposite corners swing together, and the far ones are drawn first.
fn draw_legs(pen: Pen, build: Build, pose: Pose) {
  legs = [(-1.0, -1.0), (-1.0, 1.0), (1.0, -1.0), (1.0, 1.0)].map(((end, side)) => {
    under = pose.at
      .moved(pose.heading, (0.65 * end + 0.12 * side) * build.girth)
      .moved(pose.heading + tau / 4.0, 0.42 * side * build.girth)
    swing = end * side * (2.2 * pose.stride / build.girth.sqrt()).sin()
    (under, under.moved(pose.heading, 0.35 * swing * build.girth))
  })

  for (under, foot) in legs.sorted_by(leg => leg.0.y) {
    line(pen, raised(under, build.hip), foot, 0.5 * build.girth + 0.1, "hsl({build.hue} 40% 22%)")
    line(pen, raised(under, build.hip), foot, 0.5 * build.girth, "hsl({build.hue} 32% 41%)")
  }
}

// A `share` of less than 1 paints only the upper side, where the light falls.
fn draw_spine(pen: Pen, spine: [Bead], share: F64, border: F64, color: Str) {
  pen.stroke_style = color
  for i in 1..spine.size {
    ends = spine[i - 1..i + 1]
    trace_path(pen, ends.map(bead => raised(bead.seen(), (1.0 - share) * bead.radius)))
    pen.line_width = (ends[0].radius + ends[1].radius) * share + 2.0 * border
    pen.stroke()
  }
}

fn draw_markings(pen: Pen, build: Build, spine: [Bead]) {
  for i in 4..spine.size - 5 by 2 {
    back = raised(spine[i].seen(), 0.55 * spine[i].radius)
    disc(pen, back, 0.03 + 0.12 * spine[i].radius, "hsl({build.hue} 75% 82%)")
  }

  skull = spine[spine.size - 2]
  eye = raised(skull.seen(), 0.3 * skull.radius)
  disc(pen, eye, 0.1, "#fffbe9")
  disc(pen, eye, 0.06, "#20161a")
}
