// The marks that tell a season's story: where each animal means to go, where it walked, and the
// crescents that it swept.
import browser
import math { tau }
import ../rules/body { Body }
import ../rules/foresight { Forecast }
import ../rules/herd { Wave }
import ../rules/point { Point, center_of }
import ../rules/season { Season }
import ../rules/species { Species }
import ../rules/stands { Trip }
import ../rules/sweep { Stand, widest_swing }
import ./land { clip_to_floor }
import ./paint { Pen, disc, line, outline, oval, trace_path, write }
import ./pose { heading_of }
import ./sauropod { hue_of }

// Draws the marks of the animals in `shown`. There are forecasts only while the player is planting.
pub fn draw_traces(pen: Pen, season: Season, forecasts: [Forecast], shown: [Int]) {
  for who in shown {
    (animal, body) = (season.animals[who], season.browsing.bodies[who])
    pen.save()
    clip_to_floor(pen)
    for stand in animal.stands { draw_crescent(pen, body.species, stand) }

    pen.restore()
    for print in animal.trail { draw_footprints(pen, body.species, print) }
    if animal.activity is :walking(trip) {
      draw_trip(pen, body, trip)
    } else if forecasts.get(who) is some(:sees(trip)) {
      draw_later_trip(pen, body, trip, season.waves[who])
    }
  }
}

pub fn draw_crosses(pen: Pen, season: Season, shown: [Int]) {
  for who in shown {
    for spot in season.animals[who].trampled { draw_crushed(pen, center_of(spot)) }
  }
}

// The mark of a sweep tapers at its ends, like the stroke of a brush.
fn draw_crescent(pen: Pen, species: Species, stand: Stand) {
  (at, heading) = (center_of(stand.at), heading_of(stand.facing))
  (rim, depth) = (F64(species.far) + 0.5, F64(species.far - species.near))
  pen.begin_path()
  pen.arc(at.x, at.y, rim, heading - widest_swing, heading + widest_swing)
  outline(pen, 0.08, "hsl({hue_of(species)} 45% 45% / 0.55)")
  for i in reverse -12..=12 {
    aside = F64(i) / 12.0
    inside = at.moved(heading + aside * widest_swing, rim - depth * (1.0 - aside * aside))
    pen.line_to(inside.x, inside.y)
  }

  pen.fill_style = "hsl({hue_of(species)} 80% 78% / 0.3)"
  pen.fill()
}

fn draw_reach(pen: Pen, species: Species, stand: Stand, width: F64, color: Str) {
  (at, heading) = (center_of(stand.at), heading_of(stand.facing))
  (left, right) = (heading - widest_swing, heading + widest_swing)
  pen.save()
  clip_to_floor(pen)
  pen.begin_path()
  pen.arc(at.x, at.y, F64(species.far) + 0.5, left, right)
  pen.arc(at.x, at.y, F64(species.near) - 0.5, right, left, counterclockwise: true)
  pen.close_path()
  outline(pen, width, color)
  pen.restore()
}

fn draw_trip(pen: Pen, body: Body, trip: Trip) {
  color = "hsl({hue_of(body.species)} 55% 42%)"
  pen.set_line_dash([0.25, 0.3])
  draw_reach(pen, body.species, trip.choice.stand, 0.11, color)
  trace_path(pen, trip.way.map(center_of) + [center_of(body.at)])
  outline(pen, 0.14, color)
  pen.set_line_dash(List<F64>())
  disc(pen, center_of(trip.choice.stand.at), 0.36, "#fffbe9")
  disc(pen, center_of(trip.choice.stand.at), 0.27, color)
}

// A later wave's lines are dotted, and its stand is a ring with the wave's number in it.
fn draw_later_trip(pen: Pen, body: Body, trip: Trip, wave: Wave) {
  (at, color) = (center_of(trip.choice.stand.at), "hsl({hue_of(body.species)} 55% 32%)")
  pen.set_line_dash([0.01, 0.45])
  draw_reach(pen, body.species, trip.choice.stand, 0.16, color)
  trace_path(pen, trip.way.map(center_of) + [center_of(body.at)])
  outline(pen, 0.2, color)
  pen.set_line_dash(List<F64>())
  disc(pen, at, 0.48, color)
  disc(pen, at, 0.39, "#fffbe9")
  write(pen, "{wave}", at, color)
}

fn draw_footprints(pen: Pen, species: Species, print: Stand) {
  (heading, width) = (heading_of(print.facing), F64(species.width))
  size = 0.08 + 0.045 * width
  for (side, behind) in [(-1.0, 0.25), (1.0, 0.75)] {
    at = center_of(print.at).moved(heading, -behind).moved(heading + tau / 4.0, 0.17 * side * width)
    oval(pen, at, size, 0.8 * size, "hsl({hue_of(species)} 30% 25% / 0.35)", tilt: heading)
  }
}

fn draw_crushed(pen: Pen, at: Point) {
  for angle in [0.8, -0.8] {
    line(pen, at.moved(angle, -0.22), at.moved(angle, 0.22), 0.12, "#a8341f")
  }
}
