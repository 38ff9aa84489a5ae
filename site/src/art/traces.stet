// The marks that tell a season's story: where each animal means to go, where it walked, and the
// crescents that it swept.
import browser
import math { tau }
import ../rules/animal { Animal }
import ../rules/body { Body }
import ../rules/foresight { Forecast }
import ../rules/herd { Wave }
import ../rules/point { Point, center_of }
import ../rules/season { Season }
import ../rules/species { Species }
import ../rules/stands { Trip }
import ../rules/sweep { Stand, widest_swing }
import ./land { clip_to_floor }
import ./paint { Pen, chalk, disc, line, outline, oval, trace_path, write }
import ./pose { heading_of, is_faded }
import ./sauropod { hue_of }

// A pick is drawn dashed, and a later wave's forecast is drawn dotted.
table Lines | dash: F64 | space: F64 | reach_width: F64 | way_width: F64 | lightness: Int {
  dashed    | 0.25      | 0.3        | 0.11             | 0.14           | 42
  dotted    | 0.01      | 0.45       | 0.16             | 0.2            | 32
}

fn Lines.color(self, species: Species) -> Text { "hsl({hue_of(species)} 55% {@lightness}%)" }

// An animal that's faded has no marks. There are forecasts only while the player is planting.
pub fn draw_traces(pen: Pen, season: Season, forecasts: [Forecast], picked: Int?) {
  // Clipping is slow, so all that could spill over a cliff is drawn in one go.
  pen.save()
  clip_to_floor(pen)
  for who, animal in season.animals {
    if is_faded(who, picked) { continue }
    species = season.browsing.bodies[who].species
    for stand in animal.stands { draw_crescent(pen, species, stand) }
    if trip_of(animal, forecasts.get(who)) is some((trip, lines)) {
      draw_reach(pen, species, trip.choice.stand, lines)
    }
  }

  pen.restore()
  for who, animal in season.animals {
    if is_faded(who, picked) { continue }
    body = season.browsing.bodies[who]
    for print in animal.trail { draw_footprints(pen, body.species, print) }
    if trip_of(animal, forecasts.get(who)) is some((trip, lines)) {
      draw_way(pen, body, trip, lines, season.waves[who])
    }
  }
}

fn trip_of(animal: Animal, forecast: read Forecast?) -> (Trip, Lines)? {
  if animal.activity is :walking(trip) { return (trip, :dashed) }
  if forecast is some(:sees(trip)) { (trip, :dotted) } else { none }
}

pub fn draw_crosses(pen: Pen, season: Season, picked: Int?) {
  for who, animal in season.animals {
    if is_faded(who, picked) { continue }
    for spot in animal.trampled { draw_crushed(pen, center_of(spot)) }
  }
}

// The mark of a sweep tapers at its ends, like the stroke of a brush.
fn draw_crescent(pen: Pen, species: Species, stand: Stand) {
  (at, heading) = (center_of(stand.at), heading_of(stand.facing))
  (rim, depth) = (F64(species.far) + 0.5, F64(species.far - species.near))
  pen.begin_path()
  pen.arc(at.x, at.y, rim, heading - widest_swing, heading + widest_swing)
  outline(pen, 0.08, "hsl({hue_of(species)} 45% 45% / 0.55)")
  for i in reverse -12..=12 {
    aside = F64(i) / 12.0
    inside = at.moved(heading + aside * widest_swing, rim - depth * (1.0 - aside * aside))
    pen.line_to(inside.x, inside.y)
  }

  pen.fill_style = "hsl({hue_of(species)} 80% 78% / 0.3)"
  pen.fill()
}

fn draw_reach(pen: Pen, species: Species, stand: Stand, lines: Lines) {
  (at, heading) = (center_of(stand.at), heading_of(stand.facing))
  (left, right) = (heading - widest_swing, heading + widest_swing)
  pen.begin_path()
  pen.arc(at.x, at.y, F64(species.far) + 0.5, left, right)
  pen.arc(at.x, at.y, F64(species.near) - 0.5, right, left, counterclockwise: true)
  pen.close_path()
  outline_with(pen, lines, lines.reach_width, species)
}

// A dashed way ends in a dot, and a dotted one in a ring with its wave's number.
fn draw_way(pen: Pen, body: Body, trip: Trip, lines: Lines, wave: Wave) {
  (end, color) = (center_of(trip.choice.stand.at), lines.color(body.species))
  trace_path(pen, trip.way.map(center_of) + [center_of(body.at)])
  outline_with(pen, lines, lines.way_width, body.species)
  if lines is :dashed {
    disc(pen, end, 0.36, chalk)
    disc(pen, end, 0.27, color)
  } else {
    disc(pen, end, 0.48, color)
    disc(pen, end, 0.39, chalk)
    write(pen, "{wave}", end, color)
  }
}

fn outline_with(pen: Pen, lines: Lines, width: F64, species: Species) {
  pen.set_line_dash([lines.dash, lines.space])
  outline(pen, width, lines.color(species))
  pen.set_line_dash(List<F64>())
}

fn draw_footprints(pen: Pen, species: Species, print: Stand) {
  (heading, width) = (heading_of(print.facing), F64(species.width))
  size = 0.08 + 0.045 * width
  for (side, behind) in [(-1.0, 0.25), (1.0, 0.75)] {
    at = center_of(print.at).moved(heading, -behind).moved(heading + tau / 4.0, 0.17 * side * width)
    oval(pen, at, size, 0.8 * size, "hsl({hue_of(species)} 30% 25% / 0.35)", tilt: heading)
  }
}

fn draw_crushed(pen: Pen, at: Point) {
  for angle in [0.8, -0.8] {
    line(pen, at.moved(angle, -0.22), at.moved(angle, 0.22), 0.12, "#a8341f")
  }
}
