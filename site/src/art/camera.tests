import ../rules/valley { PatchIndex, spot_of }
import ../touch { Touch }

// A place in the frame, in tenths of a meter.
data Place { x: u16, y: u16 } where x <= 530 and y <= 350

fn Place.point(self) -> Point { Point { x: F64(@x) / 10.0, y: F64(@y) / 10.0 } }

data Pinch { from: (Place, Place), to: (Place, Place) }

fn after(shot: Zoom, pinch: Pinch) -> Zoom {
  var fingers = Touch()
  fingers.land(1, pinch.from.0.point())
  fingers.land(2, pinch.from.1.point())
  fingers.move(1, pinch.to.0.point())
  fingers.move(2, pinch.to.1.point())
  pinched(shot, fingers.motion() else panic("two fingers are down"))
}

fn between(places: (Place, Place)) -> Point { places.0.point().toward(places.1.point(), 0.5) }

fn spread(places: (Place, Place)) -> F64 { places.0.point().distance_to(places.1.point()) }

// How much of the picture is hidden to the west, east, north and south.
fn hidden(shot: Zoom) -> List<F64> {
  (first, last) = (corner_of(shot), seen_at(shot, Point { x: 53.0, y: 35.0 }))
  [first.x + 3.5, 49.5 - last.x, first.y + 3.0, 32.0 - last.y]
}

test "the valley fills its frame, and what's between the fingers stays there until an edge shows" (
  pinches: List<Pinch>,
) {
  var shot = Zoom()
  for pinch in pinches {
    (held, scale) = (seen_at(shot, between(pinch.from)), shot.scale)
    shot = after(shot, pinch)
    (now, edges) = (seen_at(shot, between(pinch.to)), hidden(shot))
    expect edges.all(meters => meters > -1e-9)
    expect now.x.is_near(held.x, 1e-6) or min(edges[0], edges[1]) < 1e-9
    expect now.y.is_near(held.y, 1e-6) or min(edges[2], edges[3]) < 1e-9
    if spread(pinch.from) > 0.0 {
      expect shot.scale.is_near(
        (scale * spread(pinch.to) / spread(pinch.from)).clamp(1.0, 4.0),
        1e-9,
      )
    }
  }
}

fn is_in_sight(shot: Zoom, spot: Spot, margin: F64) -> Bool {
  (first, last, at) = (corner_of(shot), seen_at(shot, Point { x: 53.0, y: 35.0 }), center_of(spot))
  first.x + margin <= at.x <= last.x - margin and first.y + margin <= at.y <= last.y - margin
}

test "any patch can be brought into sight at the same scale, and one that's in sight moves nothing" (
  pinch: Pinch,
  index: PatchIndex,
) {
  (before, spot) = (after(Zoom(), pinch), spot_of(index))
  shot = showing(before, spot)
  expect is_in_sight(shot, spot, 0.499) and shot.scale == before.scale
  if is_in_sight(before, spot, 0.5) { expect corner_of(shot).distance_to(corner_of(before)) < 1e-9 }
}
