import ../rules/game { Game, first_valley }
import ../rules/point { center_of }
import ./pose { heading_of }

// This is a little wider than the name is drawn.
fn tag_for(member: Member, at: Point) -> Tag {
  Tag { at, width: 0.4 * F64(member.label.size) + 0.7 }
}

fn expect_readable(tags: [Tag]) {
  for i, tag in tags {
    (left, right) = (tag.at.x - tag.width / 2.0, tag.at.x + tag.width / 2.0)
    expect -3.5 <= left and right <= 49.5 and -3.0 <= tag.at.y - 0.4 and tag.at.y + 0.4 <= 32.0
    for other in tags[..i] {
      expect other.at.x + other.width / 2.0 <= left
        or right <= other.at.x - other.width / 2.0
        or (tag.at.y - other.at.y).abs() >= 0.8
    }
  }
}

test "tags that have room stay just where they belong" {
  wanted = Member.all.map(member => tag_for(member, center_of(member.body().at)))
  expect spread_out(wanted) == wanted
}

test "all through a season with nine, no tag covers another or strays from its animal" {
  var season = Game { ..Game(each(first_valley, 0, 2)), herd: 9 }.start_season(), moved = 0
  while not season.is_over {
    season.advance()
    wanted = Member.all.map(member => {
      (body, animal) = (season.browsing.bodies[Int(member)], season.animals[Int(member)])
      tag_for(member, usual_place(body.species, Pose {
        ..Pose(body),
        heading: heading_of(animal.facing),
      }))
    })

    tags = spread_out(wanted)
    expect_readable(tags)
    for who, tag in tags { expect tag.at.distance_to(wanted[who].at) < 2.0 }
    if tags != wanted { moved += 1 }
  }

  expect moved > 0
}

// The offsets are in centimeters.
fn expect_room_in_huddle(corner: Point, offsets: [(u8, u8)]) {
  wanted = Member.all.map(member => {
    (x, y) = offsets[Int(member)]
    tag_for(member, Point { x: corner.x + F64(x) / 100.0, y: corner.y + F64(y) / 100.0 })
  })

  tags = spread_out(wanted)
  expect_readable(tags)
  for who, tag in tags { expect tag.at.distance_to(wanted[who].at) < 7.5 }
}

test "nine tags find room in the tightest huddle, even in a corner" (offsets: [(u8, u8); 9]) {
  corner = each(Point { x: -3.0, y: 0.0 }, Point { x: 20.0, y: 15.0 }, Point { x: 48.0, y: 29.0 })
  expect_room_in_huddle(corner, offsets)
}

test "two tags that would be exactly edge to edge are parted" {
  expect_room_in_huddle(Point { x: -3.0, y: 0.0 }, [
    (131, 0), (0, 108), (0, 0), (0, 0), (101, 0), (0, 0), (0, 0), (0, 0), (0, 0),
  ])
}

test "a tag that's boxed into a corner finds a place on the slant" {
  expect_room_in_huddle(Point { x: 48.0, y: 29.0 }, [
    (0, 0), (0, 0), (0, 0), (0, 0), (0, 0), (0, 166), (0, 0), (0, 82), (230, 252),
  ])
}
