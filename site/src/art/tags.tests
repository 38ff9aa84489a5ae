import random
import ../rules/game { Game, first_valley }
import ../rules/hex { spot_at }
import ../rules/moving { move_animal }
import ../rules/point { center_of }
import ../rules/scenes { season_of }
import ../rules/season { Season }
import ./pose { heading_of }

// This is a little wider than the name is drawn.
fn tag_for(member: Member, at: Point) -> Tag {
  Tag { at, width: 0.4 * F64(member.label.size) + 0.7 }
}

fn expect_readable(tags: [Tag]) {
  for i, tag in tags {
    (left, right) = (tag.at.x - tag.width / 2.0, tag.at.x + tag.width / 2.0)
    expect -3.5 <= left and right <= 49.5 and -3.0 <= tag.at.y - 0.4 and tag.at.y + 0.4 <= 32.0
    for other in tags[..i] {
      expect other.at.x + other.width / 2.0 <= left
        or right <= other.at.x - other.width / 2.0
        or (tag.at.y - other.at.y).abs() >= 0.8
    }
  }
}

test "tags that have room stay just where they belong" {
  wanted = Member.all.map(member => tag_for(member, center_of(member.usual_body().at)))
  expect spread_out(wanted) == wanted
}

test "all through a season with nine, no tag covers another or strays from its animal" {
  var season = Game { ..Game(each(first_valley, 0, 2)), herd: 9 }.start_season(), moved = 0
  while not season.is_over {
    season.advance()
    wanted = Member.all.map(member => {
      (body, animal) = (season.browsing.bodies[Int(member)], season.animals[Int(member)])
      tag_for(member, usual_place(body.species, Pose {
        ..Pose(body),
        heading: heading_of(animal.facing),
      }))
    })

    tags = spread_out(wanted)
    expect_readable(tags)
    for who, tag in tags { expect tag.at.distance_to(wanted[who].at) < 2.0 }
    if tags != wanted { moved += 1 }
  }

  expect moved > 0
}

// The offsets are in centimeters.
fn expect_room_in_huddle(corner: Point, offsets: [(u8, u8)]) {
  wanted = Member.all.map(member => {
    (x, y) = offsets[Int(member)]
    tag_for(member, Point { x: corner.x + F64(x) / 100.0, y: corner.y + F64(y) / 100.0 })
  })

  tags = spread_out(wanted)
  expect_readable(tags)
  for who, tag in tags { expect tag.at.distance_to(wanted[who].at) < 7.5 }
}

test "nine tags find room in the tightest huddle, even in a corner" (offsets: [(u8, u8); 9]) {
  corner = each(Point { x: -3.0, y: 0.0 }, Point { x: 20.0, y: 15.0 }, Point { x: 48.0, y: 29.0 })
  expect_room_in_huddle(corner, offsets)
}

test "two tags that would be exactly edge to edge are parted" {
  expect_room_in_huddle(Point { x: -3.0, y: 0.0 }, [
    (131, 0), (0, 108), (0, 0), (0, 0), (101, 0), (0, 0), (0, 0), (0, 0), (0, 0),
  ])
}

test "a tag that's boxed into a corner finds a place on the slant" {
  expect_room_in_huddle(Point { x: 48.0, y: 29.0 }, [
    (0, 0), (0, 0), (0, 0), (0, 0), (0, 0), (0, 166), (0, 0), (0, 82), (230, 252),
  ])
}

fn poses_in(season: Season) -> List<Pose> {
  List.filled_by(season.animals.size, who => Pose {
    ..Pose(season.browsing.bodies[who]),
    heading: heading_of(season.animals[who].facing),
  })
}

fn wanted_for(poses: [Pose]) -> List<Tag> {
  Member.all.map(member => tag_for(member, usual_place(member.species, poses[Int(member)])))
}

// Each animal's tag, and the other end of its line.
fn laid_out(poses: [Pose]) -> (List<Tag>, List<Point>) {
  wanted = wanted_for(poses)
  backs = Member.all.map(member => back_of(member.species, poses[Int(member)]))
  var tags = spread_out(wanted)
  untangle(edit tags, wanted, backs)
  (tags, backs)
}

// Walks along each line, and lists the others' tags that it comes within a hand's breadth of.
fn strayed_under(tags: [Tag], backs: [Point]) -> List<(Member, Member)> {
  var found = List<(Member, Member)>()
  for who, tag in tags {
    along = List.filled_by(101, i => tag.at.toward(backs[who], F64(i) / 100.0))
    for other, it in tags {
      is_under = along.any(
        at => (at.x - it.at.x).abs() < it.width / 2.0 + 0.1 and (at.y - it.at.y).abs() < 0.5
      )
      if other != who and is_under { found.push((Member.all[who], Member.all[other])) }
    }
  }

  found
}

test "at the end of the first valley's season with nine, Atlas's line is clear of Juniper's tag" {
  poses = poses_in(season_of(Game { ..Game(first_valley), herd: 9 }))
  (tags, backs) = laid_out(poses)
  expect strayed_under(spread_out(wanted_for(poses)), backs).has((:atlas, :juniper))
  expect strayed_under(tags, backs) == []
  for who, tag in tags {
    for other in 0..who {
      expect not lines_cross(tag.at, backs[who], tags[other].at, backs[other])
    }
  }
}

fn expect_easy_to_follow(poses: [Pose]) {
  (tags, backs) = laid_out(poses)
  expect_readable(tags)
  expect strayed_under(tags, backs) == []
  for who, home in wanted_for(poses) {
    (tag, back) = (tags[who], backs[who])
    expect tag.at.distance_to(home.at) < 5.6
    expect (tag.at.x - back.x).abs() > tag.width / 2.0 or (tag.at.y - back.y).abs() > 0.4
  }
}

test "all through a season with nine, no line runs under another animal's tag" {
  set_time_limit(120s)
  var season = Game { ..Game(each(first_valley, 2, 11)), herd: 9 }.start_season()
  while not season.is_over {
    season.advance()
    expect_easy_to_follow(poses_in(season))
  }
}

test "no line runs under another's tag when the herd is moved into a huddle on the shore" {
  seed = each(0..20)
  var rng = random.new(seed), game = Game { ..Game(seed), herd: 9 }
  for _ in 0..300 {
    who = rng.below(9)
    from = game.places[who]
    to = spot_at(rng.below(6), rng.below(max(from.r, 1)))
    _ = move_animal(edit game, who, from, to) catch _ { continue }

    expect_easy_to_follow(game.bodies().map(body => Pose(body)))
  }
}

test "at their usual places, no tag is moved for a line" {
  poses = Member.all.map(member => Pose(member.usual_body()))
  expect laid_out(poses).0 == spread_out(wanted_for(poses))
}
