import random
import ../rules/game { Game, first_valley }
import ../rules/hex { Spot, spot_at }
import ../rules/moving { move_animal }
import ../rules/places { bodies_at }
import ../rules/point { center_of }
import ../rules/scenes { season_of }
import ../rules/season { Season }
import ./pose { heading_of }

// This is a little wider than the name is drawn.
fn width_of(name: Str) -> F64 { 0.4 * F64(name.size) }

fn tag_for(member: Member, at: Point) -> Tag { Tag { at, width: width_of(member.label) + 0.7 } }

fn poses_in(season: Season) -> List<Pose> {
  List.filled_by(season.animals.size, who => Pose {
    ..Pose(season.browsing.bodies[who]),
    heading: heading_of(season.animals[who].facing),
  })
}

fn expect_readable(tags: [Tag]) {
  for i, tag in tags {
    (left, right) = (tag.at.x - tag.width / 2.0, tag.at.x + tag.width / 2.0)
    expect -3.5 <= left and right <= 49.5 and -3.0 <= tag.at.y - 0.4 and tag.at.y + 0.4 <= 32.0
    for other in tags[..i] {
      expect other.at.x + other.width / 2.0 <= left
        or right <= other.at.x - other.width / 2.0
        or (tag.at.y - other.at.y).abs() >= 0.8
    }
  }
}

test "tags that have room stay just where they belong" {
  wanted = Member.all.map(member => tag_for(member, center_of(member.usual_body().at)))
  expect spread_out(wanted) == wanted
}

test "all through a season with nine, no tag covers another or strays from its animal" {
  var season = Game { ..Game(each(first_valley, 0, 2)), herd: 9 }.start_season(), moved = 0
  while not season.is_over {
    season.advance()
    wanted = lay_out(poses_in(season), width_of).map(it => it.home)
    tags = spread_out(wanted)
    expect_readable(tags)
    for who, tag in tags { expect tag.at.distance_to(wanted[who].at) < 2.0 }
    if tags != wanted { moved += 1 }
  }

  expect moved > 0
}

// The offsets are in centimeters.
fn expect_room_in_huddle(corner: Point, offsets: [(u8, u8)]) {
  wanted = Member.all.map(member => {
    (x, y) = offsets[Int(member)]
    tag_for(member, Point { x: corner.x + F64(x) / 100.0, y: corner.y + F64(y) / 100.0 })
  })

  tags = spread_out(wanted)
  expect_readable(tags)
  for who, tag in tags { expect tag.at.distance_to(wanted[who].at) < 7.5 }
}

test "nine tags find room in the tightest huddle, even in a corner" (offsets: [(u8, u8); 9]) {
  corner = each(Point { x: -3.0, y: 0.0 }, Point { x: 20.0, y: 15.0 }, Point { x: 48.0, y: 29.0 })
  expect_room_in_huddle(corner, offsets)
}

test "two tags that would be exactly edge to edge are parted" {
  expect_room_in_huddle(Point { x: -3.0, y: 0.0 }, [
    (131, 0), (0, 108), (0, 0), (0, 0), (101, 0), (0, 0), (0, 0), (0, 0), (0, 0),
  ])
}

test "a tag that's boxed into a corner finds a place on the slant" {
  expect_room_in_huddle(Point { x: 48.0, y: 29.0 }, [
    (0, 0), (0, 0), (0, 0), (0, 0), (0, 0), (0, 166), (0, 0), (0, 82), (230, 252),
  ])
}

// Walks along each line, and lists the others' tags that it comes within a hand's breadth of.
fn strayed_under(tags: [Tag], backs: [Point]) -> List<(Member, Member)> {
  var found = List<(Member, Member)>()
  for who, tag in tags {
    along = List.filled_by(101, i => tag.at.toward(backs[who], F64(i) / 100.0))
    for other, it in tags {
      is_under = along.any(
        at => (at.x - it.at.x).abs() < it.width / 2.0 + 0.1 and (at.y - it.at.y).abs() < 0.5
      )
      if other != who and is_under { found.push((Member.all[who], Member.all[other])) }
    }
  }

  found
}

test "at the end of the first valley's season with nine, Atlas's line is clear of Juniper's tag" {
  layout = lay_out(poses_in(season_of(Game { ..Game(first_valley), herd: 9 })), width_of)
  (tags, backs) = (layout.map(it => it.tag), layout.map(it => it.back))
  expect strayed_under(spread_out(layout.map(it => it.home)), backs).has((:atlas, :juniper))
  expect strayed_under(tags, backs) == []
  for who, tag in tags {
    for other in 0..who {
      expect not lines_cross(tag.at, backs[who], tags[other].at, backs[other])
    }
  }
}

fn expect_easy_to_follow(poses: [Pose]) {
  layout = lay_out(poses, width_of)
  (tags, backs) = (layout.map(it => it.tag), layout.map(it => it.back))
  expect_readable(tags)
  expect strayed_under(tags, backs) == []
  for Placement { tag, home, back, .. } in layout {
    expect tag.at.distance_to(home.at) < 5.6
    expect (tag.at.x - back.x).abs() > tag.width / 2.0 or (tag.at.y - back.y).abs() > 0.4
  }
}

test "all through a season with nine, no line runs under another animal's tag" {
  set_time_limit(120s)
  var season = Game { ..Game(each(first_valley, 2, 11)), herd: 9 }.start_season()
  while not season.is_over {
    season.advance()
    expect_easy_to_follow(poses_in(season))
  }
}

test "no line runs under another's tag when the herd is moved into a huddle on the shore" {
  seed = each(0..20)
  var rng = random.new(seed), game = Game { ..Game(seed), herd: 9 }
  for _ in 0..300 {
    who = rng.below(9)
    from = game.places[who]
    to = spot_at(rng.below(6), rng.below(max(from.r, 1)))
    _ = move_animal(edit game, who, from, to) catch _ { continue }

    expect_easy_to_follow(game.bodies().map(body => Pose(body)))
  }
}

test "at their usual places, no tag is moved for a line" {
  layout = lay_out(Member.all.map(member => Pose(member.usual_body())), width_of)
  expect layout.map(it => it.tag) == spread_out(layout.map(it => it.home))
}

// The places are Pip's and Sedge's.
fn layout_for(places: [Spot]) -> List<Placement> {
  lay_out(bodies_at(places).map(body => Pose(body)), width_of)
}

test "a tag that's at home has a line only if another animal is close to it" {
  // Pip's tag is 1.9 m west of Pip, which puts it 3.1 m from Sedge, or else 4.1 m.
  (column, has_line) = each((5, true), (4, false))
  pip = layout_for([spot_at(10, 10), spot_at(column, 10)])[0]
  expect pip.tag == pip.home and pip.has_line == has_line
}

test "a tag that's been pushed aside has a line, even with no other animal close to it" {
  // The picture's edge pushes Pip's tag in.
  [pip] = layout_for([spot_at(10, 38)]) else panic("there's one animal")
  expect pip.tag.at.distance_to(pip.home.at) > 1.0 and pip.has_line
}
