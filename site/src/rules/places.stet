// Where the animals start a season.
import ./body { Body }
import ./herd { Member, whole_herd }
import ./hex { Spot }
import ./valley { Valley, index_of, patch_count, spot_of }

// There's one for each member of the herd, including those that are yet to join.
pub type Places = List<Spot> where it.size == whole_herd

pub const usual_places: Places = Member.all.map(member => member.usual_body().at)

pub fn bodies_at(places: [Spot]) -> List<Body> {
  require places.size <= whole_herd
  claim result.size == places.size
  claim every who, body in result { body == body_at(who, places[who]) }

  List.filled_by(places.size, who => body_at(who, places[who]))
}

pub fn body_at(who: Int, at: Spot) -> Body {
  require 0 <= who < whole_herd

  Body { species: Member.all[who].species, at }
}

// Beyond the valley's edge there's only rock, so that's never bare.
pub fn is_bare_shore(valley: Valley, spot: Spot) -> Bool {
  valley.ground(spot) == :shore and valley.cover(spot) == :nothing
}

// Nothing can be planted on the shore, so a body that's wholly on it will always have room.
spec fn is_ashore(valley: Valley, body: Body) -> Bool {
  every spot: Spot {
    if body.covers(spot) { is_bare_shore(valley, spot) }
  }
}

// Each of the nine has a place that's all bare shore, and that nobody else is in the way of.
pub spec fn all_have_room(valley: Valley, places: Places) -> Bool {
  every who in 0..whole_herd {
    is_ashore(valley, body_at(who, places[who])) and every other in 0..who {
      not body_at(other, places[other]).overlaps(body_at(who, places[who]))
    }
  }
}

spec fn are_parted(bodies: [Body]) -> Bool {
  every who in 0..bodies.size {
    every other in 0..who { not bodies[other].overlaps(bodies[who]) }
  }
}

pub fn is_on_shore(valley: Valley, body: Body) -> Bool {
  claim result == is_ashore(valley, body)

  is_bare_shore(valley, body.at) and body.footprint().all(spot => is_bare_shore(valley, spot))
}

pub fn has_room_for_all(valley: Valley, places: Places) -> Bool {
  claim result == all_have_room(valley, places)

  bodies = bodies_at(places)
  for who, body in bodies {
    if not is_on_shore(valley, body) or bodies[..who].any(other => other.overlaps(body)) {
      return false
    }
  }

  true
}

spec fn begins_with(places: Places, herd: [Body]) -> Bool {
  require herd.size <= whole_herd

  every who, body in herd { body == body_at(who, places[who]) }
}

// Keeps a place for each animal that's yet to join, after those that are given. It's none only if
// there's no way for them all to have one.
pub fn with_newcomers(valley: Valley, herd: [Body]) -> Places? {
  require herd.size <= whole_herd
  proved require every who, body in herd { body == body_at(who, body.at) }

  claim if result is some(places) { begins_with(places, herd) }
  claim if result is some(places)
      and are_parted(herd)
      and herd.all(body => is_ashore(valley, body)) {
    all_have_room(valley, places)
  }

  claim if result is none {
    every places: Places {
      not (begins_with(places, herd) and all_have_room(valley, places))
    }
  }

  choices = Member.all[herd.size..].map(member => free_places(valley, herd, member))
  prove every places: Places {
    if begins_with(places, herd) and all_have_room(valley, places) {
      is_choice(choices, bodies_at(places)[herd.size..])
    }
  }

  newcomers = try one_of_each(choices)
  prove every i, body in newcomers {
    body == body_at(herd.size + i, body.at)
      and is_ashore(valley, body)
      and every other in herd { not other.overlaps(body) }
  }

  everyone = herd + newcomers
  prove if are_parted(herd) { are_parted(everyone) }
  prove every who, body in everyone { body == body_at(who, body.at) }
  everyone.map(body => body.at)
}

// Its usual place comes first, and then the rest from the nearest to the furthest.
fn free_places(valley: Valley, herd: [Body], member: Member) -> List<Body> {
  claim every body: Body {
    result.has(body)
      == (body.species == member.species
        and is_ashore(valley, body)
        and every other in herd { not other.overlaps(body) })
  }

  usual = member.usual_body()
  anywhere = List.filled_by(patch_count, index => Body { ..usual, at: spot_of(index) })
  prove every body: Body {
    if body.species == member.species and is_ashore(valley, body) {
      index_of(body.at) is some(index) and anywhere[index] == body
    }
  }

  anywhere
    .filter(body => is_on_shore(valley, body) and not herd.any(other => other.overlaps(body)))
    .sorted_by(body => body.at.distance_squared(usual.at))
}

spec fn is_choice(choices: [List<Body>], chosen: [Body]) -> Bool {
  chosen.size == choices.size
    and are_parted(chosen)
    and every i, body in chosen { choices[i].has(body) }
}

// Takes the first body of each list that still leaves a choice for all the lists after it.
fn one_of_each(choices: [List<Body>]) -> List<Body>? {
  claim if result is some(chosen) { is_choice(choices, chosen) }
  claim if result is none {
    every chosen: List<Body> { not is_choice(choices, chosen) }
  }

  if choices.is_empty() { return [] }

  // Giving up early saves trying every way to place the others first.
  if choices.any(bodies => bodies.is_empty()) { return none }
  for tried, body in choices[0] {
    invariant every chosen: List<Body> {
      if is_choice(choices, chosen) { not choices[0][..tried].has(chosen[0]) }
    }

    left = choices[1..].map(bodies => bodies.filter(other => not body.overlaps(other)))
    if one_of_each(left) is some(rest) { return [body] + rest }
    prove every chosen: List<Body> {
      if is_choice(choices, chosen) { chosen[0] != body }
    } by {
      prove if chosen[0] == body { is_choice(left, chosen[1..]) }
    }
  }

  none
}
