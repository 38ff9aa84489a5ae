// Where the animals start a season.
import ./body { Body }
import ./herd { Member, whole_herd }
import ./hex { Spot }
import ./valley { Valley, patch_count, spot_of }

// There's one for each member of the herd, including those that are yet to join.
pub type Places = List<Spot> where it.size == whole_herd

pub const usual_places: Places = Member.all.map(member => member.body().at)

pub fn bodies_at(places: [Spot]) -> List<Body> {
  require places.size <= whole_herd

  List.filled_by(places.size, who => Body { species: Member.all[who].species, at: places[who] })
}

// Beyond the valley's edge there's only rock, so that's never bare.
pub fn is_bare_shore(valley: Valley, spot: Spot) -> Bool {
  valley.ground(spot) == :shore and valley.cover(spot) == :nothing
}

// Nothing can be planted on the shore, so a body that's wholly on it will always have room.
pub fn is_on_shore(valley: Valley, body: Body) -> Bool {
  is_bare_shore(valley, body.at) and body.footprint().all(spot => is_bare_shore(valley, spot))
}

pub fn has_room_for_all(valley: Valley, places: Places) -> Bool {
  bodies = bodies_at(places)
  for who, body in bodies {
    if not is_on_shore(valley, body) or bodies[..who].any(other => other.overlaps(body)) {
      return false
    }
  }

  true
}

// Keeps a place for each animal that's yet to join, after those that are given. It's none if they
// can't all have one.
pub fn with_newcomers(valley: Valley, herd: [Body]) -> Places? {
  require herd.size <= whole_herd

  choices = Member.all[herd.size..].map(member => free_places(valley, herd, member))
  (herd + try one_of_each(choices)).map(body => body.at)
}

// Its usual place comes first, and then the rest from the nearest to the furthest.
fn free_places(valley: Valley, herd: [Body], member: Member) -> List<Body> {
  usual = member.body()
  List
    .filled_by(patch_count, index => Body { ..usual, at: spot_of(index) })
    .filter(body => is_on_shore(valley, body) and not herd.any(other => other.overlaps(body)))
    .sorted_by(body => body.at.distance_squared(usual.at))
}

// Takes the first body of each list that still leaves a choice for all the lists after it.
fn one_of_each(choices: [List<Body>]) -> List<Body>? {
  if choices.is_empty() { return [] }

  // Giving up early saves trying every way to place the others first.
  if choices.any(bodies => bodies.is_empty()) { return none }
  for body in choices[0] {
    left = choices[1..].map(bodies => bodies.filter(other => not body.overlaps(other)))
    if one_of_each(left) is some(rest) { return [body] + rest }
  }

  none
}
