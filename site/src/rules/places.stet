// Where the animals start a season.
import ./body { Body }
import ./herd { Member, whole_herd }
import ./hex { Spot }
import ./valley { Valley, index_of }

// There's one for each member of the herd, including those that are yet to join.
pub type Places = List<Spot> where it.size == whole_herd

pub const usual_places: Places = Member.all.map(member => member.body().at)

pub fn bodies_at(places: [Spot]) -> List<Body> {
  require places.size <= whole_herd

  List.filled_by(places.size, who => Body { species: Member.all[who].species, at: places[who] })
}

// Beyond the valley's edge there's only rock, so that's never bare.
pub fn is_bare_shore(valley: Valley, spot: Spot) -> Bool {
  valley.ground(spot) == :shore and valley.cover(spot) == :nothing
}

// Nothing can be planted on the shore, so a body that's wholly on it will always have room.
pub fn is_on_shore(valley: Valley, body: Body) -> Bool {
  is_bare_shore(valley, body.at) and body.footprint().all(spot => is_bare_shore(valley, spot))
}

pub fn has_room_for_all(valley: Valley, places: Places) -> Bool {
  bodies = bodies_at(places)
  for who, body in bodies {
    if not is_on_shore(valley, body) or bodies[..who].any(other => other.overlaps(body)) {
      return false
    }
  }

  true
}
