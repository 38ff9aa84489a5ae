// Moving an animal to another starting place.
import ./game { Game }
import ./hex { Spot }
import ./places { is_bare_shore, is_on_shore, with_newcomers }

// Why a move can't be made.
pub type Refusal = no_animal | same_place | off_shore | over_edge | taken | no_room_to_join

// Two bodies that are side by side can share a patch, which then goes to the nearer.
pub fn animal_at(game: Game, spot: Spot) -> Int? {
  herd = game.bodies()
  List
    .filled_by(herd.size, who => who)
    .filter(who => herd[who].covers(spot))
    .min_by(who => herd[who].at.distance_squared(spot))
}

// Makes `to` the starting place of the animal that's over `from`.
pub fn move_animal(edit game: Game, from: Spot, to: Spot) {
  who = animal_at(game, from) else fail Refusal.no_animal
  var herd = game.bodies()
  if to == from or to == herd[who].at { fail Refusal.same_place }
  herd[who].at = to
  if not is_bare_shore(game.valley, to) { fail Refusal.off_shore }
  if not is_on_shore(game.valley, herd[who]) { fail Refusal.over_edge }
  for other, body in herd {
    if other != who and body.overlaps(herd[who]) { fail Refusal.taken }
  }

  game.places = with_newcomers(game.valley, herd) else fail Refusal.no_room_to_join
}

// This is none if the move can be made.
pub fn refusal_of(take game: Game, from: Spot, to: Spot) -> Refusal? {
  _ = move_animal(edit game, from, to) catch refusal { return refusal }
  none
}
