// Moving an animal to another starting place.
import ./game { Game }
import ./hex { Spot }
import ./places { Places, all_have_room, body_at, is_bare_shore, is_on_shore, with_newcomers }

// Why a move can't be made.
pub type Refusal = no_animal | same_place | off_shore | over_edge | taken | no_room_to_join

// The keyboard takes the animal that's over its cursor. Two bodies that are side by side can share
// a patch, which then goes to the nearer.
pub fn animal_for_keyboard(game: Game, spot: Spot) -> Int? {
  claim if result is some(who) {
    0 <= who < game.herd and body_at(who, game.places[who]).covers(spot)
  } else {
    every who in 0..game.herd { not body_at(who, game.places[who]).covers(spot) }
  }

  herd = game.bodies()
  List
    .filled_by(herd.size, who => who)
    .filter(who => herd[who].covers(spot))
    .min_by(who => herd[who].at.distance_squared(spot))
}

// Makes `to` the starting place of the animal that a press on `from` took hold of, if it took one.
pub fn move_animal(edit game: Game, held: Int?, from: Spot, to: Spot) {
  // A move never changes the valley or the seeds, and one that's refused changes nothing at all.
  claim game == Game { ..old game, places: game.places }
  claim if fails { game == old game }

  // A press with no drag moves nobody.
  claim if to == from { fails }

  // The animal that was pressed is where it was let go, and the rest of the herd is where it was.
  claim if succeeds {
    held is some(moved) and 0 <= moved < game.herd and every who in 0..game.herd {
      game.places[who] == if who == moved { to } else { (old game).places[who] }
    }
  }

  // A drag that would move an animal is refused only if there's then no way to fit in all nine.
  claim if fails
      and held is some(moved)
      and 0 <= moved < game.herd
      and to != from
      and to != game.places[moved] {
    every places: Places {
      not all_have_room(game.valley, places) or any who in 0..game.herd {
        places[who] != if who == moved { to } else { game.places[who] }
      }
    }
  }

  // No move leaves anyone without room to start, now or when they join.
  claim if (old game).has_room() { game.has_room() }

  who = held else fail Refusal.no_animal

  // Another tab can start a new valley in mid-drag, and its herd may be smaller.
  if not (0 <= who < game.herd) { fail Refusal.no_animal }
  var herd = game.bodies()
  if to == from or to == herd[who].at { fail Refusal.same_place }
  herd[who].at = to
  if not is_bare_shore(game.valley, to) { fail Refusal.off_shore }
  if not is_on_shore(game.valley, herd[who]) { fail Refusal.over_edge }
  for other, body in herd {
    if other != who and body.overlaps(herd[who]) { fail Refusal.taken }
  }

  game.places = with_newcomers(game.valley, herd) else fail Refusal.no_room_to_join
}

// This is none if the move can be made.
pub fn refusal_of(take game: Game, held: Int?, from: Spot, to: Spot) -> Refusal? {
  _ = move_animal(edit game, held, from, to) catch refusal { return refusal }
  none
}
