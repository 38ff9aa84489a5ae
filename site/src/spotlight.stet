// The animal that the player has picked out. It's no part of the game, and is never saved.
import ./play

// This is its place in the herd.
pub var picked: Int? = none

pub fn toggle(who: Int) {
  @picked = if @picked == who { none } else { who }
}

pub fn show_everyone() { @picked = none }

// Another tab can start a new valley, whose herd is smaller.
task forget_missing_animal {
  restart on play.game.herd

  if @picked is some(who) and who >= play.game.herd { show_everyone() }
}
