// The pick that each animal will make when its wave sets out. It's found by playing the very season
// that the player will watch.
import ./game { Game }
import ./season { Season }
import ./stands { Trip }

pub type Forecast = thinking | nothing | sees(Trip)

// It keeps the game that it was worked out for, so that it's never taken for another's.
pub type Foresight { game: Game, forecasts: List<Forecast> }

// After one beat the first wave has picked its stands, and nobody has moved.
pub fn first_beat(game: Game) -> Season {
  var begun = game.start_season()
  begun.advance()
  begun
}

// This plays every wave but the last, so it can be slow.
pub fn foresee(game: Game) -> Foresight {
  var season = first_beat(game)
  var forecasts = List.filled_by(season.animals.size, who => pick_of(season, who))
  while season.next_wave() is some(wave) {
    while season.wave < wave { season.advance() }
    season.advance()
    for who in 0..forecasts.size {
      if season.waves[who] == wave { forecasts[who] = pick_of(season, who) }
    }
  }

  Foresight { game, forecasts }
}

// The first wave's picks are known from the first beat. The others' wait for this game's foresight.
pub fn forecasts_for(game: Game, at_dawn: Season, foresight: Foresight?) -> List<Forecast> {
  if foresight is some(it) and it.game == game { return it.forecasts }
  List.filled_by(at_dawn.animals.size, who => pick_of(at_dawn, who))
}

fn pick_of(season: Season, who: Int) -> Forecast {
  require 0 <= who < season.animals.size

  match season.animals[who].activity {
    :waiting => :thinking
    :walking(trip) => :sees(trip)
    :choosing | :feeding(_) | :stuck | :full => :nothing
  }
}
