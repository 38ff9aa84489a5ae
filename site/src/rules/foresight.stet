// The pick that each animal will make when its wave sets out. It's found by playing the very season
// that the player will watch.
import ./animal { Activity }
import ./game { Game }
import ./places { body_at }
import ./season { Season }
import ./stands { Trip }

pub type Forecast = thinking | nothing | sees(Trip)

// It keeps the game that it was worked out for, so that it's never taken for another's.
pub type Foresight { game: Game, forecasts: List<Forecast> }
  claim @forecasts.size == @game.herd
  claim every who in 0..@forecasts.size { is_first_pick(@game, who, @forecasts[who]) }

// This is the season that the player watches.
spec fn season_after(game: Game, beats: Int) -> Season? {
  if beats <= 0 { started(game) } else { advanced(try season_after(game, beats - 1)) }
}

// A spec function has to return, and these two calls aren't proved to: a herd could lack room to
// start, and the count of beats could overflow. So each goes through an ordinary function with an
// optional result, which the prover reads as none if the call doesn't return.
fn started(game: Game) -> Season? { game.start_season() }

fn advanced(take season: Season) -> Season? {
  season.advance()
  season
}

spec fn activity_after(game: Game, beats: Int, who: Int) -> Activity? {
  (try (try season_after(game, beats)).animals.get(who)).activity
}

spec fn has_yet_to_pick(game: Game, who: Int, beats: Int) -> Bool {
  every beat in 1..=beats {
    activity_after(game, beat, who) is some(:waiting | :choosing)
  }
}

// On the first beat that the animal is neither waiting nor looking, it has this pick or has none.
spec fn is_first_pick(game: Game, who: Int, forecast: Forecast) -> Bool {
  any beat: Int { picks_first_on(game, who, forecast, beat) }
}

spec fn picks_first_on(game: Game, who: Int, forecast: Forecast, beat: Int) -> Bool {
  beat > 0 and has_yet_to_pick(game, who, beat - 1) and match activity_after(game, beat, who) {
    some(:walking(trip)) => forecast == :sees(trip)
    some(:feeding(_) | :stuck | :full) => forecast == :nothing
    some(:waiting | :choosing) | none => false
  }
}

// After one beat the first wave has picked its stands, and nobody has moved.
pub fn first_beat(game: Game) -> Season {
  claim result == season_after(game, 1)

  // This is what's drawn while the player plants, and the season goes on from it.
  claim result.browsing.bodies.size == game.herd
  claim every who, body in result.browsing.bodies { body == body_at(who, game.places[who]) }
  claim every animal in result.animals { animal.steps == 0 }

  var begun = game.start_season()
  begun.advance()
  begun
}

// This plays every wave but the last, so it can be slow.
pub fn foresee(game: Game) -> Foresight {
  claim result.game == game

  var season = game.start_season(), forecasts = List.filled(game.herd, Forecast.thinking), beats = 0
  while forecasts.has(:thinking) {
    invariant beats >= 0 and season == season_after(game, beats) and forecasts.size == game.herd
    invariant every who in 0..forecasts.size {
      if forecasts[who] is :thinking {
        has_yet_to_pick(game, who, beats)
      } else {
        is_first_pick(game, who, forecasts[who])
      }
    }

    season.advance()
    beats += 1
    prove season == season_after(game, beats)
    prove every who in 0..forecasts.size {
      if forecasts[who] is :thinking and pick_of(season, who) is not :thinking {
        picks_first_on(game, who, pick_of(season, who), beats)
      }
    }

    forecasts = List.filled_by(game.herd, who => if forecasts[who] is :thinking {
      pick_of(season, who)
    } else {
      forecasts[who]
    })
  }

  Foresight { game, forecasts }
}

// The first wave's picks are known from the first beat. The others' wait for this game's foresight.
pub fn forecasts_for(game: Game, at_dawn: Season, foresight: Foresight?) -> List<Forecast> {
  claim if at_dawn == season_after(game, 1) and at_dawn.animals.size == game.herd {
    result.size == game.herd and every who in 0..result.size {
      result[who] is :thinking or is_first_pick(game, who, result[who])
    }
  }

  claim if foresight is some(it) and it.game == game { result == it.forecasts }

  if foresight is some(it) and it.game == game { return it.forecasts }
  List.filled_by(at_dawn.animals.size, who => pick_of(at_dawn, who))
}

fn pick_of(season: Season, who: Int) -> Forecast {
  require 0 <= who < season.animals.size

  match season.animals[who].activity {
    :waiting | :choosing => :thinking
    :walking(trip) => :sees(trip)
    :feeding(_) | :stuck | :full => :nothing
  }
}
