// A valley's story so far: what's planted, the seeds in hand, and how each season went.
import json { Json }
import ./herd { HerdSize, bodies, first_herd, whole_herd }
import ./hex { Spot }
import ./planting { Tool }
import ./season { Season }
import ./valley { Valley, index_of }
import ./wilds { wild_valley }

// Everyone begins in the same valley, which is known to be winnable.
pub const first_valley = 4

const first_seeds = 100
pub const seeds_each_season = 60
pub const seeds_for_thrift = 40

pub data Report { herd: HerdSize, fed: u16, mouthfuls: u16, steps: u16, trampled: u16 }

pub fn report_on(season: Season) -> Report {
  Report {
    herd: season.animals.size,
    fed: u16(season.animals.count(animal => animal.activity is :full)),
    mouthfuls: u16(season.browsing.eaten.sum()),
    steps: u16(season.animals.sum(animal => animal.steps)),
    trampled: u16(season.trampled.size),
  }
}

pub fn Report.is_all_fed(self) -> Bool { @fed == @herd }

pub fn Report.is_triumph(self) -> Bool { @fed == whole_herd }

pub fn Report.mouthfuls_per_step(self) -> F64 { F64(@mouthfuls) / F64(max(@steps, 1)) }

// Every season earns something, so a player can always recover.
pub fn Report.seeds_earned(self) -> Size {
  seeds_each_season + seeds_for_thrift * Int(@mouthfuls) / max(@steps, 1)
}

pub data Game {
  valley: Valley,
  seeds: Size = first_seeds,
  herd: HerdSize = first_herd,
  journal: List<Report> = [],
}

pub Game is Json

pub fn Game.new(seed: Int) -> Game { Game { valley: wild_valley(seed) } }

// This is none for text that isn't a game, or is one in which the herd has no room to start.
pub fn read_game(text: Str) -> Game? {
  game = try json.try_decode<Game>(text)
  if bodies(game.herd).all(body => body.fits(game.valley)) { game } else { none }
}

// Uses a tool on each patch that it suits, until the seeds run out. Returns those that it changed.
pub fn Game.place(edit self, tool: Tool, spots: [Spot]) -> List<Spot> {
  claim @seeds == old @seeds - result.size * tool.cost

  var changed = List<Spot>()
  for spot in spots {
    if @seeds < tool.cost { break }
    index = index_of(spot) else continue
    @valley.patches[index] = tool.applied_to(@valley.patches[index]) else continue
    @seeds -= tool.cost
    changed.push(spot)
  }

  changed
}

pub fn Game.start_season(self) -> Season { Season(@valley, bodies(@herd)) }

// The valley keeps its scars and regrows. If nobody went hungry, another animal joins.
pub fn Game.end_season(edit self, season: Season) {
  report = report_on(season)
  @valley = season.browsing.valley
  @valley.regrow()
  @seeds += report.seeds_earned()
  if report.is_all_fed() and @herd < whole_herd { @herd += 1 }
  @journal.push(report)
}
