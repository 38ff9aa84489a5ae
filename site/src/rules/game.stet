// A valley's story so far: what's planted, the seeds in hand, and how each season went.
import json { Json }
import ./body { Body }
import ./herd { HerdSize, Wave, first_herd, whole_herd }
import ./hex { Spot }
import ./places { Places, all_have_room, bodies_at, body_at, has_room_for_all, usual_places }
import ./planting { Tool }
import ./season { Season }
import ./valley { Patch, Valley, index_of, patch_count, spot_of }
import ./wilds { wild_valley }

// Everyone begins in the same valley, which is known to be winnable.
pub const first_valley = 4

const first_seeds = 100
pub const seeds_each_season = 60
pub const seeds_for_thrift = 40

pub data Report { herd: HerdSize, fed: u16, mouthfuls: u16, steps: u16, trampled: u16 }

pub fn report_on(season: Season) -> Report {
  Report {
    herd: season.animals.size,
    fed: u16(season.animals.count(animal => animal.activity is :full)),
    mouthfuls: u16(season.browsing.eaten.sum()),
    steps: u16(season.animals.sum(animal => animal.steps)),
    trampled: u16(season.animals.sum(animal => animal.trampled.size)),
  }
}

pub fn Report.is_all_fed(self) -> Bool { @fed == @herd }

pub fn Report.is_triumph(self) -> Bool { @fed == whole_herd }

pub fn Report.mouthfuls_per_step(self) -> F64 { F64(@mouthfuls) / F64(max(@steps, 1)) }

// The steps that seeds are worked out from. A hungry animal counts as having walked its whole
// stamina, or else one that stood still and starved would look thrifty.
pub fn counted_steps(season: Season) -> Int {
  spec walked = season.animals.sum(animal => animal.steps)
  claim result >= walked
  claim if every animal in season.animals { animal.activity is :full } { result == walked }

  List.filled_by(season.animals.size, who => steps_counted_for(season, who)).sum()
}

fn steps_counted_for(season: Season, who: Int) -> Int {
  require 0 <= who < season.animals.size

  (animal, species) = (season.animals[who], season.browsing.bodies[who].species)
  if animal.activity is :full { animal.steps } else { species.stamina }
}

pub fn seeds_earned(season: Season) -> Size {
  seeds_for(season.browsing.eaten.sum(), counted_steps(season))
}

// Every season earns something, so a player can always recover.
fn seeds_for(mouthfuls: Size, steps: Size) -> Size {
  seeds_each_season + seeds_for_thrift * mouthfuls / max(steps, 1)
}

// If the others eat and walk the same, an animal's going hungry never earns more than its being
// fed, however far it walked in either season.
pub proof fn going_hungry_never_pays(hungry: Season, fed: Season, who: Int) {
  require 0 <= who < fed.animals.size and hungry.animals.size == fed.animals.size
  require every i in 0..fed.animals.size {
    hungry.browsing.bodies[i].species == fed.browsing.bodies[i].species
  }

  require every other in 0..fed.animals.size {
    other == who
      or (hungry.browsing.eaten[other] == fed.browsing.eaten[other]
        and hungry.animals[other].steps == fed.animals[other].steps)
  }

  require hungry.browsing.eaten[who] < fed.browsing.eaten[who]
  require fed.browsing.eaten[who] == fed.browsing.bodies[who].species.appetite
  claim if seeds_earned(hungry) returns if_hungry and seeds_earned(fed) returns if_fed {
    if_hungry <= if_fed
  }

  prove hungry.browsing.eaten.sum() <= fed.browsing.eaten.sum()
  prove counted_steps(hungry) >= counted_steps(fed)
}

// There's one for each member of the herd, including those that are yet to join.
type Waves = List<Wave> where it.size == whole_herd

pub data Game {
  valley: Valley,
  seeds: Size = first_seeds,
  herd: HerdSize = first_herd,
  journal: List<Report> = [],
  waves: Waves = [1, 1, 1, 1, 1, 1, 1, 1, 1],
  places: Places = usual_places,
}

pub Game is Json

pub fn Game.new(seed: Int) -> Game { Game { valley: wild_valley(seed) } }

// This is none for text that isn't a game, or is one in which an animal could ever lack room to
// start. Bare shore stays bare, since nothing can be planted there.
pub fn read_game(text: Str) -> Game? {
  claim if result is some(saved) { saved.has_room() }

  game = try json.try_decode<Game>(text)
  if has_room_for_all(game.valley, game.places) { game } else { none }
}

pub spec fn Game.has_room(self) -> Bool { all_have_room(@valley, @places) }

// The animals that have joined, at their starting places.
pub fn Game.bodies(self) -> List<Body> { bodies_at(@places[..@herd]) }

// Uses a tool on each patch that it suits, until the seeds run out. Returns those that it changed.
pub fn Game.place(edit self, tool: Tool, spots: [Spot]) -> List<Spot> {
  claim @seeds == old @seeds - result.size * tool.cost
  claim @herd == old @herd and @journal == old @journal and @waves == old @waves
  claim @places == old @places
  claim if (old self).has_room() { @has_room() }

  // The patches that are paid for are just those that changed.
  claim every index in 0..patch_count {
    is_changed_if(
      result.has(spot_of(index)),
      tool,
      (old @valley).patches[index],
      @valley.patches[index],
    )
  }

  claim every spot in result { spots.has(spot) and index_of(spot) is not none }

  // While the seeds last, no patch that the tool suits is passed over.
  claim @seeds < tool.cost
    or every spot in spots { result.has(spot) or not suits(tool, old @valley, spot) }

  var changed = List<Spot>()
  for spot in spots {
    if @seeds < tool.cost { break }
    index = index_of(spot) else continue
    @valley.patches[index] = tool.applied_to(@valley.patches[index]) else continue
    @seeds -= tool.cost
    changed.push(spot)
  }

  changed
}

spec fn suits(tool: Tool, valley: Valley, spot: Spot) -> Bool {
  index_of(spot) is some(index) and tool.applied_to(valley.patches[index]) is not none
}

spec fn is_changed_if(is_reported: Bool, tool: Tool, before: Patch, after: Patch) -> Bool {
  if not is_reported { return after == before }
  once = tool.applied_to(before) else return false

  // If a patch is listed twice, Clear can take a boulder and then the firm ground beneath it.
  after != before and (after == once or tool.applied_to(once) == after)
}

pub fn Game.start_season(self) -> Season {
  claim result.browsing.valley == @valley and result.animals.size == @herd
  claim result.waves == @waves[..@herd]
  claim every who, body in result.browsing.bodies { body == body_at(who, @places[who]) }
  claim every animal in result.animals { animal.steps == 0 }

  Season(@valley, @bodies(), @waves[..@herd])
}

// The valley keeps its scars and regrows. If nobody went hungry, another animal joins.
pub fn Game.end_season(edit self, season: Season) {
  spec is_all_fed = every who, body in season.browsing.bodies {
    season.browsing.eaten[who] == body.species.appetite
  }

  claim @herd == if is_all_fed { min(old @herd + 1, whole_herd) } else { old @herd }
  claim @seeds >= old @seeds + seeds_each_season
  claim @seeds == old @seeds + seeds_earned(season)
  claim @valley.is_regrown_from(season.browsing.valley)
  claim @journal == old @journal + [report_on(season)]

  // Everyone keeps their place, and a newcomer has the one that was kept for it.
  claim @places == old @places
  claim if (old self).has_room() and season.browsing.valley.is_worn_from(old @valley) {
    @has_room()
  }

  // Everyone keeps their wave, and a newcomer is in the first.
  claim every who in 0..@herd {
    @waves[who] == if who < old @herd { (old @waves)[who] } else { 1 }
  }

  report = report_on(season)
  @valley = season.browsing.valley
  @valley.regrow()
  @seeds += seeds_earned(season)
  if report.is_all_fed() and @herd < whole_herd {
    @waves[@herd] = 1
    @herd += 1
  }

  @journal.push(report)
}
