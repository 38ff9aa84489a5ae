// The game that's being played, and the season that's being watched.
import storage
import worker
import extra/undo
import ./rules/foresight { Foresight, first_beat, forecasts_for, foresee }
import ./rules/game { Game, first_valley, read_game }
import ./rules/herd { Member, Wave }
import ./rules/hex { Spot }
import ./rules/moving { move_animal }
import ./rules/planting { Stroke, Tool }
import ./rules/season { Season }

const beats_per_second = 8.0

pub type Phase = planting | feeding | paused | over

live saved = storage.slot(
  "valley",
  Game(first_valley),
  from_text: read_game,
  on.outside_change: start_afresh(),
)

pub live game = @saved.value
pub live is_save_unreadable = @saved.is_unreadable

// The red flag is at the center of the last arc. A press near it snaps to it, so that tiers are
// easy to line up.
pub var flag: Spot? = none

// All that Undo and Redo put back.
data Plan { game: Game, flag: Spot? }

var history = undo.History<Plan>.new(max_steps: 200)
pub live can_undo = @history.can_undo()
pub live can_redo = @history.can_redo()

// This is none while the player is planting. The game doesn't change until a season is accepted.
var season: Season? = none
pub var beat_share = 0.0
var is_paused = false
pub var is_fast = false

live at_dawn = first_beat(@game)
pub live shown = @season else @at_dawn

var foresight: Foresight? = none
pub live forecasts = forecasts_for(@game, @at_dawn, @foresight)

pub live phase: Phase = match @season {
  none => :planting
  some(season) if season.is_over => :over
  some(_) => if @is_paused { :paused } else { :feeding }
}

pub live tempo = if @is_fast { 3.0 * beats_per_second } else { beats_per_second }

// Later waves are foreseen on another core, so that planting never waits for them. Only if no
// worker can be loaded does the page do it itself.
task look_ahead {
  restart on @game

  if @at_dawn.next_wave() is none { return }

  // Even handing the game over takes a while, so the stroke that changed it is shown first.
  await sleep(50ms)
  planned = copy @game
  @foresight = await worker.run(() => foresee(planned)) else foresee(planned)
}

task keep_time {
  run while @phase is :feeding

  var last_frame = await Window.next_frame()
  loop {
    now = await Window.next_frame()

    // A hidden tab gets no frames, and the season waits for it.
    @beat_share += min(now - last_frame, 250.0) / 1000.0 * @tempo
    last_frame = now
    while @beat_share >= 1.0 {
      @beat_share -= 1.0
      if edit @season is some(season) { season.advance() }
    }
  }
}

// Returns false if nothing changed.
pub fn place(tool: Tool, stroke: Stroke) -> Bool {
  var next = copy @game
  if @phase is not :planting or next.place(tool, stroke.spots).is_empty() { return false }
  change_to(next)
  if stroke.shape is :arc { @flag = stroke.from }
  true
}

// Fails with the reason if the move can't be made.
pub fn move(held: Int?, from: Spot, to: Spot) {
  if @phase is not :planting { return }
  var next = copy @game
  move_animal(edit next, held, from, to)
  change_to(next)
}

pub fn set_wave(member: Member, wave: Wave) {
  var next = copy @game
  next.waves[Int(member)] = wave
  if @phase is not :planting or next == @game { return }
  change_to(next)
}

fn change_to(take next: Game) {
  @history.record(plan())
  @saved.set(next)
}

fn plan() -> Plan { Plan { game: @game, flag: @flag } }

fn restore(take other: Plan) {
  @flag = other.flag
  @saved.set(other.game)
}

// A change is a stroke, a move or a change of wave.
pub fn undo_change() {
  var earlier = plan()
  if @phase is :planting and @history.undo(edit earlier) { restore(earlier) }
}

pub fn redo_change() {
  var later = plan()
  if @phase is :planting and @history.redo(edit later) { restore(later) }
}

pub fn call_herd() {
  if @phase is not :planting { return }
  @season = @at_dawn
  @is_paused = false
}

pub fn toggle_pause() { @is_paused = not @is_paused }

pub fn toggle_speed() { @is_fast = not @is_fast }

pub fn skip_to_end() {
  if edit @season is some(season) { season.finish() }
}

pub fn replan() { @season = none }

pub fn next_season() {
  if @season is some(season) and season.is_over {
    var next = copy @game
    next.end_season(season)
    @saved.set(next)
    start_afresh()
  }
}

pub fn start_over(seed: Int) {
  @saved.set(Game(seed))
  @flag = none
  start_afresh()
}

// Drops whatever belonged to the game as it was, so that it can't be saved over a newer one.
fn start_afresh() {
  @season = none
  @history.clear()
}
