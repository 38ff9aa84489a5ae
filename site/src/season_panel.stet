// The season's figures, its verdict, and the buttons that move it along.
import icons { Icon }
import ./play
import ./rules/game { Report, counted_steps, report_on, seeds_earned }
import ./rules/herd { Member }
import ./rules/season { Season }
import ./words { listed, species_name }

pub view SeasonPanel() {
  live report = report_on(play.shown)

  <section aria-label="This season">
    <header>
      <h2>"Season {play.game.journal.size + 1}"</h2>
      if play.game.journal.last() is some(last) {
        <small class="muted">"Last season: {last.mouthfuls_per_step().to_fixed(2)}"</small>
      }
    </header>
    <dl class="tally">
      <div><dt>"mouthfuls"</dt><dd>{@report.mouthfuls}</dd></div>
      <div><dt>"steps"</dt><dd>{@report.steps}</dd></div>
      <div>
        <dt>"per step"</dt><dd class="score">{@report.mouthfuls_per_step().to_fixed(2)}</dd>
      </div>
    </dl>
    <div class="verdict" role="status">
      if play.phase is :over {
        <Verdict report={@report}/>
      } else if play.phase is not :planting
          and play.shown.waves.any(wave => wave != play.shown.wave) {
        <p class="wave">"Wave {play.shown.wave} is out"</p>
      }
    </div>
    <Controls/>
  </section>
}

view Verdict(report: Report) {
  if report.is_triumph() {
    <strong class="success">"All nine are fed. The valley is a triumph!"</strong>
  } else if report.is_all_fed() {
    newcomer = Member.all[report.herd]
    <strong class="success">
      "All fed! {newcomer.label} the {species_name(newcomer.species)} joins."
    </strong>
  } else {
    <strong class="warning">"{listed(hungry_names(play.shown))} went hungry."</strong>
  }
  <p>
    "You earn {seeds_earned(play.shown)} seeds. "
    if not report.is_all_fed() {
      "A hungry animal counts as having walked its whole stamina, which makes "
      "{counted_steps(play.shown)} steps for the herd. "
    }
    "The herd trampled {Int(report.trampled).with_noun("seedling", "seedlings")}."
  </p>
}

fn hungry_names(season: Season) -> List<Text> {
  Member.all[..season.animals.size]
    .filter(member => season.animals[Int(member)].activity is not :full)
    .map(member => "{member.label}")
}

view Controls() {
  <div class="controls" tabindex="-1">
    match play.phase {
      :planting => <button class="primary" on.click={play.call_herd()}>
        <Icon name={icons.footprints}/>"Call the herd"
      </button>
      :feeding | :paused => {
        <button on.click={play.toggle_pause()}>
          if play.phase is :paused { "Resume" } else { "Pause" }
        </button>
        <button aria-pressed={play.is_fast} on.click={play.toggle_speed()}>"Fast"</button>
        <button on.click={play.skip_to_end()}>"Skip"</button>
      }
      :over => {
        <button on.click={play.replan()}><Icon name={icons.rotate_ccw}/>"Replan"</button>
        <button class="primary" on.click={play.next_season()}>"Next season"</button>
      }
    }
  </div>
}
