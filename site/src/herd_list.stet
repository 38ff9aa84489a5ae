// How each animal is getting on, and who's next to join.
import ./art/sauropod { hue_of }
import ./play
import ./rules/foresight { Forecast }
import ./rules/game { report_on }
import ./rules/herd { Member, last_wave, whole_herd }
import ./rules/hunger { Hunger, why_hungry }
import ./rules/animal { Activity }
import ./spotlight
import ./words { diet, species_name }

pub view HerdList() {
  <section aria-label="The herd" tabindex="0">
    <h2>"The herd " <small class="muted">"{play.game.herd} of {whole_herd}"</small></h2>
    <p class="goal">{goal()}</p>
    <ul>
      for who, animal in play.shown.animals key who {
        <Row
          member={Member.all[who]}
          eaten={play.shown.browsing.eaten[who]}
          steps={animal.steps}
          wasted={animal.wasted}
          doing={doing(who)}
        />
      }
    </ul>
  </section>
}

fn goal() -> Text {
  is_met = play.phase is :over and report_on(play.shown).is_all_fed()
  match Member.all.get(play.game.herd) {
    some(next) if is_met => "{next.label} joins next season, wanting {diet(next.species)}."
    some(next) => "Feed them all, and {next.label} will join, wanting {diet(next.species)}."
    none if is_met => "All nine are fed. Try it in fewer steps."
    none => "The herd is complete. Feed all nine, in as few steps as you can."
  }
}

table describe(activity: Activity) -> Str {
  :waiting    => "Waiting"
  :choosing   => "Looking"
  :walking(_) => "Walking"
  :feeding(_) => "Feeding"
  :stuck      => "Hungry"
  :full       => "Full"
}

table explain(hunger: Hunger) -> Str {
  :out_of_steps   => "Out of steps"
  :no_way_to_food => "No way to food"
}

fn foretell(forecast: Forecast) -> Text {
  match forecast {
    :thinking => "Thinking"
    :nothing => "Nothing in range"
    :sees(trip) => "Sees {trip.choice.food} in {trip.choice.steps} steps"
  }
}

fn doing(who: Int) -> Text {
  if play.phase is :planting { return foretell(play.forecasts[who]) }
  if play.phase is :over and why_hungry(play.shown, who) is some(hunger) { return explain(hunger) }
  describe(play.shown.animals[who].activity)
}

view Row(member: Member, eaten: Int, steps: Int, wasted: Int, doing: Str) {
  species = member.species

  <li style.--hue="{hue_of(species)}">
    <div class="ends">
      <span class="who">
        <button
          class="plain"
          aria-pressed={spotlight.picked == Int(member)}
          on.click={spotlight.toggle(Int(member))}
        >
          <b>{member.label}</b>
        </button>
        " "
        <small>{species_name(species)}</small>
      </span>
      <small class="doing">{doing}</small>
    </div>
    if play.phase is :planting {
      <div class="plan">
        <small>"Wants {species.appetite} mouthfuls of {diet(species)}"</small>
        <WavePicker member={member}/>
      </div>
    } else {
      <div class="belly"><div style.width="{100 * eaten / species.appetite}%"></div></div>
      <div class="ends figures">
        <small>"{eaten} of {species.appetite} mouthfuls"</small>
        if wasted > 0 { <small class="wasted">"{wasted} wasted"</small> }
        <small>"{steps} of {species.stamina} steps"</small>
      </div>
    }
  </li>
}

view WavePicker(member: Member) {
  <div class="waves" role="group" aria-label="{member.label}'s wave">
    <small aria-hidden="true">"Wave"</small>
    <div class="segmented">
      for wave in 1..=last_wave {
        <button
          aria-label="{member.label} in wave {wave}"
          aria-pressed={play.game.waves[Int(member)] == wave}
          on.click={play.set_wave(member, wave)}
        >
          {wave}
        </button>
      }
    </div>
  </div>
}
