// How to play.
import browser
import widgets/shortcuts
import ./art/paint { keep_drawn }
import ./art/pose { Pose }
import ./art/sauropod { draw_sauropod }
import ./keys
import ./rules/body { Body }
import ./rules/game { seeds_each_season, seeds_for_thrift }
import ./rules/hex { spot_at }
import ./rules/point { Point }
import ./rules/species { Species }
import ./rules/stands { settling_steps }
import ./rules/valley { Ground }
import ./words { diet, species_name }

pub view FirstSteps() {
  <section class="first-steps" aria-label="First steps">
    <ol>
      <li>
        <b>"Plant an arc."</b> " Press on the soil where an animal could stand, and drag outward."
      </li>
      <li><b>"Add tiers,"</b> " as in the old grove: ferns, then tree ferns, then conifers."</li>
      <li><b>"Call the herd."</b> " The more they eat for each step, the more seeds you earn."</li>
    </ol>
  </section>
}

pub view Guide() {
  <p>
    "Feed the whole herd for a season, and another animal joins it. Grow it to nine, and feed them "
    "all. Each season earns {seeds_each_season} seeds, and {seeds_for_thrift} more for each "
    "mouthful per step. For that, an animal that ends the season hungry counts as having walked "
    "its whole stamina, which is the most steps that it can take."
  </p>
  <div class="species">
    for species in Species.all { <Portrait species={species}/> }
  </div>
  <ul>
    <li>
      <b>"Necks before feet. "</b>
      "An animal always goes to the stand with the most food in reach for each step. The dashed "
      "lines show its pick, and “Sees 20 in 9 steps” means that 20 mouthfuls are in reach there."
    </li>
    <li>
      <b>"Steps add up. "</b>
      "A meter is {Ground.firm.steps} step on firm ground or the shore, {Ground.soil.steps} on soil "
      "and {Ground.marsh.steps} in marsh. Settling into a stand takes {settling_steps} more."
    </li>
    <li>
      <b>"The red flag lines up your tiers. "</b>
      "It marks the center of your last arc, and an arc that's begun on it or a patch away snaps to "
      "it. Undoing an arc puts the flag back where it was before, or takes it away if there was "
      "none. Redo brings it back."
    </li>
    <li>
      <b>"Trunks block the sweep, "</b>
      "even when they're bare. A neck goes over a tree fern only to reach a conifer."
    </li>
    <li>
      <b>"Bodies need room. "</b>
      "To get through a wall, a Europasaurus needs a gap of one patch, a Diplodocus three and a "
      "Brachiosaurus four or five."
    </li>
    <li>
      <b>"A full animal stays where it finished, "</b>
      "even in a gap. One that's behind only notices when its next step is blocked, so leave "
      "another way round."
    </li>
    <li>
      <b>"Marsh can be drained. "</b>
      "Firm ground that's cleared becomes soil, even in the marsh."
    </li>
    <li>
      <b>"Walking tramples seedlings, "</b>
      "both young trees and freshly cropped ferns. A red cross marks each loss. Everything else "
      "grows back between seasons."
    </li>
    <li>
      <b>"A mouthful is eaten once. "</b>
      "One fine grove draws everybody, and the latecomers walk for nothing. So plant several."
    </li>
    <li>
      <b>"Choose where each animal starts. "</b>
      "While you plant, pick Move, press in the ring at an animal's feet or on its body, and drag "
      "it to another patch of the shore. A neck or a tail won't do. Moving is free, and costs no "
      "steps. The whole body has to be on the shore, clear of the others. It starts there every "
      "season, and if that's a newcomer's usual place, the newcomer joins at the nearest one with "
      "room."
    </li>
    <li>
      <b>"Send the herd out in waves. "</b>
      "While you plant, give each animal wave 1, 2 or 3 in the herd's list. It's free. The lowest "
      "wave goes first, and the rest wait on the shore, where their bodies are in the way. The next "
      "sets out once everyone who's out is full or has no pick, and finds what they've left."
    </li>
    <li>
      <b>"Dotted lines are a later wave's. "</b>
      "They show what an animal will pick after the earlier waves have eaten. It says “Thinking” "
      "until that's been worked out."
    </li>
    <li>
      <b>"See whom to hold back. "</b>
      "“14 wasted” means that 14 steps went toward picks that an animal gave up. One that ends "
      "hungry is “Out of steps” if more stamina would get it to food, and otherwise has “No way to "
      "food”. Press a name to see only that animal's marks, and press it again to see everyone's."
    </li>
    <li>
      <b>"Two fingers zoom and slide the valley, "</b>
      "and never plant. “Whole valley” brings it all back."
    </li>
  </ul>
  <details>
    <summary>"Keys"</summary>
    <p>"On the valley, the arrow keys move a cursor, and Enter begins and ends a drag."</p>
    <shortcuts.Sheet commands={keys.commands}/>
  </details>
}

view Portrait(species: Species) {
  <figure>
    <canvas
      width="368"
      height="184"
      aria-hidden="true"
      on.mount={draw_portrait(element, species)}
    ></canvas>
    <figcaption>
      <b>{species_name(species)}</b>
      " eats {species.appetite} mouthfuls of {diet(species)}. It's {species.width} m wide, reaches "
      "{species.near} to {species.far} m, and takes up to {species.stamina} steps."
    </figcaption>
  </figure>
}

fn draw_portrait(canvas: HTMLCanvasElement, species: Species) {
  pose = Pose(Body { species, at: spot_at(0, 0) })
  keep_drawn(canvas, Point { x: -5.4, y: -4.75 }, pen => draw_sauropod(pen, species, pose, 0.0))
}
