// The tools, the shapes that they're laid in, and the seeds that pay for them.
import browser
import icons { Drawing, Icon }
import ./art/flora { draw_sample }
import ./hand
import ./mode { Mode, modes }
import ./play
import ./rules/herd { Member }
import ./rules/planting { Shape }
import ./words { mode_hint, mode_name, shape_hint, shape_name, why_not_moved }

pub view Toolbar() {
  <fieldset aria-label="Planting" disabled={play.phase is not :planting}>
    <p class="seeds"><b>{play.game.seeds}</b> <small>"seeds"</small></p>
    <div class="tools" role="group" aria-label="Tool">
      for i, mode in modes key i { <ModeButton mode={mode} shortcut={i + 1}/> }
    </div>
    <div class="options" role="group" aria-label="Shape">
      for shape in Shape.all {
        <button
          aria-pressed={hand.shape == shape}
          disabled={hand.shape is none}
          on.click={hand.pick_shape(shape)}
        >
          <Icon name={shape_icon(shape)}/>{shape_name(shape)}
        </button>
      }
    </div>
    <div class="options">
      <button disabled={not play.can_undo} on.click={play.undo_change()}>
        <Icon name={icons.undo_2}/>"Undo"
      </button>
      <button disabled={not play.can_redo} on.click={play.redo_change()}>
        <Icon name={icons.redo_2}/>"Redo"
      </button>
    </div>
  </fieldset>
  <p class="hint">{hint()}</p>
}

view ModeButton(mode: Mode, shortcut: Int) {
  <button
    aria-label={mode_name(mode)}
    data-tip={mode_name(mode)}
    data-tip-keys="{shortcut}"
    aria-pressed={hand.mode == mode}
    on.click={hand.pick_mode(mode)}
  >
    <canvas
      width="64"
      height="96"
      aria-hidden="true"
      on.mount={draw_sample(element, mode)}
    ></canvas>
    <span>{mode_name(mode)} <small>{price(mode)}</small></span>
  </button>
}

table shape_icon(shape: Shape) -> Drawing {
  :arc   => icons.rainbow
  :line  => icons.slash
  :brush => icons.brush
}

fn price(mode: Mode) -> Text {
  if mode is :lay(tool) and tool.cost > 0 { tool.cost.with_noun("seed", "seeds") } else { "free" }
}

fn hint() -> Text {
  if play.phase is :over {
    return "Go on to the next season, or replan this one and try it again."
  }

  if play.phase is not :planting {
    return "Each animal picks the stand with the most food in reach for each step that it takes to get there."
  }

  if hand.landing is some(landing) {
    refusal = landing.refusal else return "{Member.all[landing.who].label} would start here."
    return why_not_moved(refusal)
  }

  if hand.drag is some(:laying(tool, stroke)) {
    (count, cost) = (hand.pending.size, hand.pending.size * tool.cost)
    bill = "{count.with_noun("patch", "patches")} for {cost.with_noun("seed", "seeds")}"
    return if stroke.shape is :arc { "{bill}, {stroke.radius()} m out." } else { "{bill}." }
  }

  shape = hand.shape else return mode_hint(hand.mode)
  "{mode_hint(hand.mode)} {shape_hint(shape)}"
}
