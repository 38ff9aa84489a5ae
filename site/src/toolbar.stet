// The tools, the shapes that they're laid in, and the seeds that pay for them.
import browser
import icons { Drawing, Icon }
import ./art/flora { draw_sample }
import ./hand
import ./play
import ./rules/herd { Member }
import ./rules/planting { Shape, Tool }
import ./words { shape_hint, shape_name, tool_hint, tool_name, why_not_moved }

pub view Toolbar() {
  <fieldset aria-label="Planting" disabled={play.phase is not :planting}>
    <p class="seeds"><b>{play.game.seeds}</b> <small>"seeds"</small></p>
    <div class="tools" role="group" aria-label="Tool">
      for tool in Tool.all { <ToolButton tool={tool}/> }
    </div>
    <div class="options" role="group" aria-label="Shape">
      for shape in Shape.all {
        <button
          aria-pressed={hand.shape == shape}
          disabled={hand.shape is none}
          on.click={hand.pick_shape(shape)}
        >
          <Icon name={shape_icon(shape)}/>{shape_name(shape)}
        </button>
      }
    </div>
    <div class="options">
      <button disabled={not play.can_undo} on.click={play.undo_stroke()}>
        <Icon name={icons.undo_2}/>"Undo"
      </button>
      <button disabled={not play.can_redo} on.click={play.redo_stroke()}>
        <Icon name={icons.redo_2}/>"Redo"
      </button>
    </div>
  </fieldset>
  <p class="hint">{hint()}</p>
}

view ToolButton(tool: Tool) {
  <button
    aria-label={tool_name(tool)}
    data-tip={tool_name(tool)}
    data-tip-keys="{Int(tool) + 1}"
    aria-pressed={hand.tool == tool}
    on.click={hand.pick_tool(tool)}
  >
    <canvas
      width="64"
      height="96"
      aria-hidden="true"
      on.mount={draw_sample(element, tool)}
    ></canvas>
    <span>{tool_name(tool)} <small>{price(tool.cost)}</small></span>
  </button>
}

table shape_icon(shape: Shape) -> Drawing {
  :arc   => icons.rainbow
  :line  => icons.slash
  :brush => icons.brush
}

fn price(seeds: Int) -> Text {
  if seeds == 0 { "free" } else { seeds.with_noun("seed", "seeds") }
}

fn hint() -> Text {
  if play.phase is :over {
    return "Go on to the next season, or replan this one and try it again."
  }

  if play.phase is not :planting {
    return "Each animal picks the stand with the most food in reach for each step that it takes to get there."
  }

  if hand.carried is some(carried) {
    refusal = carried.refusal else return "{Member.all[carried.who].label} would start here."
    return why_not_moved(refusal)
  }

  shape = hand.shape else return tool_hint(hand.tool)
  stroke = hand.stroke else return "{tool_hint(hand.tool)} {shape_hint(shape)}"
  (count, cost) = (hand.pending.size, hand.pending.size * hand.tool.cost)
  bill = "{count.with_noun("patch", "patches")} for {cost.with_noun("seed", "seeds")}"
  if stroke.shape is :arc { "{bill}, {stroke.radius()} m out." } else { "{bill}." }
}
