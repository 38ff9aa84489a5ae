// The keyboard: shortcuts for the whole page, and planting without a pointer.
import widgets/shortcuts { Command }
import ./hand
import ./lens
import ./play
import ./rules/hex { spot_at }
import ./rules/moving { animal_at }
import ./rules/planting { Shape, Tool }
import ./rules/valley { columns, rows }
import ./rules/wilds { old_grove }

pub type Order = tool(Tool) | shape(Shape) | undo | redo | call_herd | cancel

pub const commands: List<Command<Order>> = [
  Command { id: :tool(:fern), label: "Fern", keys: "1" },
  Command { id: :tool(:tree_fern), label: "Tree fern", keys: "2" },
  Command { id: :tool(:conifer), label: "Conifer", keys: "3" },
  Command { id: :tool(:boulder), label: "Boulder", keys: "4" },
  Command { id: :tool(:firm_ground), label: "Firm ground", keys: "5" },
  Command { id: :tool(:clear), label: "Clear", keys: "6" },
  Command { id: :tool(:move), label: "Move", keys: "7" },
  Command { id: :shape(:arc), label: "Arc", keys: "a" },
  Command { id: :shape(:line), label: "Line", keys: "l" },
  Command { id: :shape(:brush), label: "Brush", keys: "b" },
  Command { id: :undo, label: "Undo", keys: "mod+z" },
  Command { id: :redo, label: "Redo", keys: "mod+shift+z" },
  Command { id: :call_herd, label: "Call the herd", keys: "h" },
  Command { id: :cancel, label: "Cancel a drag", keys: "escape" },
]

var listener = shortcuts.Listener()

pub fn press_on_page(event: KeyEvent) {
  order = @listener.press(event, commands) else return
  match order {
    :tool(tool) => hand.pick_tool(tool)
    :shape(shape) => hand.pick_shape(shape)
    :undo => play.undo_stroke()
    :redo => play.redo_stroke()
    :call_herd => play.call_herd()
    :cancel => hand.cancel()
  }
}

// The arrows move the cursor, and Enter or Space begins a drag and then ends it.
pub fn press_on_valley(event: KeyEvent) {
  if event.ctrl or event.meta or event.alt { return }
  match event.key {
    "ArrowLeft" => move_cursor(-1, 0)
    "ArrowRight" => move_cursor(1, 0)
    "ArrowUp" => move_cursor(0, -1)
    "ArrowDown" => move_cursor(0, 1)
    "Enter" | " " => if not event.repeat { press_or_release() }
    else => return
  }

  if hand.cursor is some(spot) { lens.show(spot) }
  event.prevent_default()
}

fn move_cursor(east: Int, south: Int) {
  from = hand.cursor else old_grove
  column = (from.column() + east).clamp(0, columns - 1)
  hand.point_at(spot_at(column, (from.r + south).clamp(0, rows - 1)))
}

fn press_or_release() {
  spot = hand.cursor else old_grove
  if hand.stroke is none { hand.press(spot, animal_at(play.game, spot)) } else { hand.release() }
}
