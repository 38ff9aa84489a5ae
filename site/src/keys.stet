// The keyboard: shortcuts for the whole page, and planting without a pointer.
import widgets/shortcuts { Command }
import ./hand
import ./lens
import ./mode { Mode }
import ./play
import ./rules/hex { spot_at }
import ./rules/moving { animal_for_keyboard }
import ./rules/planting { Shape }
import ./rules/valley { columns, rows }
import ./rules/wilds { old_grove }

pub type Order = mode(Mode) | shape(Shape) | undo | redo | call_herd | cancel

pub const commands: List<Command<Order>> = [
  Command { id: :mode(:lay(:fern)), label: "Fern", keys: "1" },
  Command { id: :mode(:lay(:tree_fern)), label: "Tree fern", keys: "2" },
  Command { id: :mode(:lay(:conifer)), label: "Conifer", keys: "3" },
  Command { id: :mode(:lay(:boulder)), label: "Boulder", keys: "4" },
  Command { id: :mode(:lay(:firm_ground)), label: "Firm ground", keys: "5" },
  Command { id: :mode(:lay(:clear)), label: "Clear", keys: "6" },
  Command { id: :mode(:move), label: "Move", keys: "7" },
  Command { id: :shape(:arc), label: "Arc", keys: "a" },
  Command { id: :shape(:line), label: "Line", keys: "l" },
  Command { id: :shape(:brush), label: "Brush", keys: "b" },
  Command { id: :undo, label: "Undo", keys: "mod+z" },
  Command { id: :redo, label: "Redo", keys: "mod+shift+z" },
  Command { id: :call_herd, label: "Call the herd", keys: "h" },
  Command { id: :cancel, label: "Cancel a drag", keys: "escape" },
]

var listener = shortcuts.Listener()

pub fn press_on_page(event: KeyEvent) {
  order = @listener.press(event, commands) else return
  match order {
    :mode(mode) => hand.pick_mode(mode)
    :shape(shape) => hand.pick_shape(shape)
    :undo => play.undo_change()
    :redo => play.redo_change()
    :call_herd => play.call_herd()
    :cancel => hand.cancel()
  }
}

// The arrows move the cursor, and Enter or Space begins a drag and then ends it.
pub fn press_on_valley(event: KeyEvent) {
  if event.ctrl or event.meta or event.alt { return }
  match event.key {
    "ArrowLeft" => move_cursor(-1, 0)
    "ArrowRight" => move_cursor(1, 0)
    "ArrowUp" => move_cursor(0, -1)
    "ArrowDown" => move_cursor(0, 1)
    "Enter" | " " => if not event.repeat { press_or_release() }
    else => return
  }

  if hand.cursor is some(spot) { lens.show(spot) }
  event.prevent_default()
}

fn move_cursor(east: Int, south: Int) {
  from = hand.cursor else old_grove
  column = (from.column() + east).clamp(0, columns - 1)
  hand.point_at(spot_at(column, (from.r + south).clamp(0, rows - 1)))
}

fn press_or_release() {
  spot = hand.cursor else old_grove
  if hand.drag is none {
    hand.press(spot, animal_for_keyboard(play.game, spot))
  } else {
    hand.release()
  }
}
