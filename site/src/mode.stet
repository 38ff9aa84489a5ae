// What the player picks in the toolbar, which says what a drag on the valley will do.
import ./rules/planting { Tool }

pub type Mode = lay(Tool) | move

// They're in the order of their buttons and their keys.
pub const modes: List<Mode> = Tool.all.map(tool => Mode.lay(tool)) + [Mode.move]
