// All that one frame of the valley shows.
import extra/zoomable/zoom { Zoom }
import ../rules/body { Body }
import ../rules/foresight { Forecast }
import ../rules/hex { Spot }
import ../rules/planting { Stroke }
import ../rules/season { Season }
import ./pose { Pose }

pub data Scene {
  season: read Season,
  poses: [Pose],
  // It keeps tails swaying.
  clock: F64,
  shot: Zoom,
  picked: Int?,
  guides: read Guides,
}

// These show only while the player is planting.
pub data Guides {
  forecasts: List<Forecast> = [],
  has_rings: Bool = false,
  preview: Preview? = none,
  cursor: Spot? = none,
  has_brush: Bool = false,
}

// What the drag that's under way would do, or else the flag that the next one could snap to.
pub type Preview =
  | laying(stroke: Stroke, pending: List<Spot>)
  | landing(body: Body, is_refused: Bool)
  | flag(Spot)
