// How far the valley is zoomed in, and on what. It's no part of the game, and is never saved.
import extra/gestures { Motion }
import extra/zoomable/zoom { Zoom }
import ./art/camera { pinched, showing }
import ./rules/hex { Spot }

pub var shot = Zoom()
pub live is_zoomed = @shot.scale > 1.0

// A pinch's motion is measured from this shot, which is taken whenever a finger lands or lifts.
var pinch_start = Zoom()

pub fn restart_pinch() { @pinch_start = @shot }

pub fn follow(motion: Motion) { @shot = pinched(@pinch_start, motion) }

pub fn show(spot: Spot) { @shot = showing(@shot, spot) }

pub fn show_whole_valley() { @shot = Zoom() }
