// How far the valley is zoomed in, and on what. It's no part of the game, and is never saved.
import extra/gestures { Motion }
import extra/zoomable/zoom { Zoom }
import ./art/camera { pinched, showing }
import ./rules/hex { Spot }

pub var shot = Zoom()
pub live is_zoomed = @shot.scale > 1.0

var gripped = Zoom()

// A pinch's motion is measured from here.
pub fn grip() { @gripped = @shot }

pub fn follow(motion: Motion) { @shot = pinched(@gripped, motion) }

pub fn show(spot: Spot) { @shot = showing(@shot, spot) }

pub fn show_whole_valley() { @shot = Zoom() }
