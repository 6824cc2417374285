// The microscope's controls, and the clock of the drop that's under it.
import ../rules/drop { drop_radius }
import ../rules/optics { Depth, Lens, Scope, water_depth }
import ../rules/point { Point }

pub var time: Size = 0
pub var is_paused = false
pub var stage = Point(0, 0)
pub var lens = Lens.medium

// The knob keeps fractions of a micron, so that a trackpad's tiny steps add up.
var knob = 62.0

pub live focus: Depth = @knob.round().to_int_clamped(0, water_depth)
pub live scope = Scope { stage: @stage, lens: @lens, focus: @focus }

pub fn advance(milliseconds: Size) {
  if not @is_paused { @time += milliseconds }
}

pub fn toggle_pause() { @is_paused = not @is_paused }

pub fn set_focus(depth: Int) { @knob = F64(depth) }
pub fn turn_focus(microns: F64) { @knob = (@knob + microns).clamp(0.0, F64(water_depth)) }

pub fn set_lens(wanted: Lens) { @lens = wanted }

// Moves to a stronger lens, or to a weaker one if `steps` is negative.
pub fn step_lens(steps: Int) { @lens = Lens.all.get(Int(@lens) + steps) else @lens }

// Moves the picture by this many of the eyepiece's pixels.
pub fn slide_by(pixels: Point) { slide_to(@stage - pixels * @lens.microns(1)) }

pub fn slide_to(point: Point) { @stage = point.limited_to(drop_radius) }
