// The microscope's controls, and the clock of the drop that's under it.
import ../rules/creature { Creature }
import ../rules/drop { creature_after, creatures, drop_radius }
import ../rules/optics { Depth, Lens, Scope, field_radius, water_depth }
import ../rules/point { Point }

// The stage closes most of its distance from a creature in this many milliseconds.
const glide_time = 150.0

pub var time: Size = 0
pub var is_paused = false
pub var stage = Point(0, 0)
pub var lens = Lens.medium
pub var chosen = creatures[0]
pub var is_following = true

// The knob keeps fractions of a micron, so that a trackpad's tiny steps add up.
var knob = 62.0

pub live focus: Depth = @knob.round().to_int_clamped(0, water_depth)
pub live scope = Scope { stage: @stage, lens: @lens, focus: @focus }

pub fn advance(milliseconds: Size) {
  lag = @stage - @chosen.pose(@time).center
  if not @is_paused { @time += milliseconds }
  if not @is_following { return }
  remaining = if lag.length() < 0.1 { 0.0 } else { (-F64(milliseconds) / glide_time).exp() }
  @stage = @chosen.pose(@time).center + lag * remaining
}

pub fn toggle_pause() { @is_paused = not @is_paused }

pub fn set_focus(depth: Int) { @knob = F64(depth) }
pub fn turn_focus(microns: F64) { @knob = (@knob + microns).clamp(0.0, F64(water_depth)) }

pub fn set_lens(wanted: Lens) { @lens = wanted }

// Moves to a stronger lens, or to a weaker one if `steps` is negative.
pub fn step_lens(steps: Int) { @lens = Lens.all.get(Int(@lens) + steps) else @lens }

// Moves the picture by this many of the eyepiece's pixels.
pub fn slide_by(pixels: Point) { slide_to(@stage - pixels * @lens.microns(1)) }

// The same for whole pixels. From a stage that's between two, a step of one could move none or two.
pub fn step_by(pixels: Point) { slide_to(@scope.to_slide(field_radius - pixels)) }

pub fn slide_to(point: Point) {
  @is_following = false
  @stage = point.limited_to(drop_radius)
}

pub fn choose(creature: Creature) { @chosen = creature }

pub fn follow(creature: Creature) {
  @chosen = creature
  @is_following = true
}

pub fn toggle_following() { @is_following = not @is_following }
pub fn follow_next() { follow(creature_after(@chosen)) }
