// A ruler to lay across the slide. Its ends are kept in microns, so it stays on what it measures
// when the lens changes or the stage slides.
import ../rules/optics { field_radius }
import ../rules/point { Point }
import ./microscope

// What's pulling it out. With the keyboard, that's the crosshair in the middle of the eyepiece.
type Holder = pointer(id: Int) | crosshair

pub var is_out = false
var laid: (Point, Point)? = none
var holder: Holder? = none

live crosshair = microscope.scope.to_slide(Point(field_radius, field_radius))

pub live ends =
  @laid.map(((from, to)) => (from, if @holder == :crosshair { @crosshair } else { to }))

pub live microns = @ends.map(((from, to)) => from.distance_to(to))

pub fn toggle() {
  @is_out = not @is_out
  @laid = none
  @holder = none
}

pub fn start(pointer: Int, point: Point) {
  @holder = :pointer(pointer)
  @laid = (point, point)
}

pub fn stretch(pointer: Int, point: Point) {
  if @holder == :pointer(pointer) and @laid is some((from, _)) { @laid = (from, point) }
}

pub fn release(pointer: Int) {
  if @holder == :pointer(pointer) { @holder = none }
}

// Puts down the second end under the crosshair if the first is down, and otherwise starts afresh.
pub fn mark() {
  @is_out = true
  if @holder == :crosshair {
    @laid = @ends
    @holder = none
  } else {
    @laid = (@crosshair, @crosshair)
    @holder = :crosshair
  }
}
