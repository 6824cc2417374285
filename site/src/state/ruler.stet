// A ruler to lay across the slide. Its ends are kept in microns, so it stays on what it measures
// when the lens changes or the stage slides.
import ../rules/point { Point }

pub var is_out = false
pub var ends: (Point, Point)? = none
pub live microns = @ends.map(((from, to)) => from.distance_to(to))

// The id of the pointer that's pulling it out.
var holder: Int? = none

pub fn toggle() {
  @is_out = not @is_out
  @ends = none
  @holder = none
}

pub fn start(pointer: Int, point: Point) {
  @holder = pointer
  @ends = (point, point)
}

pub fn stretch(pointer: Int, point: Point) {
  if @holder == pointer and @ends is some((from, _)) { @ends = (from, point) }
}

pub fn release(pointer: Int) {
  if @holder == pointer { @holder = none }
}
