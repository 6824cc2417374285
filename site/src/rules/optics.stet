// The lenses, and the only conversions between microns on the slide and pixels in the eyepiece.
import json { Json }
import ./point { Point }

// The eyepiece's picture is always this many pixels across, however large the page shows it.
pub const field_pixels = 720
pub const field_radius = 360.0

pub const water_depth = 140

// Microns below the cover slip.
pub type Depth = Int where 0 <= it <= water_depth

// A lens is sharp to within `sharp_within` microns of its focus. Beyond that, a point spreads by
// `blur` pixels for each micron.
pub table Lens | power: Int | sharp_within: Int | blur: F64 {
  scanning     | 5          | 9                 | 0.17
  low          | 10         | 5                 | 0.36
  medium       | 20         | 3                 | 0.68
  high         | 40         | 2                 | 1.15
}

pub Lens is Json

// Whatever counts as in focus is spread by under two and a half pixels.
claim every lens: Lens { F64(lens.sharp_within) * lens.blur < 2.5 }

pub fn Lens.pixels(self, microns: F64) -> F64 { microns * F64(@power) / 16.0 }
pub fn Lens.microns(self, pixels: F64) -> F64 { pixels * 16.0 / F64(@power) }

// How the microscope is set. `stage` is the point of the slide that's under the lens.
pub data Scope { stage: Point, lens: Lens, focus: Depth }

// Where a point of the slide shows in the eyepiece. The picture moves by whole pixels, so that
// frames still line up if the stage is nudged in the middle of a sweep.
pub fn Scope.to_eyepiece(self, point: Point) -> Point {
  Point(@lens.pixels(point.x), @lens.pixels(point.y)) - @corner()
}

pub fn Scope.to_slide(self, pixel: Point) -> Point {
  shifted = pixel + @corner()
  Point(@lens.microns(shifted.x), @lens.microns(shifted.y))
}

fn Scope.corner(self) -> Point {
  Point(@lens.pixels(@stage.x).round(), @lens.pixels(@stage.y).round()) - field_radius
}

// Whether all of a circle on the slide is inside the round field of view.
pub fn Scope.shows_all(self, center: Point, radius: F64) -> Bool {
  @pixels_off_center(center) + @lens.pixels(radius) <= field_radius
}

pub fn Scope.shows_any(self, center: Point, radius: F64) -> Bool {
  @pixels_off_center(center) - @lens.pixels(radius) < field_radius
}

fn Scope.pixels_off_center(self, point: Point) -> F64 {
  (@to_eyepiece(point) - field_radius).length()
}

// The length of the scale bar for a picture that's `width` microns across.
pub table scale_bar(width: Int) -> Int {
  0..=249     => 20
  250..=499   => 50
  500..=999   => 100
  1000..=1999 => 200
  else        => 500
}

spec fn is_on_slide(point: Point) -> Bool {
  point.x.abs() <= 10_000.0 and point.y.abs() <= 10_000.0
}

// Pointing at where something is drawn gives its true place, to a millionth of a micron, whatever
// the lens, the stage and the focus.
pub proof fn every_lens_reads_the_same_place(scope: Scope, point: Point) {
  require is_on_slide(scope.stage) and is_on_slide(point)

  spec read_back = scope.to_slide(scope.to_eyepiece(point))
  claim (read_back.x - point.x).abs() <= 1e-6
  claim (read_back.y - point.y).abs() <= 1e-6
}

// Something that's a whole number of microns long measures just that under every lens.
pub proof fn every_lens_reads_the_same_length(lens: Lens, length: u16) {
  claim (lens.microns(lens.pixels(F64(length))) - F64(length)).abs() <= 1e-6
}
