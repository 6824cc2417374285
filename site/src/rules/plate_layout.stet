// Where the round picture lies on a plate, which is a portrait as it's opened or downloaded. Sizes
// are in the plate's pixels.
import ./entry { Entry }
import ./point { Point }

pub const plate_width = 720
pub const plate_height = 820

pub const margin = 40
pub const diameter = plate_width - 2 * margin
pub const middle = plate_width / 2

// Where a place on the portrait, in microns from its middle, is among the plate's pixels.
pub fn to_plate(entry: Entry, place: Point) -> Point {
  entry.share_at(place) * F64(diameter) + F64(margin)
}

// The picture's width in microns is spread over the plate's circle, and a window shows that circle
// `shown` pixels across. Pointing at a place then gives that place, and a line is drawn back there,
// to a millionth of a micron or of a pixel. The lens doesn't come into it.
pub proof fn every_window_reads_the_same_place(entry: Entry, place: Point, shown: F64) {
  require 1 <= entry.width <= 1000 and 10.0 <= shown <= 10_000.0
  require place.x.abs() <= 500.0 and place.y.abs() <= 500.0

  spec width = F64(entry.width)
  spec pixel = Point(shown / 2.0 + place.x * shown / width, shown / 2.0 + place.y * shown / width)
  claim (entry.place_at(pixel, shown).x - place.x).abs() <= 1e-6
  claim (entry.place_at(pixel, shown).y - place.y).abs() <= 1e-6
  claim (to_plate(entry, place).x - (360.0 + place.x * 640.0 / width)).abs() <= 1e-6
  claim (to_plate(entry, place).y - (360.0 + place.y * 640.0 / width)).abs() <= 1e-6
}
