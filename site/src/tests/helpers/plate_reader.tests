// Reads a plate, as it's downloaded or on show. A pixel of it is counted from its top left corner.
// These numbers are the tests' own, so that a slip in the page's can't change both.
import test_tabs { BrowserTab, TestColor, css }
import ./notebook { download }
import ./png_reader { read_png }
import ../../rules/picture { Picture }
import ../../rules/point { Point }

const plate_width = 720

// The key to the lines begins at this row, and adds to a download's height.
pub const plate_height = 820

// The scale bar lies across this row, somewhere right of this column.
pub const bar_row = 662
const bar_column = 500

// In microns.
pub const mabel_width = 224.0

pub const paper = TestColor { r: 242, g: 234, b: 215, a: 255 }
pub const ink = TestColor { r: 44, g: 38, b: 24, a: 255 }
pub const gold = TestColor { r: 243, g: 185, b: 63, a: 255 }
pub const white = TestColor { r: 255, g: 255, b: 255, a: 255 }

// The pixel of a place that's in microns from the middle of a picture `width` across. The picture
// is 640 pixels wide, with its middle at (360, 360).
pub fn plate_pixel(place: Point, width: F64 = mabel_width) -> Point {
  place * 640.0 / width + 360.0
}

// How many of the screen's pixels one of the open plate's takes up.
pub fn plate_zoom(tab: BrowserTab) -> F64 {
  tab.bounding_box(css("#plate")).width / F64(plate_width)
}

// The open portrait has two canvases, and the lines are on the upper one.
pub type Canvas = plate | lines

pub fn shown_at(tab: BrowserTab, canvas: Canvas, pixel: Point) -> TestColor {
  middle = (Point(pixel.x.floor(), pixel.y.floor()) + 0.5) * plate_zoom(tab)
  tab.color_at(css("#{canvas.name}"), middle.x, middle.y)
}

pub type Plate { picture: Picture }

// Downloads the open portrait.
pub fn download_plate(tab: BrowserTab) -> Plate {
  picture = read_png(download(tab, "Download").body)
  expect picture.width == plate_width
  Plate { picture }
}

pub fn Plate.height(self) -> Int { @picture.bytes.size / (4 * plate_width) }

pub fn Plate.at(self, pixel: Point) -> TestColor {
  (x, y) = (pixel.x.floor().to_int_clamped(), pixel.y.floor().to_int_clamped())
  color_in(@picture, y * plate_width + x)
}

// `at` counts the picture's pixels row by row.
pub fn color_in(picture: Picture, at: Int) -> TestColor {
  bytes = picture.bytes[4 * at..]
  TestColor { r: bytes[0], g: bytes[1], b: bytes[2], a: bytes[3] }
}

// A rectangle's pixels, row by row.
pub fn Plate.area(self, corner: Point, width: Int, height: Int) -> List<TestColor> {
  pixels_in(corner, width, height).map(pixel => @at(pixel))
}

pub fn Plate.row(self, y: Int) -> List<TestColor> { @area(Point(0, F64(y)), plate_width, 1) }

pub fn pixels_in(corner: Point, width: Int, height: Int) -> List<Point> {
  List.filled_by(width * height, at => corner + Point(F64(at % width), F64(at / width)))
}

// In pixels. One at an end counts in part, by how far its red is from the paper's toward the ink's.
pub fn Plate.bar_length(self) -> F64 {
  @row(bar_row)[bar_column..].sum(color => F64(paper.r - color.r) / F64(paper.r - ink.r))
}
