// Draws a portrait as a page of the notebook, which is also the picture that's downloaded.
import browser
import math { tau }
import ../canvas { offscreen }
import ../rules/entry { Entry }
import ../rules/optics { scale_bar }
import ../rules/picture { Picture }
import ../rules/point { Point }

pub const plate_width = 720
pub const plate_height = 820

pub const margin = 40
pub const diameter = plate_width - 2 * margin
pub const middle = plate_width / 2

const paper = "#f2ead7"
pub const ink = "#2c2618"
const serif = "Palatino, Georgia, serif"

// Where a place on the portrait, in microns from its middle, is among the plate's pixels.
pub fn to_plate(entry: Entry, place: Point) -> Point {
  entry.share_at(place) * F64(diameter) + F64(margin)
}

pub fn draw_plate(pen: CanvasRenderingContext2D, entry: Entry, picture: Picture) {
  // No test can read a plate, so its words are claimed. Tests find their ink, and measure the bar.
  claim write.calls.size == 3
  claim write(text: entry.name) called
  claim write(text: "{entry.species.latin}, {entry.length} µm") called
  claim write(text: "{scale_bar(entry.width)} µm") called

  draw_plate_without_bar(pen, entry, picture)
  draw_scale_bar(pen, entry)
}

pub fn draw_plate_without_bar(pen: CanvasRenderingContext2D, entry: Entry, picture: Picture) {
  pen.fill_style = paper
  pen.fill_rect(0, 0, plate_width, plate_height)

  pen.save()
  pen.begin_path()
  pen.arc(middle, middle, diameter / 2, 0, tau)
  pen.clip()
  pen.draw_image(offscreen(picture), margin, margin, diameter, diameter)
  pen.restore()

  write(pen, entry.name, middle, 748, "44px")
  write(pen, "{entry.species.latin}, {entry.length} µm", middle, 784, "italic 25px")
}

fn draw_scale_bar(pen: CanvasRenderingContext2D, entry: Entry) {
  microns = scale_bar(entry.width)
  length = F64(diameter * microns) / F64(entry.width)
  pen.fill_style = ink
  pen.fill_rect(610.0 - length / 2.0, 660, length, 5)
  write(pen, "{microns} µm", 610, 692, "22px")
}

fn write(pen: CanvasRenderingContext2D, text: Str, x: Int, y: Int, style: Str) {
  pen.fill_style = ink
  pen.font = "{style} {serif}"
  pen.text_align = :center
  pen.fill_text(text, x, y)
}
