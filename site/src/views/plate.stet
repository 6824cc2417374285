// Draws a portrait as a page of the notebook, which is also the picture that's downloaded.
import browser
import math { tau }
import ../canvas { offscreen }
import ../rules/entry { Entry }
import ../rules/measurements { Letter, Line }
import ../rules/optics { scale_bar }
import ../rules/picture { Picture }
import ../rules/plate_layout { diameter, margin, middle, plate_height, plate_width }
import ../rules/point { Point }

const key_row_height = 32

const paper = "#f2ead7"
pub const ink = "#2c2618"
const serif = "Palatino, Georgia, serif"

pub fn draw_plate(pen: CanvasRenderingContext2D, entry: Entry, picture: Picture) {
  // No test can read a plate, so its words are claimed. Tests find their ink, and measure the bar.
  claim write.calls.size == 3
  claim write(text: entry.name) called
  claim write(text: "{entry.species.latin}, {entry.length} µm") called
  claim write(text: "{scale_bar(entry.width)} µm") called

  draw_plate_without_bar(pen, entry, picture)
  draw_scale_bar(pen, entry)
}

pub fn draw_plate_without_bar(pen: CanvasRenderingContext2D, entry: Entry, picture: Picture) {
  pen.fill_style = paper
  pen.fill_rect(0, 0, plate_width, plate_height)

  pen.save()
  pen.begin_path()
  pen.arc(middle, middle, diameter / 2, 0, tau)
  pen.clip()
  pen.draw_image(offscreen(picture), margin, margin, diameter, diameter)
  pen.restore()

  write(pen, entry.name, middle, 748, "44px")
  write(pen, "{entry.species.latin}, {entry.length} µm", middle, 784, "italic 25px")
}

fn draw_scale_bar(pen: CanvasRenderingContext2D, entry: Entry) {
  microns = scale_bar(entry.width)
  length = F64(diameter * microns) / F64(entry.width)
  pen.fill_style = ink
  pen.fill_rect(610.0 - length / 2.0, 660, length, 5)
  write(pen, "{microns} µm", 610, 692, "22px")
}

// How much a download gains below its plate, for a key to this many lines.
pub fn key_height(count: Int) -> Int {
  if count == 0 { 0 } else { (count + 1) * key_row_height }
}

pub fn draw_key(pen: CanvasRenderingContext2D, lines: [(Letter, Line)]) {
  // Each line has its own row, with its own words.
  claim every at, listed in lines {
    write_in_key(row: at, words: key_words(listed.0, listed.1)) called
  }

  pen.fill_style = paper
  pen.fill_rect(0, plate_height, plate_width, key_height(lines.size))
  for row, (letter, line) in lines { write_in_key(pen, row, key_words(letter, line)) }
}

// A row of the key, from left to right.
data KeyWords { head: Text, label: Text = "", tail: Text = "" }

fn key_words(letter: Letter, line: Line) -> KeyWords {
  (head, length) = ("{letter.capital}: ", "{line.microns()} µm")
  if line.label.is_empty() { return KeyWords { head: head + length } }
  KeyWords { head, label: line.label, tail: ", {length}" }
}

test "a line of the key has the letter, any label and the length" {
  line = Line { first: Point(0, 0), second: Point(30, 40) }
  expect key_words(:b, line) == KeyWords { head: "B: 50 µm" }
  expect key_words(:a, Line { ..line, label: "whole colony" })
    == KeyWords { head: "A: ", label: "whole colony", tail: ", 50 µm" }
}

// The label is written by itself, since one that runs from right to left would draw the length into
// it. It's squeezed if the row would be wider than the picture.
fn write_in_key(pen: CanvasRenderingContext2D, row: Int, words: KeyWords) {
  pen.fill_style = ink
  pen.font = "22px {serif}"
  pen.text_align = :left
  room = F64(diameter) - pen.measure_text(words.head + words.tail).width
  var x = F64(margin)
  for text in [words.head, words.label, words.tail] {
    pen.fill_text(text, x, plate_height + 22 + row * key_row_height, room)
    x += min(room, pen.measure_text(text).width)
  }
}

fn write(pen: CanvasRenderingContext2D, text: Str, x: Int, y: Int, style: Str) {
  pen.fill_style = ink
  pen.font = "{style} {serif}"
  pen.text_align = :center
  pen.fill_text(text, x, y)
}
