// Draws measurements over a plate, in the same way for the page and for a download.
import browser
import math { tau }
import ../rules/entry { Entry }
import ../rules/measurements { Letter, Line }
import ../rules/point { Point }
import ./plate { diameter, ink, middle, to_plate }

// In the plate's pixels. A letter fits in a circle of this radius.
const letter_radius = 16.0
const tick_length = 14.0
const dot_radius = 5.0

const gold = "#f3b93f"

// A line's ends, in the plate's pixels.
data Stroke { from: Point, to: Point }

// With ticks, a line this short would look like an H or an I. So it ends in gold dots.
fn Stroke.is_short(self) -> Bool { @from.distance_to(@to) < 4.0 * tick_length }

// Everything has a dark edge, so that it shows over a creature of any color. A line that's still
// being laid has no letter.
pub fn draw_lines(
  pen: CanvasRenderingContext2D,
  entry: Entry,
  lines: [(Letter, Line)],
  unlettered: Line? = none,
) {
  strokes = lines.map(((_, line)) => stroke_of(entry, line))
  var drawn = copy strokes
  if unlettered is some(line) { drawn.push(stroke_of(entry, line)) }
  pen.save()
  draw_dots(pen, drawn, dot_radius + 2.0, ink)
  trace_strokes(pen, drawn)
  pen.line_cap = :round
  pen.line_join = :round
  pen.stroke_style = ink
  pen.line_width = 7
  pen.stroke()
  draw_dots(pen, drawn, dot_radius, gold)
  trace_strokes(pen, drawn)
  pen.stroke_style = "white"
  pen.line_width = 3
  pen.stroke()

  pen.font = "bold 28px system-ui, sans-serif"
  pen.text_align = :center
  pen.fill_style = "white"
  pen.stroke_style = ink
  pen.line_width = 7
  for index, spot in letter_spots(strokes) {
    pen.stroke_text(lines[index].0.capital, spot.x, spot.y + 10.0)
    pen.fill_text(lines[index].0.capital, spot.x, spot.y + 10.0)
  }

  pen.restore()
}

fn stroke_of(entry: Entry, line: Line) -> Stroke {
  Stroke { from: to_plate(entry, line.first), to: to_plate(entry, line.second) }
}

fn trace_strokes(pen: CanvasRenderingContext2D, strokes: [Stroke]) {
  pen.begin_path()
  for stroke in strokes {
    trace_segment(pen, stroke.from, stroke.to)
    if stroke.is_short() { continue }
    tick = stroke.sideways() * (tick_length / 2.0)
    for end in [stroke.from, stroke.to] { trace_segment(pen, end - tick, end + tick) }
  }
}

fn trace_segment(pen: CanvasRenderingContext2D, from: Point, to: Point) {
  pen.move_to(from.x, from.y)
  pen.line_to(to.x, to.y)
}

fn draw_dots(pen: CanvasRenderingContext2D, strokes: [Stroke], radius: F64, color: Str) {
  pen.fill_style = color
  for stroke in strokes.filter(stroke => stroke.is_short()) {
    for end in [stroke.from, stroke.to] {
      pen.begin_path()
      pen.arc(end.x, end.y, radius, 0, tau)
      pen.fill()
    }
  }
}

// One pixel along it, and one at right angles to it.
fn Stroke.forward(self) -> Point { Point.toward((@to - @from).angle()) }
fn Stroke.sideways(self) -> Point { Point(@forward().y, -@forward().x) }

fn Stroke.distance_to(self, point: Point) -> F64 {
  (forward, offset) = (@forward(), point - @from)
  along = (forward.x * offset.x + forward.y * offset.y).clamp(0.0, @from.distance_to(@to))
  point.distance_to(@from + forward * along)
}

// Each letter goes as near to its line as it can without covering another letter, and clear of the
// other lines if there's a choice. Letters stay on the picture.
fn letter_spots(strokes: [Stroke]) -> List<Point> {
  var spots = List<Point>()
  for stroke in strokes {
    (_, spot) = spots_beside(stroke).min_by(
      ((row, spot)) => (
        spots.any(other => other.distance_to(spot) < 2.0 * letter_radius),
        row,
        strokes.any(other => other.distance_to(spot) < letter_radius),
      )
    ) else panic("there are spots beside every line")
    spots.push(spot)
  }

  spots
}

// They're in rows on both sides, which are numbered from the line outward.
fn spots_beside(stroke: Stroke) -> List<(Int, Point)> {
  var spots = List<(Int, Point)>()
  for row in 0..Letter.all.size {
    for share in [0.5, 0.25, 0.75] {
      for side in [1.0, -1.0] {
        aside = stroke.sideways() * (side * (24.0 + F64(row) * (2.0 * letter_radius + 1.0)))
        spot = stroke.from + (stroke.to - stroke.from) * share + aside - F64(middle)
        spots.push((row, spot.limited_to(F64(diameter / 2) - letter_radius) + F64(middle)))
      }
    }
  }

  spots
}
