// Draws measurements over a plate, in the same way for the page and for a download.
import browser
import math { tau }
import ../rules/entry { Entry }
import ../rules/lettering { letter_radius, place_letters }
import ../rules/measurements { Letter, Line }
import ../rules/plate_layout { to_plate }
import ../rules/point { Point }
import ../rules/stroke { Stroke }
import ./plate { ink }

// In the plate's pixels.
const tick_length = 14.0
const dot_radius = 5.0

const gold = "#f3b93f"

// With ticks, a line this short would look like an H or an I. So it ends in gold dots.
fn is_short(stroke: Stroke) -> Bool { stroke.length() < 4.0 * tick_length }

// Everything has a dark edge, so that it shows over a creature of any color. A line that's still
// being laid has no letter.
pub fn draw_lines(
  pen: CanvasRenderingContext2D,
  entry: Entry,
  lines: [(Letter, Line)],
  unlettered: Line? = none,
) {
  strokes = lines.map(((_, line)) => stroke_of(entry, line))
  var drawn = copy strokes
  if unlettered is some(line) { drawn.push(stroke_of(entry, line)) }
  pen.save()
  draw_dots(pen, drawn, dot_radius + 2.0, ink)
  trace_strokes(pen, drawn)
  pen.line_cap = :round
  pen.line_join = :round
  pen.stroke_style = ink
  pen.line_width = 7
  pen.stroke()
  draw_dots(pen, drawn, dot_radius, gold)
  trace_strokes(pen, drawn)
  pen.stroke_style = "white"
  pen.line_width = 3
  pen.stroke()

  placements = place_letters(strokes)
  for placement in placements {
    if placement.pointer_tip is some(tip) { draw_pointer(pen, placement.spot, tip) }
  }

  pen.font = "bold 28px system-ui, sans-serif"
  pen.text_align = :center
  pen.fill_style = "white"
  pen.stroke_style = ink
  pen.line_width = 7
  for index, (letter, _) in lines {
    spot = placements[index].spot
    pen.stroke_text(letter.capital, spot.x, spot.y + 10.0)
    pen.fill_text(letter.capital, spot.x, spot.y + 10.0)
  }

  pen.restore()
}

fn stroke_of(entry: Entry, line: Line) -> Stroke {
  Stroke { from: to_plate(entry, line.first), to: to_plate(entry, line.second) }
}

fn trace_strokes(pen: CanvasRenderingContext2D, strokes: [Stroke]) {
  pen.begin_path()
  for stroke in strokes {
    trace_segment(pen, stroke.from, stroke.to)
    if is_short(stroke) { continue }
    tick = stroke.sideways() * (tick_length / 2.0)
    for end in [stroke.from, stroke.to] { trace_segment(pen, end - tick, end + tick) }
  }
}

fn trace_segment(pen: CanvasRenderingContext2D, from: Point, to: Point) {
  pen.move_to(from.x, from.y)
  pen.line_to(to.x, to.y)
}

fn draw_dots(pen: CanvasRenderingContext2D, strokes: [Stroke], radius: F64, color: Str) {
  pen.fill_style = color
  for stroke in strokes.filter(is_short) {
    for end in [stroke.from, stroke.to] {
      pen.begin_path()
      pen.arc(end.x, end.y, radius, 0, tau)
      pen.fill()
    }
  }
}

fn draw_pointer(pen: CanvasRenderingContext2D, letter: Point, tip: Point) {
  pen.begin_path()
  trace_segment(pen, letter + (tip - letter).limited_to(letter_radius), tip)
  pen.move_to(tip.x + 2.0, tip.y)
  pen.arc(tip.x, tip.y, 2, 0, tau)
  for (color, width) in [(ink, 4.0), (gold, 2.0)] {
    pen.stroke_style = color
    pen.line_width = width
    pen.stroke()
  }
}
