// Draws measurements over a plate, in the same way for the page and for a download.
import browser
import math { pi, tau }
import ../rules/entry { Entry }
import ../rules/measurements { Letter, Line }
import ../rules/point { Point }
import ./plate { diameter, ink, middle, to_plate }

// In the plate's pixels. A letter fits in a circle of this radius.
const letter_radius = 16.0
const tick_length = 14.0
const dot_radius = 5.0

// From a line to its letter's middle. The tight one is for a narrow strip between two lines.
const usual_gap = 24.0
const tight_gap = 17.0

// A letter that's this much nearer to its own line than to another is plainly that line's.
const plain_lead = 12.0

const gold = "#f3b93f"

// A line's ends, in the plate's pixels.
data Stroke { from: Point, to: Point }

// With ticks, a line this short would look like an H or an I. So it ends in gold dots.
fn Stroke.is_short(self) -> Bool { @from.distance_to(@to) < 4.0 * tick_length }

// Everything has a dark edge, so that it shows over a creature of any color. A line that's still
// being laid has no letter.
pub fn draw_lines(
  pen: CanvasRenderingContext2D,
  entry: Entry,
  lines: [(Letter, Line)],
  unlettered: Line? = none,
) {
  strokes = lines.map(((_, line)) => stroke_of(entry, line))
  var drawn = copy strokes
  if unlettered is some(line) { drawn.push(stroke_of(entry, line)) }
  pen.save()
  draw_dots(pen, drawn, dot_radius + 2.0, ink)
  trace_strokes(pen, drawn)
  pen.line_cap = :round
  pen.line_join = :round
  pen.stroke_style = ink
  pen.line_width = 7
  pen.stroke()
  draw_dots(pen, drawn, dot_radius, gold)
  trace_strokes(pen, drawn)
  pen.stroke_style = "white"
  pen.line_width = 3
  pen.stroke()

  spots = letter_spots(strokes)
  for own, spot in spots {
    if not is_beside(spot, own, strokes) { draw_pointer(pen, spot, strokes[own].nearest_to(spot)) }
  }

  pen.font = "bold 28px system-ui, sans-serif"
  pen.text_align = :center
  pen.fill_style = "white"
  pen.stroke_style = ink
  pen.line_width = 7
  for index, spot in spots {
    pen.stroke_text(lines[index].0.capital, spot.x, spot.y + 10.0)
    pen.fill_text(lines[index].0.capital, spot.x, spot.y + 10.0)
  }

  pen.restore()
}

fn stroke_of(entry: Entry, line: Line) -> Stroke {
  Stroke { from: to_plate(entry, line.first), to: to_plate(entry, line.second) }
}

fn trace_strokes(pen: CanvasRenderingContext2D, strokes: [Stroke]) {
  pen.begin_path()
  for stroke in strokes {
    trace_segment(pen, stroke.from, stroke.to)
    if stroke.is_short() { continue }
    tick = stroke.sideways() * (tick_length / 2.0)
    for end in [stroke.from, stroke.to] { trace_segment(pen, end - tick, end + tick) }
  }
}

fn trace_segment(pen: CanvasRenderingContext2D, from: Point, to: Point) {
  pen.move_to(from.x, from.y)
  pen.line_to(to.x, to.y)
}

fn draw_dots(pen: CanvasRenderingContext2D, strokes: [Stroke], radius: F64, color: Str) {
  pen.fill_style = color
  for stroke in strokes.filter(stroke => stroke.is_short()) {
    for end in [stroke.from, stroke.to] {
      pen.begin_path()
      pen.arc(end.x, end.y, radius, 0, tau)
      pen.fill()
    }
  }
}

fn draw_pointer(pen: CanvasRenderingContext2D, letter: Point, tip: Point) {
  pen.begin_path()
  trace_segment(pen, letter + (tip - letter).limited_to(letter_radius), tip)
  pen.move_to(tip.x + 2.0, tip.y)
  pen.arc(tip.x, tip.y, 2, 0, tau)
  for (color, width) in [(ink, 4.0), (gold, 2.0)] {
    pen.stroke_style = color
    pen.line_width = width
    pen.stroke()
  }
}

// One pixel along it, and one at right angles to it.
fn Stroke.forward(self) -> Point { Point.toward((@to - @from).angle()) }
fn Stroke.sideways(self) -> Point { Point(@forward().y, -@forward().x) }

fn Stroke.nearest_to(self, point: Point) -> Point {
  (span, offset) = (@to - @from, point - @from)
  along = span.x * offset.x + span.y * offset.y
  if along <= 0.0 { return @from }
  @from + span * min(1.0, along / (span.x * span.x + span.y * span.y))
}

fn Stroke.distance_to(self, point: Point) -> F64 { point.distance_to(@nearest_to(point)) }

// How much nearer a point is to `strokes[own]` than to any other, up to `plain_lead`.
fn lead(point: Point, own: Int, strokes: [Stroke]) -> F64 {
  own_gap = strokes[own].distance_to(point)
  var least = plain_lead
  for index, other in strokes {
    if index != own { least = min(least, other.distance_to(point) - own_gap) }
  }

  least
}

// Whether a letter here shows which line is its own, with no pointer.
fn is_beside(spot: Point, own: Int, strokes: [Stroke]) -> Bool {
  letter_radius <= strokes[own].distance_to(spot) < usual_gap + 1.0
    and lead(spot, own, strokes) >= 1.0
}

fn letters_touch(one: Point, other: Point) -> Bool { one.distance_to(other) < 2.0 * letter_radius }

// Each letter takes the plainest spot beside its line, unless that's all the room that a later one
// has. Those that are left with none come last, so that they take nobody's.
fn letter_spots(strokes: [Stroke]) -> List<Point> {
  var rooms = List.filled_by(strokes.size, own => room_beside(own, strokes))
  var spots = List<Point?>()
  for own in 0..strokes.size {
    best = rooms[own].min_by(
      spot => rooms[own + 1..].count(room => room.all(other => letters_touch(spot, other)))
    )

    if best is some(spot) {
      for edit room in rooms { room.retain(other => not letters_touch(spot, other)) }
    }

    spots.push(best)
  }

  for own in 0..strokes.size {
    if spots[own] is none {
      spots[own] = spot_apart(own, strokes, spots.filter_map(spot => spot))
    }
  }

  spots.filter_map(spot => spot)
}

// The plainest come first.
fn room_beside(own: Int, strokes: [Stroke]) -> List<Point> {
  [usual_gap, tight_gap]
    .flat_map(gap => spots_round(strokes[own], gap, spacing: 4.0))
    .filter(spot => is_beside(spot, own, strokes))
    .sorted_by(spot => -lead(spot, own, strokes).round().to_int_clamped())
}

// A spot further out, in the nearest row that has one clear of the other letters and the lines. Its
// pointer should miss those letters too, and end where its line is on its own.
fn spot_apart(own: Int, strokes: [Stroke], taken: [Point]) -> Point {
  var spots = List<(Int, Point)>()
  for row in 1..Letter.all.size {
    gap = usual_gap + F64(row) * (2.0 * letter_radius + 1.0)
    for spot in spots_round(strokes[own], gap, spacing: 40.0) { spots.push((row, spot)) }
  }

  (_, best) = spots.min_by(((row, spot)) => {
    pointer = Stroke { from: spot, to: strokes[own].nearest_to(spot) }
    (
      taken.any(other => letters_touch(spot, other)),
      strokes.any(other => other.distance_to(spot) < letter_radius),
      taken.any(other => pointer.distance_to(other) < letter_radius),
      row,
      lead(spot, own, strokes) <= 0.0,
      -lead(pointer.to, own, strokes).round().to_int_clamped(),
    )
  }) else panic("there are spots round every line")

  best
}

// Spots that are `gap` from a line and at most `spacing` apart, but for any that had to move onto
// the picture. Its middle comes first, then its quarters and so on, and last its ends.
fn spots_round(stroke: Stroke, gap: F64, spacing: F64 = 4.0) -> List<Point> {
  (span, aside) = (stroke.to - stroke.from, stroke.sideways() * gap)
  var spots = List<Point>(), parts = 1
  while parts == 1 or span.length() / F64(parts) > spacing {
    parts *= 2
    for part in 1..parts by 2 {
      place = stroke.from + span * (F64(part) / F64(parts))
      spots.extend([place + aside, place - aside])
    }
  }

  turns = (pi * gap / spacing).ceil().to_int_clamped()
  for turn in 0..=turns {
    outward = Point.toward(aside.angle() + pi * F64(turn) / F64(turns)) * gap
    spots.extend([stroke.to + outward, stroke.from - outward])
  }

  spots.map(
    spot => (spot - F64(middle)).limited_to(F64(diameter / 2) - letter_radius) + F64(middle)
  )
}
