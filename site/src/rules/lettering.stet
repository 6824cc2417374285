// Finds where each line's letter goes on a plate. Places and sizes are in the plate's pixels, and
// `own` is the index of a letter's own line among the `strokes`.
import math { pi }
import ./measurements { Letter }
import ./plate_layout { diameter, middle }
import ./point { Point }
import ./stroke { Stroke }

// A letter fits in a circle of this radius.
pub const letter_radius = 16.0

// From a line to its letter's middle. The tight one is for a narrow strip between two lines.
const usual_gap = 24.0
const tight_gap = 17.0

// A letter that's this much nearer to its own line than to another is plainly that line's.
const plain_lead = 12.0

// `spot` is the letter's middle. One that isn't beside its line has a pointer, which ends on it.
pub data Placement { spot: Point, pointer_tip: Point? = none }

// Gives a placement for each stroke, in order. The letters that find no room beside their lines are
// placed last, so that they take nobody's.
pub fn place_letters(strokes: [Stroke]) -> List<Placement> {
  beside = spots_beside(strokes)
  var taken = beside.filter_map(spot => spot), placements = List<Placement>()
  for own, found in beside {
    if found is some(spot) {
      placements.push(Placement { spot })
    } else {
      apart = place_apart(own, strokes, taken)
      taken.push(apart.spot)
      placements.push(apart)
    }
  }

  placements
}

// Each letter takes the plainest spot beside its line, unless that's all the room that a later one
// has. It gets none if it has no room left.
fn spots_beside(strokes: [Stroke]) -> List<Point?> {
  var rooms = List.filled_by(strokes.size, own => room_beside(own, strokes))
  var spots = List<Point?>()
  for own in 0..strokes.size {
    best = rooms[own].min_by(
      spot => rooms[own + 1..].count(room => room.all(other => letters_touch(spot, other)))
    )

    if best is some(spot) {
      for edit room in rooms { room.retain(other => not letters_touch(spot, other)) }
    }

    spots.push(best)
  }

  spots
}

// The plainest come first.
fn room_beside(own: Int, strokes: [Stroke]) -> List<Point> {
  [usual_gap, tight_gap]
    .flat_map(gap => spots_round(strokes[own], gap, spacing: 4.0))
    .filter(spot => is_beside(spot, own, strokes))
    .sorted_by(spot => -lead(spot, own, strokes).round().to_int_clamped())
}

// What's wrong with a spot that's further out, from the worst fault to the least. Spots are
// compared by each in turn. The last is greater the nearer the pointer ends to another line.
data Faults {
  touches_a_letter: Bool,
  covers_a_line: Bool,
  pointer_crosses_a_letter: Bool,
  rows_out: Int,
  is_as_near_another_line: Bool,
  crowding_at_tip: Int,
}

Faults is Ordered

// Finds the spot whose faults matter least, in rows that go round the line a letter's width apart.
// `taken` are the other letters' spots.
fn place_apart(own: Int, strokes: [Stroke], taken: [Point]) -> Placement {
  // There's a row for each letter, in case all of the lines lie on one another. Row 0 is the one
  // beside the line, where this letter has already found no room.
  var candidates = List<(Int, Point)>()
  for row in 1..Letter.all.size {
    gap = usual_gap + F64(row) * (2.0 * letter_radius + 1.0)
    for spot in spots_round(strokes[own], gap, spacing: 40.0) { candidates.push((row, spot)) }
  }

  (_, best) = candidates.min_by(((row, spot)) => {
    pointer = Stroke { from: spot, to: strokes[own].nearest_to(spot) }
    Faults {
      touches_a_letter: taken.any(other => letters_touch(spot, other)),
      covers_a_line: strokes.any(other => other.distance_to(spot) < letter_radius),
      pointer_crosses_a_letter: taken.any(other => pointer.distance_to(other) < letter_radius),
      rows_out: row,
      is_as_near_another_line: lead(spot, own, strokes) <= 0.0,
      crowding_at_tip: -lead(pointer.to, own, strokes).round().to_int_clamped(),
    }
  }) else panic("there are spots round every line")

  // Near the rim, a spot that has moved onto the picture may be beside its line after all.
  if is_beside(best, own, strokes) { return Placement { spot: best } }
  Placement { spot: best, pointer_tip: strokes[own].nearest_to(best) }
}

// Spots that are `gap` from a line and at most `spacing` apart, but for any that had to move onto
// the picture. Its middle comes first, then its quarters and so on, and last its ends.
fn spots_round(stroke: Stroke, gap: F64, spacing: F64 = 4.0) -> List<Point> {
  (span, aside) = (stroke.to - stroke.from, stroke.sideways() * gap)
  var spots = List<Point>(), parts = 1
  while parts == 1 or span.length() / F64(parts) > spacing {
    parts *= 2
    for part in 1..parts by 2 {
      place = stroke.from + span * (F64(part) / F64(parts))
      spots.extend([place + aside, place - aside])
    }
  }

  turns = (pi * gap / spacing).ceil().to_int_clamped()
  for turn in 0..=turns {
    outward = Point.toward(aside.angle() + pi * F64(turn) / F64(turns)) * gap
    spots.extend([stroke.to + outward, stroke.from - outward])
  }

  spots.map(
    spot => (spot - F64(middle)).limited_to(F64(diameter / 2) - letter_radius) + F64(middle)
  )
}

// Whether a letter here shows which line is its own, with no pointer.
fn is_beside(spot: Point, own: Int, strokes: [Stroke]) -> Bool {
  letter_radius <= strokes[own].distance_to(spot) < usual_gap + 1.0
    and lead(spot, own, strokes) >= 1.0
}

// How much nearer a point is to `strokes[own]` than to any other, up to `plain_lead`.
fn lead(point: Point, own: Int, strokes: [Stroke]) -> F64 {
  own_gap = strokes[own].distance_to(point)
  var least = plain_lead
  for index, other in strokes {
    if index != own { least = min(least, other.distance_to(point) - own_gap) }
  }

  least
}

fn letters_touch(one: Point, other: Point) -> Bool { one.distance_to(other) < 2.0 * letter_radius }
