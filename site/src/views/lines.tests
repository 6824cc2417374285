fn letters_are_legible(strokes: [Stroke]) -> Bool {
  spots = letter_spots(strokes)
  spots.all(spot => {
    (spot - 360.0).length() < 305.0 and spots.count(other => other.distance_to(spot) < 32.0) == 1
  })
}

test "eight lines on top of one another have their letters apart, and on the picture" {
  // The line points in one of 16 directions, and ends at the middle or at the rim.
  along = Point.toward(F64(each(0..16)) * 0.3927)
  (from, length) = (each(Point(360, 360), Point(680, 360)), each(8.0, 40.0, 140.0))
  to = (from + along * length - 360.0).limited_to(320) + 360.0
  if from.distance_to(to) < 6.0 { return }  // No line that short is kept.
  expect letters_are_legible(List.filled(8, Stroke { from, to }))
}

test "a letter is beside its own line, and keeps off another" {
  level = Stroke { from: Point(100, 360), to: Point(620, 360) }
  upright = Stroke { from: Point(360, 200), to: Point(360, 520) }
  for index, spot in letter_spots([level, upright]) {
    expect [level, upright][index].distance_to(spot).is_near(24.0, 0.01)
    expect [upright, level][index].distance_to(spot) > 50.0
  }
}

// A line on Mabel's portrait, from its ends in microns.
fn on_mabel(from: Point, to: Point) -> Stroke {
  Stroke { from: from * (640.0 / 224.0) + 360.0, to: to * (640.0 / 224.0) + 360.0 }
}

// Two pairs of level lines, one of them 2 microns apart and the other 14.
const close_pairs: List<(Point, Point)> = [
  (Point(-95, 0), Point(95, 0)),
  (Point(-20, -2), Point(20, -2)),
  (Point(-60, 50), Point(60, 50)),
  (Point(-30, 36), Point(30, 36)),
]

// This is worked out in another way than `Stroke.distance_to`, so as to share no slip with it.
fn gap(point: Point, stroke: Stroke) -> F64 {
  (one, other) = (point.distance_to(stroke.from), point.distance_to(stroke.to))
  length = stroke.from.distance_to(stroke.to)
  if (one * one - other * other).abs() >= length * length { return min(one, other) }
  (a, b) = (stroke.from - point, stroke.to - point)
  (a.x * b.y - a.y * b.x).abs() / length
}

fn is_nearest(point: Point, own: Int, strokes: [Stroke], by: F64 = 1e-6) -> Bool {
  for index, other in strokes {
    if index != own and gap(point, other) < gap(point, strokes[own]) + by { return false }
  }

  true
}

// The letters that a reader could give to another line.
fn strays(strokes: [Stroke]) -> List<Int> {
  spots = letter_spots(strokes)
  List
    .filled_by(strokes.size, index => index)
    .filter(own => not is_nearest(spots[own], own, strokes))
}

test "lines that lie close together keep their own letters, in any order and direction" {
  (is_backward, is_leftward) = (each(false, true), each(false, true))
  strokes = (if is_backward { close_pairs.reversed() } else { close_pairs }).map(
    ((left, right)) => if is_leftward { on_mabel(right, left) } else { on_mabel(left, right) }
  )

  expect strays(strokes) == [] and letters_are_legible(strokes)
}
