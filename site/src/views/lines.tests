fn letters_are_legible(strokes: [Stroke]) -> Bool {
  spots = letter_spots(strokes)
  spots.all(spot => {
    (spot - 360.0).length() < 305.0 and spots.count(other => other.distance_to(spot) < 32.0) == 1
  })
}

test "eight lines on top of one another have their letters apart, and on the picture" {
  // The line points in one of 16 directions, and ends at the middle or at the rim.
  along = Point.toward(F64(each(0..16)) * 0.3927)
  (from, length) = (each(Point(360, 360), Point(680, 360)), each(8.0, 40.0, 140.0))
  to = (from + along * length - 360.0).limited_to(320) + 360.0
  if from.distance_to(to) < 6.0 { return }  // No line that short is kept.
  expect letters_are_legible(List.filled(8, Stroke { from, to }))
}

test "a letter is beside its own line, and keeps off another" {
  level = Stroke { from: Point(100, 360), to: Point(620, 360) }
  upright = Stroke { from: Point(360, 200), to: Point(360, 520) }
  for index, spot in letter_spots([level, upright]) {
    expect [level, upright][index].distance_to(spot).is_near(24.0, 0.01)
    expect [upright, level][index].distance_to(spot) > 50.0
  }
}
