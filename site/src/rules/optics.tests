test "each lens shows half as much as the one before" {
  expect Lens.all.map(lens => lens.microns(720)) == [2304.0, 1152.0, 576.0, 288.0]
}

test "the stage is in the middle of the eyepiece, and the lens sets the scale" {
  scope = Scope { stage: Point(100, -40), lens: :high, focus: 0 }
  expect scope.to_eyepiece(Point(100, -40)) == Point(360, 360)
  expect scope.to_eyepiece(Point(120, -80)) == Point(410, 260)
  expect Scope { ..scope, lens: :medium }.to_slide(Point(410, 260)) == Point(140, -120)
}

test "nudging the stage moves the picture by whole pixels" (lens: Lens, nudge: u8) {
  scope = Scope { stage: Point(F64(nudge) / 7.0, 0), lens, focus: 0 }
  drawn = scope.to_eyepiece(Point(0, 0)).x
  expect drawn == drawn.round()
}

test "the field of view is round" {
  scope = Scope { stage: Point(0, 0), lens: :high, focus: 0 }
  expect scope.shows_all(Point(44, 0), 100) and not scope.shows_all(Point(45, 0), 100)
  expect not scope.shows_all(Point(40, 40), 100)
  expect scope.shows_any(Point(0, 243), 100) and not scope.shows_any(Point(0, 245), 100)
}

expect [160, 288, 576, 1152, 2304].map(scale_bar) == [20, 50, 100, 200, 500]
