fn gray(shade: fn(Int, Int) -> Int) -> Picture {
  Picture.from_pixels(List.filled_by(441, at => u32(shade(at % 21, at / 21)) * 0x01_01_01), 21)
}

test "a smooth glow is less sharp than clear dark water" {
  expect sharpness_of(gray((_, _) => 0)).all(score => score == 0)
  expect sharpness_of(gray((x, y) => 150 + 2 * x + 3 * y)).all(score => score < 0)
}

test "a crisp line beats the same light spread out, on the line and beside it" {
  crisp = sharpness_of(gray((x, _) => if x == 10 { 180 } else { 0 }))
  blurred = sharpness_of(gray((x, _) => max(0, 60 - 20 * (x - 10).abs())))
  for x in 6..=14 { expect crisp[210 + x] > blurred[210 + x] }
}

test "a speck's score peaks on the speck, and reaches five pixels each way" {
  scores = sharpness_of(gray((x, y) => if (x, y) == (13, 7) { 250 } else { 0 }))
  speck = 7 * 21 + 13
  expect scores.max() == scores[speck]
  for step in [1, -1, 21, -21] {
    expect scores[speck + 5 * step] > 0 and scores[speck + 6 * step] == 0
  }
}
