import random

fn gray(shade: fn(Int, Int) -> Int) -> Picture {
  Picture.from_pixels(List.filled_by(441, at => u32(shade(at % 21, at / 21)) * 0x01_01_01), 21)
}

test "a smooth glow is less sharp than clear dark water" {
  expect sharpness_of(gray((_, _) => 0)).all(score => score == 0)
  expect sharpness_of(gray((x, y) => 150 + 2 * x + 3 * y)).all(score => score < 0)
}

test "a crisp line beats the same light spread out, on the line and beside it" {
  crisp = sharpness_of(gray((x, _) => if x == 10 { 180 } else { 0 }))
  blurred = sharpness_of(gray((x, _) => max(0, 60 - 20 * (x - 10).abs())))
  for x in 6..=14 { expect crisp[210 + x] > blurred[210 + x] }
}

test "a speck's score peaks on the speck, and reaches five pixels each way" {
  scores = sharpness_of(gray((x, y) => if (x, y) == (13, 7) { 250 } else { 0 }))
  speck = 7 * 21 + 13
  expect scores.max() == scores[speck]
  for step in [1, -1, 21, -21] {
    expect scores[speck + 5 * step] > 0 and scores[speck + 6 * step] == 0
  }
}

// Iris is tilted, so one side of her is most blurred just when the other is sharp.
test "detail at one edge of a frame counts for nothing at the opposite edge" {
  (speck, opposite) =
    each(((1, 10), (20, 10)), ((19, 10), (0, 10)), ((10, 1), (10, 20)), ((10, 19), (10, 0)))
  scores = sharpness_of(gray((x, y) => if (x, y) == speck { 250 } else { 0 }))
  expect scores[speck.1 * 21 + speck.0] > 0
  expect scores[opposite.1 * 21 + opposite.0] == 0
}

test "a mirrored picture gets mirrored scores" (seed: u32) {
  var rng = random.new(seed)
  shades = List.filled_by(441, _ => rng.below(256))
  scores = sharpness_of(gray((x, y) => shades[y * 21 + x]))
  left_to_right = sharpness_of(gray((x, y) => shades[y * 21 + 20 - x]))
  upside_down = sharpness_of(gray((x, y) => shades[(20 - y) * 21 + x]))
  for at, score in scores {
    (x, y) = (at % 21, at / 21)
    expect left_to_right[y * 21 + 20 - x] == score and upside_down[(20 - y) * 21 + x] == score
  }
}

// Each pixel stands out by 4 * 765, which is 9,363,600 when it's squared.
test "the harshest picture there is doesn't overflow a score" {
  scores = sharpness_of(gray((x, y) => (x + y) % 2 * 255))
  expect 9_363_600 - 3 * 765 < scores[220] < 9_363_600
}
