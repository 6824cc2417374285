// Undoes the exposure, to get back the red light that fell on a pixel.
fn red_light(pixel: u32) -> F64 {
  share = ((F64(pixel & 0xff) + 0.5) / 255.0).powi(2)
  if pixel & 0xff == 0 { 0.0 } else { 0.8 * share / (1.0 - share) }
}

test "a spot keeps its place and its total light, however blurred it is" {
  radius = each(1.6, 4.3, 4.5, 12.0, 30.0, 110.0)
  total = 0.5 * radius * radius
  var film = Film()
  film.add_spot(Point(300.3, 411.8), radius, Light(F32(total), 0, 0))

  var gathered = 0.0, moment = Point(0, 0)
  for at, pixel in film.develop().pixels() {
    gathered += red_light(pixel)
    moment += (Point(F64(at % 720), F64(at / 720)) + 0.5) * red_light(pixel)
  }

  expect (gathered / total).is_near(1.0, 0.04)
  expect (moment / gathered).distance_to(Point(300.3, 411.8)) < 0.03 * radius
}

test "a spot may hang over any edge of the film, or miss it" {
  var film = Film()
  for x in [-500.0, 0.0, 720.0, 5000.0] {
    for y in [-500.0, 0.0, 720.0, 5000.0] { film.add_spot(Point(x, y), 9, Light(50, 0, 0)) }
  }

  pixels = film.develop().pixels()
  expect [0, 719, 719 * 720, 720 * 720 - 1].all(corner => red_light(pixels[corner]) > 0.3)
  expect red_light(pixels[360]) == 0.0
}
