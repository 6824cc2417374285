// Sharpness is judged from a picture's pixels alone, as a camera would have to judge it.
import ./picture { Picture, brightness }

// Where there's no detail to go by, the darker frame is the sharper, since blur spills light onto
// dark water. Without this, a portrait has a ragged halo.
const haze_penalty = 3

// Scores each pixel by the amount of fine detail within a few pixels of it.
pub fn sharpness_of(picture: Picture) -> List<i32> {
  width = picture.width
  smoothed(smoothed(detail_of(picture), width), width)
}

// The square of how far each pixel stands out from its four neighbors. Blur destroys this quickly,
// while a smooth glow has none, however bright it is.
fn detail_of(picture: Picture) -> List<i32> {
  width = Int(picture.width)
  light = picture.pixels().map(brightness)
  var detail = light.map(amount => -haze_penalty * amount)
  for row in 1..width - 1 {
    for at in row * width + 1..(row + 1) * width - 1 {
      contrast =
        4 * light[at] - light[at - 1] - light[at + 1] - light[at - width] - light[at + width]
      detail[at] += contrast * contrast
    }
  }

  detail
}

// The mean of the 5 by 5 square round each score.
fn smoothed(scores: [i32], width: u16) -> List<i32> {
  smooth_and_flip(smooth_and_flip(scores, width), width)
}

// Smooths each row and writes it as a column, so a second pass smooths the other way.
fn smooth_and_flip(scores: [i32], width: u16) -> List<i32> {
  size = Int(width)
  var flipped = List.filled(scores.size, i32(0))
  for row in 0..size {
    var total = i32(0)
    for ahead in 0..size + 2 {
      if ahead < size { total += scores[row * size + ahead] }
      if ahead >= 5 { total -= scores[row * size + ahead - 5] }
      if ahead >= 2 { flipped[(ahead - 2) * size + row] = total / 5 }
    }
  }

  flipped
}
