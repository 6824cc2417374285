// Sharpness is judged from a picture's pixels alone, as a camera would have to judge it. This
// module runs as Wasm, which app.stet asks for.
import ./picture { Picture, brightness }

// Where there's no detail to go by, the darker frame is the sharper, since blur spills light onto
// dark water. Without this, a portrait has a ragged halo.
const haze_penalty = 3

// Scores each pixel by the amount of fine detail within a few pixels of it.
export fn sharpness_of(picture: Picture) -> List<i32> {
  width = picture.width
  smoothed(smoothed(detail_of(picture), width), width)
}

// The square of how far each pixel stands out from its four neighbors. Blur destroys this quickly,
// while a smooth glow has none, however bright it is.
fn detail_of(picture: Picture) -> List<i32> {
  width = Int(picture.width)
  light = picture.pixels().map(brightness)
  var detail = light.map(amount => -haze_penalty * amount)
  for row in 1..width - 1 {
    for at in row * width + 1..(row + 1) * width - 1 {
      contrast =
        4 * light[at] - light[at - 1] - light[at + 1] - light[at - width] - light[at + width]
      detail[at] += contrast * contrast
    }
  }

  detail
}

// The mean of the 5 by 5 square round each score. Each row is averaged by itself, or detail at one
// edge of a frame would count at the other.
fn smoothed(scores: [i32], width: u16) -> List<i32> {
  var across: List<i32> = scores
  for row in 0..Int(width) {
    (start, end) = (row * width, (row + 1) * width)
    average_fives(edit across[start..end], scores[start..end], 1)
  }

  var means = copy across
  average_fives(edit means, across, width)
  means
}

// Averages each score with the two on either side of it, which are `step` apart in the list. The
// means that are too near an end for that are left as they are.
fn average_fives(edit means: [i32], scores: [i32], step: u16) {
  require means.size == scores.size

  (near, far) = (Int(step), 2 * Int(step))
  for at in far..scores.size - far {
    means[at] =
      (scores[at - far] + scores[at - near] + scores[at] + scores[at + near] + scores[at + far]) / 5
  }
}
