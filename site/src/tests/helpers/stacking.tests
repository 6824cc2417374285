// A plain model of how frames are stacked into a portrait, to compare the page's with.
import ../../rules/picture { Picture }
import ../../rules/sharpness { sharpness_of }

pub fn stacked(frames: [Picture]) -> List<u32> {
  sources = sharpest(frames)
  expect Set.of(sources).size == frames.size
  List.filled_by(sources.size, at => frames[sources[at]].bytes.load_le32(4 * at))
}

// For each pixel, the first of the frames that score highest there.
fn sharpest(frames: [Picture]) -> List<Int> {
  scores = frames.map(sharpness_of)
  indexes = List.filled_by(frames.size, index => index)
  List.filled_by(
    scores[0].size,
    at => indexes.min_by(index => -scores[index][at]) else panic("there's a frame"),
  )
}

pub fn wrong_pixels(picture: Picture, expected: [u32]) -> Int {
  pixels = picture.pixels()
  expect pixels.size == expected.size
  List.filled_by(pixels.size, at => at).count(at => pixels[at] != expected[at])
}
