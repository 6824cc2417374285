// A square of pixels, row by row. Each has four bytes, for red, green, blue and opacity.
pub data Picture { width: u16, bytes: List<u8> }

// Whether the picture is made of just these pixels.
pub spec fn Picture.holds(self, pixels: [u32]) -> Bool {
  @bytes.size == 4 * pixels.size and every at, pixel in pixels { @bytes.load_le32(4 * at) == pixel }
}

pub spec fn Picture.pixel(self, x: Int, y: Int) -> u32? {
  at = 4 * (y * @width + x)
  if 0 <= at <= @bytes.size - 4 { @bytes.load_le32(at) } else { none }
}

// Whether `part` is an exact copy of the square whose top left corner is at `left` and `top`.
pub spec fn Picture.has_square(self, left: Int, top: Int, part: Picture) -> Bool {
  width = Int(part.width)
  0 <= left <= @width - width
    and 0 <= top <= @width - width
    and part.bytes.size == 4 * width * width
    and every y in 0..width {
      every x in 0..width { part.pixel(x, y) == @pixel(left + x, top + y) }
    }
}

pub fn Picture.from_pixels(pixels: [u32], width: u16) -> Picture {
  claim result.width == width and result.holds(pixels)

  var bytes = List.filled(4 * pixels.size, u8(0))
  for at, pixel in pixels { bytes.store_le32(4 * at, pixel) }
  Picture { width, bytes }
}

// One number for each pixel, with red in its low byte.
pub fn Picture.pixels(self) -> List<u32> {
  claim @holds(result)

  @bytes.load_le32s(pixel => pixel)
}

// From 0 for black to 765 for white.
pub fn brightness(pixel: u32) -> i32 {
  i32(pixel & 0xff) + i32((pixel >> 8) & 0xff) + i32((pixel >> 16) & 0xff)
}

pub fn Picture.crop(self, left: Int, top: Int, width: u16) -> Picture {
  require 0 <= left and left + width <= @width and 0 <= top and top + width <= @width
  claim result.width == width and @has_square(left, top, result)

  var bytes = List<u8>()
  for row in 0..Int(width) {
    invariant bytes.size == 4 * row * width

    start = (top + row) * @width + left
    bytes.extend(@bytes[4 * start..4 * (start + width)])
  }

  Picture { width, bytes }
}

expect brightness(0xff_c8_14_01) == 221
expect Picture.from_pixels([1, 2, 3, 4, 5, 6, 7, 8, 9], 3).crop(1, 0, 2).pixels() == [2, 3, 5, 6]
