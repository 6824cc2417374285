// A square of pixels, row by row. Each has four bytes, for red, green, blue and opacity.
pub data Picture { width: u16, bytes: List<u8> }

pub fn Picture.from_pixels(pixels: [u32], width: u16) -> Picture {
  var bytes = List.filled(4 * pixels.size, u8(0))
  for at, pixel in pixels { bytes.store_le32(4 * at, pixel) }
  Picture { width, bytes }
}

// One number for each pixel, with red in its low byte.
pub fn Picture.pixels(self) -> List<u32> { @bytes.load_le32s(pixel => pixel) }

// From 0 for black to 765 for white.
pub fn brightness(pixel: u32) -> i32 {
  i32(pixel & 0xff) + i32((pixel >> 8) & 0xff) + i32((pixel >> 16) & 0xff)
}

pub fn Picture.crop(self, left: Int, top: Int, width: u16) -> Picture {
  require 0 <= left and left + width <= @width and 0 <= top and top + width <= @width

  var bytes = List<u8>()
  for row in top..top + width {
    start = row * @width + left
    bytes.extend(@bytes[4 * start..4 * (start + width)])
  }

  Picture { width, bytes }
}

expect brightness(0xff_c8_14_01) == 221
expect Picture.from_pixels([1, 2, 3, 4, 5, 6, 7, 8, 9], 3).crop(1, 0, 2).pixels() == [2, 3, 5, 6]
