// A square of pixels, row by row. Each has red in its low byte, then green, blue and opacity.
pub data Picture { width: u16, pixels: List<u32> }

pub fn opaque(red: u8, green: u8, blue: u8) -> u32 {
  0xff00_0000 | (u32(blue) << 16) | (u32(green) << 8) | red
}

// From 0 for black to 765 for white.
pub fn brightness(pixel: u32) -> i32 {
  i32(pixel & 0xff) + i32((pixel >> 8) & 0xff) + i32((pixel >> 16) & 0xff)
}

pub fn Picture.crop(self, left: Int, top: Int, width: u16) -> Picture {
  require 0 <= left and left + width <= @width and 0 <= top and top + width <= @width

  var pixels = List<u32>()
  for row in top..top + width {
    start = row * @width + left
    pixels.extend(@pixels[start..start + width])
  }

  Picture { width, pixels }
}

expect brightness(opaque(1, 20, 200)) == 221

expect Picture { width: 3, pixels: [1, 2, 3, 4, 5, 6, 7, 8, 9] }.crop(1, 0, 2).pixels
  == [2, 3, 5, 6]
