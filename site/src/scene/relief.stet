// Two ways to show which frame each part of a portrait came from. This module runs as Wasm, which
// app.stet asks for.
import ../rules/picture { Picture, brightness }

// Runs from orange at the top of a creature, which is 0, through green to blue at its bottom. The
// legend in entry_page.css has the same colors.
fn depth_color(part: F64) -> [F64; 3] {
  [1.0 - 0.75 * min(1.0, 2.0 * part), 1.0 - (part - 0.5).abs() * 1.1, 0.1 + 0.9 * part]
}

export fn tinted_by_depth(photo: Picture, depth_map: Picture, top: Int, bottom: Int) -> Picture {
  var bytes = List<u8>()
  for at, pixel in photo.pixels() {
    part = F64(Int(depth_map.bytes[4 * at]) - top) / F64(bottom - top)

    // The water is left black, since it has no depth of its own.
    light = min(255.0, (F64(brightness(pixel)) - 70.0) * 0.7)
    for share in depth_color(part.clamp(0.0, 1.0)) {
      bytes.push(u8((light * share).to_int_clamped(0, 255)))
    }

    bytes.push(255)
  }

  Picture { width: photo.width, bytes }
}

// Looks at the portrait from one side. Each pixel slides `shift` pixels to the right for each
// micron that it's below `middle`, and the brightest shows where several land together.
export fn tilted(photo: Picture, depth_map: Picture, middle: Int, shift: F64) -> Picture {
  width = Int(photo.width)
  pixels = photo.pixels()
  var moved = List.filled(pixels.size, u32(0))
  for row in 0..width {
    for column in 0..width {
      from = row * width + column
      below = F64(Int(depth_map.bytes[4 * from]) - middle)
      slide = (below * shift).round().to_int_clamped(-width, width)
      if not (0 <= column + slide < width) { continue }
      if brightness(pixels[from]) >= brightness(moved[from + slide]) {
        moved[from + slide] = pixels[from]
      }
    }

    fill_gaps(edit moved[row * width..(row + 1) * width])
  }

  Picture.from_pixels(moved, photo.width)
}

// A gap takes the darker of the pixels at its ends, so that bright parts aren't smeared.
fn fill_gaps(edit row: [u32]) {
  var start = 0
  for at in 0..row.size {
    if row[at] == 0 { continue }
    if start < at {
      (before, after) = (row[if start == 0 { at } else { start - 1 }], row[at])
      row[start..at].fill(if brightness(before) < brightness(after) { before } else { after })
    }

    start = at + 1
  }

  last = row.get(start - 1) else return
  row[start..].fill(last)
}
