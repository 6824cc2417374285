fn rows_of(row: [u32]) -> Picture {
  Picture.from_pixels(List.filled_by(row.size * row.size, at => row[at % row.size]), u16(row.size))
}

test "the top of a creature is tinted orange, its middle green and its bottom blue" {
  tinted = tinted_by_depth(rows_of([0xff_ff_ff; 3]), rows_of([30, 50, 70]), 30, 70)
  expect tinted.bytes[..12] == [255, 114, 25, 255, 63, 255, 140, 255, 63, 114, 255, 255]
}

test "tilting slides deep parts one way and shallow ones the other" {
  (photo, depths) = (rows_of([1, 90, 1, 1, 1, 70, 1]), rows_of([50, 60, 50, 50, 50, 40, 50]))
  expect tilted(photo, depths, 50, 0) == photo
  expect tilted(photo, depths, 50, 0.1) == rows_of([1, 1, 90, 1, 70, 1, 1])
  expect tilted(photo, depths, 50, -0.2) == rows_of([1; 7])
}
