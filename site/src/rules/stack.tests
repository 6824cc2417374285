test "each pixel comes from its sharpest frame, and the earlier one wins a tie" {
  var stack = Stack(Frame { focus: 30, pixels: [11, 12, 13, 14], sharpness: [9, 1, 1, 5] })
  stack.add(Frame { focus: 50, pixels: [21, 22, 23, 24], sharpness: [2, 8, 2, 5] })
  stack.add(Frame { focus: 40, pixels: [31, 32, 33, 34], sharpness: [3, 4, 7, 5] })
  expect stack.pixels == [11, 22, 33, 14]
  expect List.filled_by(4, at => stack.depth_at(at)) == [30, 50, 40, 30]
}
