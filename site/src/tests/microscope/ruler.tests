// The ruler, by pointer and by keyboard.
import test_tabs { BrowserTab, css }
import ../helpers/microscope {
  drag_in_eyepiece, eyepiece, eyepiece_zoom, open_microscope, pick_lens, point_in_eyepiece, text_of,
}
import ../../rules/point { Point }

with test_tabs

test "Mabel measures 190 microns under every lens" {
  set_time_limit(120s)
  tab = open_microscope()
  tab.click("Ruler")
  for (lens, pixels) in [("5×", 59.375), ("10×", 118.75), ("20×", 237.5), ("40×", 475.0)] {
    tab.click(lens)
    half = Point(0.3, 0.4) * pixels
    drag_in_eyepiece(tab, Point(360, 360) - half, Point(360, 360) + half)
    expect text_of(tab, ".ruler text") == "190 µm"
  }
}

test "a ruler that's been let go stays on the slide until it's put away" {
  set_time_limit(120s)
  tab = open_microscope()
  tab.click("Ruler")
  drag_in_eyepiece(tab, Point(300, 360), Point(425, 360))
  point_in_eyepiece(tab, Point(500, 500))
  pick_lens(tab, "40×")
  expect text_of(tab, ".ruler text") == "100 µm"
  ends = tab.bounding_boxes(css(".ruler circle"))
  expect ((ends[1].x - ends[0].x) / eyepiece_zoom(tab)).is_near(250, 0.5)
  tab.click("Ruler")
  expect text_of(tab, ".ruler text") == ""
}

test "a touch that's interrupted lets go of the ruler" {
  set_time_limit(120s)
  tab = open_microscope()
  tab.click("Ruler")
  tab.finger_down(eyepiece, 200, 300)
  tab.finger_move(eyepiece, 200.0 + 125.0 * eyepiece_zoom(tab), 300)
  tab.cancel_touch()
  point_in_eyepiece(tab, Point(500, 500))
  expect text_of(tab, ".ruler text") == "100 µm"
}

test "the ruler can be laid with the keyboard alone" {
  set_time_limit(120s)
  tab = open_microscope()
  for key in ["r", "m", "d", "d", "m"] { tab.press(key) }
  expect text_of(tab, ".ruler text") == "48 µm"  // That's 60 pixels at 20×.
}

// Slides the stage by this many of the eyepiece's pixels, in long steps and then short ones.
fn slide_by_keys(tab: BrowserTab, across: Int, down: Int) {
  for (pixels, back, on) in [(across, "a", "d"), (down, "w", "s")] {
    key = if pixels < 0 { back } else { on }
    for _ in 0..pixels.abs() / 30 { tab.press(key) }
    for _ in 0..pixels.abs() % 30 { tab.press("shift+{key}") }
  }
}

test "under every lens, the keys lay the ruler on the same pixels that a pointer does" {
  set_time_limit(5m)
  (lens, reading) = each(("5×", "496 µm"), ("10×", "248 µm"), ("20×", "124 µm"), ("40×", "62 µm"))
  (across, down) = each((93, 124), (-124, -93))  // Each is 155 pixels long.
  tab = open_microscope()
  tab.click(lens)

  // A ruler that's been laid before makes no difference, and nor does sliding on afterward.
  for key in ["m", "w", "m", "m"] { tab.press(key) }
  slide_by_keys(tab, across, down)
  expect text_of(tab, ".ruler text") == reading
  tab.press("m")
  slide_by_keys(tab, 30, 0)
  expect text_of(tab, ".ruler text") == reading

  by_keys = tab.bounding_boxes(css(".ruler circle"))
  drag_in_eyepiece(tab, Point(F64(330 - across), F64(360 - down)), Point(330, 360))
  expect text_of(tab, ".ruler text") == reading
  for index, end in tab.bounding_boxes(css(".ruler circle")) {
    expect end.x.is_near(by_keys[index].x, 0.1) and end.y.is_near(by_keys[index].y, 0.1)
  }
}
