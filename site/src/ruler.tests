import test_tabs { css, wait }
import ./helpers { drag, eyepiece, frame, open_microscope, point_at, text_of, zoom }

with test_tabs

test "Mabel measures 190 microns under every lens" {
  set_time_limit(120s)
  tab = open_microscope()
  tab.click("Ruler")
  for (lens, pixels) in [("5×", 59.375), ("10×", 118.75), ("20×", 237.5), ("40×", 475.0)] {
    tab.click(lens)
    drag(
      tab,
      (360.0 - 0.3 * pixels, 360.0 - 0.4 * pixels),
      (360.0 + 0.3 * pixels, 360.0 + 0.4 * pixels),
    )
    expect text_of(tab, ".ruler text") == "190 µm"
  }
}

test "a ruler that's been let go stays on the slide until it's put away" {
  set_time_limit(120s)
  tab = open_microscope()
  tab.click("Ruler")
  drag(tab, (300, 360), (425, 360))
  point_at(tab, 500, 500)
  tab.click("40×")
  wait(frame)
  expect text_of(tab, ".ruler text") == "100 µm"
  ends = tab.bounding_boxes(css(".ruler circle"))
  expect ((ends[1].x - ends[0].x) / zoom(tab)).is_near(250, 0.5)
  tab.click("Ruler")
  expect text_of(tab, ".ruler text") == ""
}

test "a touch that's interrupted lets go of the ruler" {
  set_time_limit(120s)
  tab = open_microscope()
  tab.click("Ruler")
  tab.finger_down(eyepiece, 200, 300)
  tab.finger_move(eyepiece, 200.0 + 125.0 * zoom(tab), 300)
  tab.cancel_touch()
  point_at(tab, 500, 500)
  expect text_of(tab, ".ruler text") == "100 µm"
}

test "the ruler can be laid with the keyboard alone" {
  set_time_limit(120s)
  tab = open_microscope()
  for key in ["r", "m", "d", "d", "m"] { tab.press(key) }
  expect text_of(tab, ".ruler text") == "48 µm"  // That's 60 pixels at 20×.
}
