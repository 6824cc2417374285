// The lenses, the stage, the focus and the map, by mouse and finger.
import test_tabs { css, wait }
import ../helpers/microscope {
  choose, drag_in_eyepiece, eyepiece, eyepiece_zoom, is_green_in_eyepiece, open_microscope,
  open_paused, pick_lens, text_of,
}
import ../../rules/point { Point }

with test_tabs

test "each lens draws Mabel and the scale bar to the same scale" {
  set_time_limit(120s)
  tab = open_microscope()
  for (lens, bar, pixels_per_micron) in [
    ("40×", 50, 2.5), ("20×", 100, 1.25), ("10×", 200, 0.625), ("5×", 500, 0.3125),
  ] {
    pick_lens(tab, lens)
    expect text_of(tab, ".scale text") == "{bar} µm"
    drawn = tab.bounding_box(css(".scale rect")).width / eyepiece_zoom(tab)
    expect drawn.is_near(F64(bar) * pixels_per_micron, 0.1)

    // Her radius is 95 microns.
    expect is_green_in_eyepiece(tab, Point(360.0 + 80.0 * pixels_per_micron, 360))
    expect not is_green_in_eyepiece(tab, Point(360.0 + 104.0 * pixels_per_micron, 360))
  }
}

test "dragging slides the drop along with the pointer" {
  set_time_limit(120s)
  tab = open_microscope()
  expect is_green_in_eyepiece(tab, Point(360, 360))
    and not is_green_in_eyepiece(tab, Point(610, 400))
  drag_in_eyepiece(tab, Point(300, 300), Point(550, 340))
  expect is_green_in_eyepiece(tab, Point(610, 400))
    and not is_green_in_eyepiece(tab, Point(360, 360))
}

test "the wheel turns the focus, adds up small steps, and stops at the glass" {
  set_time_limit(120s)
  tab = open_microscope()
  tab.scroll_by(eyepiece, 0, 100)
  expect text_of(tab, ".reading") == "66 µm" and tab.value("Focus") == "66"
  for _ in 0..5 { tab.scroll_by(eyepiece, 0, 5) }
  expect text_of(tab, ".reading") == "67 µm"
  tab.scroll_by(eyepiece, 0, -9000)
  tab.scroll_by(eyepiece, 0, 100)
  expect text_of(tab, ".reading") == "4 µm"
}

test "the slider and the wheel turn the same knob" {
  set_time_limit(120s)
  tab = open_microscope()
  tab.type("Focus", "100")
  tab.scroll_by(eyepiece, 0, 100)
  expect text_of(tab, ".reading") == "104 µm" and tab.value("Focus") == "104"
}

test "the focus follows the slider while it's held, and lower is deeper" {
  set_time_limit(120s)
  tab = open_microscope()
  (slider, water) = (tab.bounding_box(css("#focus")), tab.bounding_box(css(".gauge .water")))
  for step, depth in [62, 35, 105] {
    tab.point_at(css("#focus"), 26, water.y - slider.y + water.height * F64(depth) / 140.0)
    if step == 0 { tab.pointer_down() }
    expect text_of(tab, ".reading") == "{depth} µm"
  }
}

test "a pinch changes the lens, and an interrupted one leaves no finger behind" {
  set_time_limit(120s)
  tab = open_microscope()
  tab.finger_down(eyepiece, 250, 280)
  tab.finger_down(eyepiece, 310, 280, finger: 2)
  tab.finger_move(eyepiece, 370, 280, finger: 2)
  expect text_of(tab, ".lens[aria-pressed=true]") == "40×"
  tab.cancel_touch()
  tab.finger_down(eyepiece, 450, 280, finger: 3)
  tab.finger_move(eyepiece, 260, 280, finger: 3)
  expect text_of(tab, ".lens[aria-pressed=true]") == "40×"
}

test "the map's field of view ends at the drop's rim, and isn't cut flat by the map's edge" {
  set_time_limit(120s)
  tab = open_paused()
  choose(tab, "Hugo")
  tab.click("10×")
  wait(2s)

  // Both places are well within the ring's 576 microns of Hugo. The rim is 1,080 from the middle.
  for (y, is_in_drop) in [(940.0, true), (1100.0, false)] {
    tab.point_at(css("#map"), -420, y)
    expect (tab.count(css(".field:hover")) == 1) == is_in_drop
  }
}
