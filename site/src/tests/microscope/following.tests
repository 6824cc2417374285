import test_tabs { css, wait }
import ../../helpers {
  click_at, drag, eyepiece, is_green_at, on_map, open_microscope, text_of, zoom,
}

with test_tabs

test "clicking a creature names it and centers it, and clicking water doesn't" {
  set_time_limit(120s)
  tab = open_microscope()
  click_at(tab, 400, 540)
  expect text_of(tab, ".easel h2, .kind") == "Mabel | Lantern globe, 190 µm"
  click_at(tab, 570, 210)
  expect text_of(tab, ".easel h2, .kind") == "Iris | Rose window, 140 µm"

  // She's drifting, and the stage goes with her to where she stops.
  wait(4s)
  expect on_map(tab, ".field") == (188, -126) and on_map(tab, ".chosen") == (188, -126)
}

test "a creature that moves while it's out of view and out of focus is found again" {
  set_time_limit(120s)
  tab = open_microscope()
  drag(tab, (600, 360), (100, 360))
  tab.type("Focus", "0")
  expect text_of(tab, ".name text") == "Mabel"
  expect tab.attribute(css(".arrow"), "transform") == "rotate(180)"
  wait(25s)
  expect on_map(tab, ".chosen") != (0, 0)
  tab.click("Follow")
  wait(2s)
  expect text_of(tab, ".easel h2, .kind") == "Mabel | Lantern globe, 190 µm"
  expect is_green_at(tab, 360, 360) and tab.count(css(".arrow")) == 0
}

test "the countdown runs, and Pause holds it" {
  set_time_limit(120s)
  tab = open_microscope()
  wait(2s)
  expect text_of(tab, ".activity") == "resting 15 s"
  tab.click("Pause")
  wait(3s)
  expect text_of(tab, ".activity") == "resting 15 s"
  tab.click("Pause")
  wait(1s)
  expect text_of(tab, ".activity") == "resting 14 s"
}

test "clicking the map slides the stage there, but not off the drop" {
  set_time_limit(120s)
  tab = open_microscope()
  tab.point_at(css("#map"), 480, -240)
  tab.pointer_down()
  tab.pointer_up()
  (x, y) = on_map(tab, ".field")
  expect (x - 480).abs() < 13 and (y + 240).abs() < 13  // A pixel of the map is 13 microns.
  tab.point_at(css("#map"), 1180, 0)
  tab.pointer_down()
  tab.pointer_up()
  expect on_map(tab, ".field").0 == 1080
}

test "the name tag's ring stays round its creature as the stage slides" {
  set_time_limit(120s)
  tab = open_microscope()
  drag(tab, (300, 300), (400, 250))
  (field, ring) = (tab.bounding_box(eyepiece), tab.bounding_box(css(".name circle")))
  expect ((ring.x + ring.width / 2.0 - field.x) / zoom(tab)).is_near(460, 1)
  expect ((ring.y + ring.height / 2.0 - field.y) / zoom(tab)).is_near(310, 1)
}
