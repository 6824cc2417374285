// Choosing a creature, and following it with the stage.
import test_tabs { css, wait }
import ../helpers/microscope {
  click_in_eyepiece, drag_in_eyepiece, eyepiece, eyepiece_zoom, is_green_in_eyepiece,
  open_microscope, place_on_map, text_of,
}
import ../../rules/point { Point }

with test_tabs

test "clicking a creature names it and centers it, and clicking water doesn't" {
  set_time_limit(120s)
  tab = open_microscope()
  click_in_eyepiece(tab, Point(400, 540))
  expect text_of(tab, ".easel h2, .kind") == "Mabel | Lantern globe, 190 µm"
  click_in_eyepiece(tab, Point(570, 210))
  expect text_of(tab, ".easel h2, .kind") == "Iris | Rose window, 140 µm"

  // She's drifting, and the stage goes with her to where she stops.
  wait(4s)
  expect place_on_map(tab, ".field") == Point(188, -126)
    and place_on_map(tab, ".chosen") == Point(188, -126)
}

test "a creature that moves while it's out of view and out of focus is found again" {
  set_time_limit(120s)
  tab = open_microscope()
  drag_in_eyepiece(tab, Point(600, 360), Point(100, 360))
  tab.type("Focus", "0")
  expect text_of(tab, ".name text") == "Mabel"
  expect tab.attribute(css(".arrow"), "transform") == "rotate(180)"
  wait(25s)
  expect place_on_map(tab, ".chosen") != Point(0, 0)
  tab.click("Follow")
  wait(2s)
  expect text_of(tab, ".easel h2, .kind") == "Mabel | Lantern globe, 190 µm"
  expect is_green_in_eyepiece(tab, Point(360, 360)) and tab.count(css(".arrow")) == 0
}

test "the countdown runs, and Pause holds it" {
  set_time_limit(120s)
  tab = open_microscope()
  wait(2s)
  expect text_of(tab, ".activity") == "resting 15 s"
  tab.click("Pause")
  wait(3s)
  expect text_of(tab, ".activity") == "resting 15 s"
  tab.click("Pause")
  wait(1s)
  expect text_of(tab, ".activity") == "resting 14 s"
}

test "clicking the map slides the stage there, but not off the drop" {
  set_time_limit(120s)
  tab = open_microscope()
  tab.point_at(css("#map"), 480, -240)
  tab.pointer_down()
  tab.pointer_up()
  miss = place_on_map(tab, ".field") - Point(480, -240)
  expect miss.x.abs() < 13.0 and miss.y.abs() < 13.0  // A pixel of the map is 13 microns.
  tab.point_at(css("#map"), 1180, 0)
  tab.pointer_down()
  tab.pointer_up()
  expect place_on_map(tab, ".field").x == 1080.0
}

test "the name tag's ring stays round its creature as the stage slides" {
  set_time_limit(120s)
  tab = open_microscope()
  drag_in_eyepiece(tab, Point(300, 300), Point(400, 250))
  (field, ring) = (tab.bounding_box(eyepiece), tab.bounding_box(css(".name circle")))
  expect ((ring.x + ring.width / 2.0 - field.x) / eyepiece_zoom(tab)).is_near(460, 1)
  expect ((ring.y + ring.height / 2.0 - field.y) / eyepiece_zoom(tab)).is_near(310, 1)
}
