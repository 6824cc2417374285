// Laying lines by dragging on a portrait.
import test_tabs { css }
import ../helpers/microscope { open_microscope, open_paused, slide_to, text_of }
import ../helpers/notebook { file_and_open, open_fresh_mabel }
import ../helpers/portrait {
  drag_on_portrait, has_line_at, lay_line, point_on_portrait, rows, slide_finger_on_portrait,
}
import ../../rules/point { Point }

with test_tabs

const three_drags = [
  (Point(-95, 0), Point(95, 0)), (Point(0, 0), Point(30, 40)), (Point(0, 0), Point(-20, 21)),
]

const three_rows: List<Text> = ["A 190 µm", "B 50 µm", "C 29 µm"]

test "the same drags give the same rows under every lens, in Depth, and in any window" {
  set_time_limit(5m)
  (lens, look, width, height) = each(
    ("20×", "Portrait", 1280, 800),
    ("5×", "Portrait", 1920, 1080),
    ("10×", "Portrait", 844, 390),
    ("40×", "Portrait", 1280, 800),
    ("20×", "Depth", 1280, 800),
  )
  tab = open_microscope()
  tab.click(lens)
  file_and_open(tab)
  tab.click(look)
  tab.resize(width, height)
  for (from, to) in three_drags { drag_on_portrait(tab, from, to) }
  expect rows(tab) == three_rows
}

test "a finger lays the same lines on a phone, whatever a second finger or an interruption does" {
  set_time_limit(120s)
  tab = open_fresh_mabel()
  tab.resize(390, 740, pixel_ratio: 3.0)
  for (from, to) in three_drags {
    slide_finger_on_portrait(tab, from, to)
    tab.finger_up()
  }

  expect rows(tab) == three_rows
  slide_finger_on_portrait(tab, Point(0, -80), Point(0, -20))
  slide_finger_on_portrait(tab, Point(50, 50), Point(80, 50), finger: 2)
  tab.finger_up(finger: 2)
  tab.finger_up()
  slide_finger_on_portrait(tab, Point(-50, -50), Point(-50, 50))
  tab.cancel_touch()
  expect rows(tab) == three_rows + ["D 60 µm"] and not has_line_at(tab, Point(-50, -25))
}

test "a line across Iris is measured by her own picture's width" {
  set_time_limit(120s)
  tab = open_paused(after: 4s)
  slide_to(tab, "Iris")
  file_and_open(tab)
  drag_on_portrait(tab, Point(-70, 0), Point(70, 0), width: 160.0)
  expect rows(tab) == ["A 140 µm"]
}

test "a drag shows its length as it goes, and stops at the rim" {
  set_time_limit(120s)
  tab = open_fresh_mabel()
  point_on_portrait(tab, Point(0, 0))
  tab.pointer_down()
  point_on_portrait(tab, Point(30, -40))
  expect text_of(tab, ".length") == "50 µm" and has_line_at(tab, Point(15, -20)) and rows(tab) == []
  point_on_portrait(tab, Point(90, 120))
  tab.pointer_up()
  expect rows(tab) == ["A 112 µm"] and not has_line_at(tab, Point(15, -20))
  expect has_line_at(tab, Point(67.2, 89.6)) and not has_line_at(tab, Point(68.4, 91.2))

  // Letting go outside the portrait's page isn't a click that closes it.
  drag_on_portrait(tab, Point(12, 0), Point(-200, 0))
  expect rows(tab) == ["A 112 µm", "B 124 µm"]
}

test "a tap, a short drag, a drag from outside and a canceled drag lay nothing" {
  set_time_limit(120s)
  tab = open_fresh_mabel()
  drag_on_portrait(tab, Point(0, 0), Point(0, 0))
  drag_on_portrait(tab, Point(0, 0), Point(2, 0))
  drag_on_portrait(tab, Point(100, 100), Point(0, 0))
  for x in [60.0, -200.0] {
    point_on_portrait(tab, Point(0, 0))
    tab.pointer_down()
    point_on_portrait(tab, Point(x, 0))
    tab.press("escape")
    expect text_of(tab, ".length") == "" and not has_line_at(tab, Point(0, 0))
    point_on_portrait(tab, Point(x, 10))
    tab.pointer_up()
  }

  expect rows(tab) == [] and tab.count(css("#plate")) == 1
  tab.press("escape")
  expect tab.count(css("#plate")) == 0
}

test "a ninth drag is refused, but a tap isn't taken for one" {
  set_time_limit(120s)
  tab = open_fresh_mabel()
  for step in 1..=8 { lay_line(tab, 10.0 * F64(step)) }
  drag_on_portrait(tab, Point(0, 50), Point(0, 50))
  expect not tab.is_visible("Eight is the most. Remove one first.")
  drag_on_portrait(tab, Point(0, 50), Point(40, 50))
  expect tab.is_visible("Eight is the most. Remove one first.")
    and not has_line_at(tab, Point(20, 50))
  tab.click("Remove C")
  drag_on_portrait(tab, Point(0, 50), Point(33, 50))
  expect rows(tab).join(", ")
    == "A 10 µm, B 20 µm, C 33 µm, D 40 µm, E 50 µm, F 60 µm, G 70 µm, H 80 µm"
}

test "in 3D, or with Show measurements off, no line shows or can be laid until it's opened again" {
  set_time_limit(120s)
  tab = open_fresh_mabel()
  drag_on_portrait(tab, Point(-95, 0), Point(95, 0))
  tab.click(each("3D", "Show measurements"))
  drag_on_portrait(tab, Point(0, 0), Point(30, 40))
  expect rows(tab) == ["A 190 µm"] and tab.is_disabled("Add measurement")
  expect not has_line_at(tab, Point(50, 0))
  tab.click("Close")
  tab.click(css(".entry"))
  expect tab.is_checked("Show measurements") and has_line_at(tab, Point(50, 0))
}
