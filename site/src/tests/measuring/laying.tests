// Laying lines by dragging on a portrait.
import test_tabs { BrowserTab, css, wait }
import ../../helpers {
  choose, drag_between, file_and_open, has_line_at, on_screen, open_fresh_mabel, open_microscope,
  point_to, rows, text_of,
}

with test_tabs

const sheet = css("dialog .sheet")

const three_drags = [
  ((-95.0, 0.0), (95.0, 0.0)), ((0.0, 0.0), (30.0, 40.0)), ((0.0, 0.0), (-20.0, 21.0)),
]

const three_rows: List<Text> = ["A 190 µm", "B 50 µm", "C 29 µm"]

test "the same drags give the same rows under every lens, in Depth, and in any window" {
  set_time_limit(5m)
  (lens, look, width, height) = each(
    ("20×", "Portrait", 1280, 800),
    ("5×", "Portrait", 1920, 1080),
    ("10×", "Portrait", 844, 390),
    ("40×", "Portrait", 1280, 800),
    ("20×", "Depth", 1280, 800),
  )
  tab = open_microscope()
  tab.click(lens)
  file_and_open(tab)
  tab.click(look)
  tab.resize(width, height)
  for (from, to) in three_drags { drag_between(tab, from, to) }
  expect rows(tab) == three_rows
}

fn touch(tab: BrowserTab, from: (F64, F64), to: (F64, F64), finger: Int = 1) {
  (start, end) = (on_screen(tab, from), on_screen(tab, to))
  tab.finger_down(sheet, start.0, start.1, finger: finger)
  tab.finger_move(sheet, end.0, end.1, finger: finger)
}

test "a finger lays the same lines on a phone, whatever a second finger or an interruption does" {
  set_time_limit(120s)
  tab = open_fresh_mabel()
  tab.resize(390, 740, pixel_ratio: 3.0)
  for (from, to) in three_drags {
    touch(tab, from, to)
    tab.finger_up()
  }

  expect rows(tab) == three_rows
  touch(tab, (0, -80), (0, -20))
  touch(tab, (50, 50), (80, 50), finger: 2)
  tab.finger_up(finger: 2)
  tab.finger_up()
  touch(tab, (-50, -50), (-50, 50))
  tab.cancel_touch()
  expect rows(tab) == three_rows + ["D 60 µm"] and not has_line_at(tab, (-50, -25))
}

test "a line across Iris is measured by her own picture's width" {
  set_time_limit(120s)
  tab = open_microscope()
  wait(4s)
  tab.click("Pause")
  choose(tab, "Iris")
  wait(2s)
  file_and_open(tab)
  drag_between(tab, (-70, 0), (70, 0), width: 160.0)
  expect rows(tab) == ["A 140 µm"]
}

test "a drag shows its length as it goes, and stops at the rim" {
  set_time_limit(120s)
  tab = open_fresh_mabel()
  point_to(tab, (0, 0))
  tab.pointer_down()
  point_to(tab, (30, -40))
  expect text_of(tab, ".length") == "50 µm" and has_line_at(tab, (15, -20)) and rows(tab) == []
  point_to(tab, (90, 120))
  tab.pointer_up()
  expect rows(tab) == ["A 112 µm"] and not has_line_at(tab, (15, -20))
  expect has_line_at(tab, (67.2, 89.6)) and not has_line_at(tab, (68.4, 91.2))

  // Letting go outside the portrait's page isn't a click that closes it.
  drag_between(tab, (12, 0), (-200, 0))
  expect rows(tab) == ["A 112 µm", "B 124 µm"]
}

test "a tap, a short drag, a drag from outside and a canceled drag lay nothing" {
  set_time_limit(120s)
  tab = open_fresh_mabel()
  drag_between(tab, (0, 0), (0, 0))
  drag_between(tab, (0, 0), (2, 0))
  drag_between(tab, (100, 100), (0, 0))
  for x in [60.0, -200.0] {
    point_to(tab, (0, 0))
    tab.pointer_down()
    point_to(tab, (x, 0))
    tab.press("escape")
    expect text_of(tab, ".length") == "" and not has_line_at(tab, (0, 0))
    point_to(tab, (x, 10))
    tab.pointer_up()
  }

  expect rows(tab) == [] and tab.count(css("#plate")) == 1
  tab.press("escape")
  expect tab.count(css("#plate")) == 0
}

test "a ninth drag is refused, but a tap isn't taken for one" {
  set_time_limit(120s)
  tab = open_fresh_mabel()
  for step in 1..=8 { drag_between(tab, (0, 0), (10.0 * F64(step), 0)) }
  drag_between(tab, (0, 50), (0, 50))
  expect not tab.is_visible("Eight is the most. Remove one first.")
  drag_between(tab, (0, 50), (40, 50))
  expect tab.is_visible("Eight is the most. Remove one first.") and not has_line_at(tab, (20, 50))
  tab.click("Remove C")
  drag_between(tab, (0, 50), (33, 50))
  expect rows(tab).join(", ")
    == "A 10 µm, B 20 µm, C 33 µm, D 40 µm, E 50 µm, F 60 µm, G 70 µm, H 80 µm"
}

test "in 3D, or with Show measurements off, no line shows or can be laid until it's opened again" {
  set_time_limit(120s)
  tab = open_fresh_mabel()
  drag_between(tab, (-95, 0), (95, 0))
  tab.click(each("3D", "Show measurements"))
  drag_between(tab, (0, 0), (30, 40))
  expect rows(tab) == ["A 190 µm"] and tab.is_disabled("Add measurement")
  expect not has_line_at(tab, (50, 0))
  tab.click("Close")
  tab.click(css(".entry"))
  expect tab.is_checked("Show measurements") and has_line_at(tab, (50, 0))
}
