// Moving a line's ends by their handles.
import test_tabs { BrowserTab, css, wait }
import ../helpers/microscope { text_of }
import ../helpers/notebook { open_card, open_fresh_mabel }
import ../helpers/portrait {
  drag_on_portrait, has_line_at, on_screen, point_on_portrait, rows, slide_finger_on_portrait,
}
import ../../rules/point { Point }

with test_tabs

// Whether there are handles at just these places.
fn has_handles_at(tab: BrowserTab, places: [Point]) -> Bool {
  if tab.count(css(".handle")) != places.size { return false }
  plate = tab.bounding_box(css("#plate"))
  for index, place in places {
    (handle, shown) = (tab.bounding_boxes(css(".handle"))[index], on_screen(tab, place))
    if not (handle.x + handle.width / 2.0 - plate.x).is_near(shown.x, 0.1) { return false }
    if not (handle.y + handle.height / 2.0 - plate.y).is_near(shown.y, 0.1) { return false }
  }

  true
}

test "dragging a handle moves its end, unless the line would be too short or Escape is pressed" {
  set_time_limit(120s)
  tab = open_fresh_mabel()
  drag_on_portrait(tab, Point(0, 0), Point(90, 120))
  tab.click("Adjust A")
  drag_on_portrait(tab, Point(67.2, 89.6), Point(1, 0))
  expect rows(tab) == ["A 112 µm"] and has_handles_at(tab, [Point(0, 0), Point(67.2, 89.6)])
  drag_on_portrait(tab, Point(67.2, 89.6), Point(0, -60))
  expect rows(tab) == ["A 60 µm"] and has_handles_at(tab, [Point(0, 0), Point(0, -60)])

  point_on_portrait(tab, Point(0, 0))
  tab.pointer_down()
  point_on_portrait(tab, Point(80, 0))
  expect text_of(tab, ".length") == "100 µm" and has_line_at(tab, Point(40, -30))
  expect not has_line_at(tab, Point(0, -30))
  tab.press("escape")
  tab.pointer_up()

  // Nor does a tap on the edge of a handle move it.
  drag_on_portrait(tab, Point(0, -64), Point(0, -64))
  expect rows(tab) == ["A 60 µm"] and has_handles_at(tab, [Point(0, 0), Point(0, -60)])
}

test "only the line that's being adjusted has handles, and any other drag lays a new one" {
  set_time_limit(120s)
  tab = open_fresh_mabel()
  drag_on_portrait(tab, Point(-95, 0), Point(95, 0))
  drag_on_portrait(tab, Point(0, 0), Point(30, 40))
  expect has_handles_at(tab, [])
  tab.click("Adjust A")
  tab.click("Adjust B")
  drag_on_portrait(tab, Point(95, 0), Point(95, 20))
  expect rows(tab) == ["A 190 µm", "B 50 µm", "C 20 µm"]
    and has_handles_at(tab, [Point(0, 0), Point(30, 40)])
  for (away, back) in [("3D", "Depth"), ("Show measurements", "Show measurements")] {
    tab.click(away)
    expect has_handles_at(tab, []) and tab.is_disabled("Adjust B")
    tab.click(back)
  }

  tab.click("Adjust B")
  expect has_handles_at(tab, [])
  tab.click("Adjust B")
  tab.click("Remove B")
  drag_on_portrait(tab, Point(0, 0), Point(0, 10))
  expect rows(tab)[1] == "B 10 µm" and has_handles_at(tab, [])
}

test "a finger can take either end of a short line, and a handle that hangs over the rim" {
  set_time_limit(120s)
  tab = open_fresh_mabel()
  tab.resize(390, 740)
  drag_on_portrait(tab, Point(106, 0), Point(130, 0))
  tab.click("Adjust A")
  for (from, to) in [(106.0, -20.0), (116.0, 54.0)] {
    slide_finger_on_portrait(tab, Point(from, 0), Point(to, 0))
    tab.finger_up()
  }

  expect rows(tab) == ["A 70 µm"] and has_handles_at(tab, [Point(-20, 0), Point(50, 0)])
}

fn tab_to(tab: BrowserTab, target: Str) {
  for _ in 0..12 {
    if tab.is_focused(target) { return }
    tab.press("tab")
  }

  panic("Tab never reached {target}")
}

fn microscope_settings(tab: BrowserTab) -> Text {
  text_of(tab, ".bench [aria-pressed=true], .focus .reading, .easel h2")
}

test "a line can be added, adjusted and labeled by keyboard, which leaves the microscope alone" {
  set_time_limit(120s)
  tab = open_fresh_mabel()
  settings = microscope_settings(tab)
  expect settings == "20× | Pause | 90 µm | Mabel | Follow"

  // The keys would reach the microscope if they could, since it's still in sight.
  expect tab.bounding_box(css("#eyepiece")).y > -600.0
  tab_to(tab, "Add measurement")
  tab.press("enter")
  expect rows(tab) == ["A 50 µm"] and has_handles_at(tab, [Point(-25, 0), Point(25, 0)])
  tab.press("tab")
  for _ in 0..4 { tab.press("shift+down") }
  expect rows(tab) == ["A 64 µm"]
  tab.press("left")
  expect rows(tab) == ["A 63 µm"] and has_handles_at(tab, [Point(-25, 0), Point(24, 40)])
  for key in ["q", "n", "r"] { tab.press(key) }
  tab_to(tab, "Label for A")
  tab.type("Label for A", "pink speck, near rim")
  expect tab.value("Label for A") == "pink speck, near rim"

  // Removing the row takes away what had the focus, and Tab can then go past the page's last
  // button.
  tab_to(tab, "Remove A")
  tab.press("enter")
  for key in ["e", "down", "tab", "tab", "tab", "tab", "e", "p", "m"] { tab.press(key) }
  expect rows(tab) == [] and microscope_settings(tab) == settings
}

test "arrow keys stop at the rim and at 3 microns, and what they do is saved" {
  set_time_limit(120s)
  tab = open_fresh_mabel()
  drag_on_portrait(tab, Point(100, 0), Point(104, 0))
  tab.click("Adjust A")
  for _ in 0..2 { tab.press("right") }
  expect rows(tab) == ["A 3 µm"]
  tab.press("tab")
  tab.press("shift+right")
  wait(1s)
  tab.reload()
  wait(1s)
  open_card(tab, 1)
  tab.click("Adjust A")
  expect rows(tab) == ["A 11 µm"] and has_handles_at(tab, [Point(101, 0), Point(112, 0)])
}
